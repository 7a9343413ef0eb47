// Makes deals for the tests that are likely to repeat each other, or nearly to.
import random
import ./cards { Layout }
import ./changes { Equivalence }
import ./model { PlainDeal, PlainRules }
import ./notation

pub fn packed(plain: PlainDeal) -> Layout {
  (notation.parse_deal(plain.written()) catch e { panic("a sample was refused: {e}") }).layout
}

pub fn plain_rules(equivalence: Equivalence) -> PlainRules {
  PlainRules {
    rotates_seats: equivalence.rotates_seats,
    exchanges_suits: equivalence.exchanges_suits,
    low_ranks: equivalence.low_ranks,
  }
}

// One deal in three is symmetric, with each suit a rotation of the spades, so that several changes
// fit it and its standard form has ties.
pub fn base_deal(seed: u64) -> PlainDeal {
  shuffled = model.shuffled_deal(seed)
  if seed % 3 != 0 { return shuffled }
  PlainDeal { owners: List.filled_by(52, card => (shuffled.owners[card % 13] + card / 13) % 4) }
}

// Each of these happens half the time: seats rotate, suits are exchanged, and two cards swap hands.
pub fn disguised(deal: PlainDeal, edit rng: random.Rng) -> PlainDeal {
  changes = model.plain_changes(rng.below(2) == 0, rng.below(2) == 0)
  var result_deal = deal.changed(changes[rng.below(changes.size)])
  if rng.below(2) == 0 {
    ranks = 1 + rng.below(13)
    result_deal.owners.swap(
      13 * rng.below(4) + rng.below(ranks),
      13 * rng.below(4) + rng.below(ranks),
    )
  }

  result_deal
}
