// Makes deals for the tests that are likely to repeat each other, or nearly to.
import random
import ./cards { Layout }
import ./changes { Equivalence }
import ./deal { Deal }
import ./model { PlainDeal, PlainRules }
import ./notation
import ./pbn { Board }

fn checked(plain: PlainDeal) -> Deal {
  notation.parse_deal(plain.written()) catch e { panic("a sample was refused: {e}") }
}

pub fn packed(plain: PlainDeal) -> Layout { checked(plain).layout }

// Numbers the boards from 1, with one on each line.
pub fn boards(deals: [PlainDeal]) -> List<Board> {
  List.filled_by(deals.size, at => Board { number: at + 1, line: at + 1, deal: checked(deals[at]) })
}

pub fn plain_rules(equivalence: Equivalence) -> PlainRules {
  PlainRules {
    rotates_seats: equivalence.rotates_seats,
    exchanges_suits: equivalence.exchanges_suits,
    low_ranks: equivalence.low_ranks,
  }
}

// One deal in three is symmetric, with each suit a rotation of the spades, so that several changes
// fit it and its standard form has ties.
pub fn base_deal(seed: u64) -> PlainDeal {
  shuffled = model.shuffled_deal(seed)
  if seed % 3 != 0 { return shuffled }
  PlainDeal { owners: List.filled_by(52, card => (shuffled.owners[card % 13] + card / 13) % 4) }
}

// Each of these happens half the time: seats rotate, suits are exchanged, and two cards swap hands.
pub fn disguised(original: PlainDeal, edit rng: random.Rng) -> PlainDeal {
  changes = model.plain_changes(rng.below(2) == 0, rng.below(2) == 0)
  var changed = original.changed(changes[rng.below(changes.size)])
  if rng.below(2) == 0 {
    ranks = 1 + rng.below(13)
    changed.owners.swap(13 * rng.below(4) + rng.below(ranks), 13 * rng.below(4) + rng.below(ranks))
  }

  changed
}

// Up to eight disguises of just three deals, which mostly come round in order, so as to form runs.
pub fn related_deals(seed: u64, edit rng: random.Rng) -> List<PlainDeal> {
  var deals = List<PlainDeal>()
  for at in 0..rng.below(9) {
    which = if rng.below(4) == 0 { rng.below(3) } else { at % 3 }
    deals.push(disguised(base_deal(seed +% u64(which)), edit rng))
  }

  deals
}
