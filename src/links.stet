// Finds the change that connects two deals, and decides whether the match is exact.
import ./cards { Card, Layout, Suit, SuitOwners, pair_low_bits }
import ./changes { Change, Equivalence, LowRanks, hands_agree, suit_agrees, with_spots_in_order }

// In a near match, some of the ignored low cards are in other hands, but each hand keeps its shape.
pub type Closeness = exact | near

pub data Link { change: Change, closeness: Closeness }

// The change is allowed, and matches the cards that count and the suit lengths. The link is exact
// if it matches all 52 cards, and near only if no allowed change does.
pub spec fn Link.is_true_of(
  self,
  earlier: Layout,
  planned: Layout,
  equivalence: Equivalence,
) -> Bool {
  equivalence.allows(@change)
    and hands_agree(@change.apply(earlier), planned, equivalence.low_ranks)
    and match @closeness {
      :exact => @change.apply(earlier) == planned
      :near => every change: Change {
        not equivalence.allows(change) or change.apply(earlier) != planned
      }
    }
}

// Of the changes that connect the deals, this picks the one that leaves the fewest low cards out of
// place, and of those the first.
pub fn connect(earlier: Layout, planned: Layout, allowed: [Change], low_ranks: LowRanks) -> Link? {
  claim (result is not none)
    == allowed.any(change => hands_agree(change.apply(earlier), planned, low_ranks))
  claim if result is some(link) {
    allowed.has(link.change) and hands_agree(link.change.apply(earlier), planned, low_ranks)
  }

  claim if result is some(link) {
    match link.closeness {
      :exact => link.change.apply(earlier) == planned
      :near => every change in allowed { change.apply(earlier) != planned }
    }
  }

  if allowed.first_where(change => change.apply(earlier) == planned) is some(change) {
    return Link { change, closeness: :exact }
  }

  near = allowed.filter(change => has_same_hands(change.apply(earlier), planned, low_ranks))
  closest = try near.min_by(change => moved_cards(change.apply(earlier), planned).size)
  Link { change: closest, closeness: :near }
}

fn has_same_hands(first: Layout, second: Layout, low_ranks: LowRanks) -> Bool {
  claim result == hands_agree(first, second, low_ranks)

  for suit in 0..4 {
    if not has_same_holdings(first.suits[suit], second.suits[suit], low_ranks) { return false }
  }

  true
}

fn has_same_holdings(first: SuitOwners, second: SuitOwners, low_ranks: LowRanks) -> Bool {
  claim result == suit_agrees(first, second, low_ranks)

  proof changes.same_spots_mean_agreement(first, second, low_ranks)
  with_spots_in_order(first, low_ranks) == with_spots_in_order(second, low_ranks)
}

// Lists the cards whose owners differ, by suit and from the top down.
pub fn moved_cards(first: Layout, second: Layout) -> List<Card> {
  var moved = List<Card>()
  for suit in Suit.all {
    for rank in reverse 0..13 {
      card = Card { suit, rank }
      if first.owner(card) != second.owner(card) { moved.push(card) }
    }
  }

  moved
}
