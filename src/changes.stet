// The changes that can disguise a deal, and which of them the director wants to see through.
import ./cards { Layout, SuitOwners, Turns, pair_low_bits }

part proofs/suit_lengths

type SuitIndex = Int where 0 <= it < 4

// Every hand moves `turns` seats clockwise, and suit i takes the cards of suit `sources[i]`.
pub data Change { turns: Turns, sources: [SuitIndex; 4] } where is_each_suit_once(sources)

// How many ranks are ignored, from the two upward. The ace always counts.
pub type LowRanks = Int where 0 <= it < 13

pub data Equivalence { rotates_seats: Bool, exchanges_suits: Bool, low_ranks: LowRanks }

fn is_each_suit_once(suits: [SuitIndex; 4]) -> Bool {
  claim result == (suits.has(0) and suits.has(1) and suits.has(2) and suits.has(3))

  [a, b, c, d] = suits
  a != b and a != c and a != d and b != c and b != d and c != d
}

pub fn Change.suits_moved(self) -> Int { [0, 1, 2, 3].count(suit => @sources[suit] != suit) }

pub spec fn Equivalence.allows(self, change: Change) -> Bool {
  (@rotates_seats or change.turns == 0)
    and (@exchanges_suits or every suit in 0..4 { change.sources[suit] == suit })
}

// How many cards of a suit this seat holds.
pub spec fn suit_length(owners: u32, seat: Int) -> Int {
  opaque

  var length = 0
  for rank in 0..13 { length += Int(owner_at(owners, rank) == seat) }
  length
}

// Each hand has the same high cards in this suit, and the same number of cards.
pub spec fn suit_agrees(first: u32, second: u32, low_ranks: Int) -> Bool {
  (every rank in 0..13 {
    rank < low_ranks or owner_at(first, rank) == owner_at(second, rank)
  }) and every seat in 0..4 { suit_length(first, seat) == suit_length(second, seat) }
}

pub spec fn hands_agree(first: Layout, second: Layout, low_ranks: Int) -> Bool {
  every suit in 0..4 {
    suit_agrees(first.suits[suit], second.suits[suit], low_ranks)
  }
}

// What it means for one deal to repeat another.
pub spec fn Equivalence.is_repeat(self, earlier: Layout, planned: Layout) -> Bool {
  opaque

  any change: Change {
    @allows(change) and hands_agree(change.apply(earlier), planned, @low_ranks)
  }
}

// Lists the allowed changes with the simplest first: fewest suits moved, and then fewest turns.
pub fn Equivalence.changes(self) -> List<Change> {
  claim every change: Change { result.has(change) == @allows(change) }

  var changes = List<Change>()
  for digits in 0..256 {
    invariant every change: Change { digits_of(change) >= digits or changes.has(change) }

    sources: [SuitIndex; 4] = [digits >> 6, (digits >> 4) & 3, (digits >> 2) & 3, digits & 3]
    if not is_each_suit_once(sources) { continue }
    for turns in 0..4 { changes.push(Change { turns, sources }) }
  }

  changes.retain(
    change => (@rotates_seats or change.turns == 0)
      and (@exchanges_suits or change.suits_moved() == 0)
  )
  changes.sorted_by(change => (change.suits_moved(), change.turns))
}

spec fn digits_of(change: Change) -> Int {
  64 * change.sources[0] + 16 * change.sources[1] + 4 * change.sources[2] + change.sources[3]
}

// The bits of a suit's owners that belong to the cards that count.
fn high_card_bits(low_ranks: LowRanks) -> SuitOwners {
  claim every rank in 0..13 {
    owner_at(result, rank) == if rank < low_ranks { 0 } else { 3 }
  }

  0x3ff_ffff & (u32.max_value() <<% (2 * low_ranks))
}

// Deals a suit's low cards again, with as many to each hand as before: the lowest to West, and then
// to South, East and North. That leaves only what "AKxx" says of each hand.
pub inline fn with_spots_in_order(owners: SuitOwners, low_ranks: LowRanks) -> SuitOwners {
  claim if low_ranks == 0 { result == owners }

  high = owners & high_card_bits(low_ranks)
  low = owners ^ high
  (east_west, south_west) = (low & pair_low_bits, (low >> 1) & pair_low_bits)

  // A seat's number is how many of these three sets it's in.
  spots =
    moved_down(east_west | south_west) + moved_down(south_west) + moved_down(east_west & south_west)
  high | spots
}

// Putting the spots in order forgets just what a near repeat may change.
pub proof fn same_spots_mean_agreement(a: SuitOwners, b: SuitOwners, low_ranks: LowRanks) {
  claim (with_spots_in_order(a, low_ranks) == with_spots_in_order(b, low_ranks))
    == suit_agrees(a, b, low_ranks)

  spots_tell_counts(a, b, low_ranks)
  high_bits_tell_owners(a, b, low_ranks)
  length_is_high_and_low(a, low_ranks)
  length_is_high_and_low(b, low_ranks)
}

// Given the low bit of each of some cards' pairs, returns those of as many cards from the two
// upward.
inline fn moved_down(cards: u32) -> u32 {
  pair_low_bits >> (26 - 2 * (cards & pair_low_bits).count_ones())
}

pub spec fn owner_at(owners: u32, rank: Int) -> u32 { (owners >> (2 * rank)) & 3 }

pub fn Change.apply(self, layout: Layout) -> Layout {
  claim every suit in 0..4 {
    every rank in 0..13 {
      owner_at(result.suits[suit], rank)
        == (owner_at(layout.suits[@sources[suit]], rank) + @turns) % 4
    }
  }

  claim every suit in 0..4 {
    result.suits[suit] == turned(layout.suits[@sources[suit]], @turns)
  }

  var suits = layout.suits
  for suit in 0..4 { suits[suit] = turned(layout.suits[@sources[suit]], @turns) }
  Layout { suits }
}

// Adds `turns` to all thirteen owners at once. No carry leaves its pair of bits.
pub fn turned(owners: SuitOwners, turns: Turns) -> SuitOwners {
  claim every rank in 0..13 {
    owner_at(result, rank) == (owner_at(owners, rank) + turns) % 4
  }

  addend = u32(turns) * pair_low_bits
  owners ^ addend ^ ((owners & addend & pair_low_bits) << 1)
}
