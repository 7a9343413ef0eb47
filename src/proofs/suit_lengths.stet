// A hand's length in a suit is its high cards and its low ones. So where the high cards agree, the
// lengths do just if the counts of low cards do, and those are what the ordered spots record.
part of changes

// The low bit of the pair of each card that this seat holds.
spec fn cards_of(owners: u32, seat: Turns) -> u32 {
  others = owners ^ (u32(seat) * pair_low_bits)
  ~(others | (others >> 1)) & pair_low_bits
}

spec fn high_count(high: u32, seat: Turns, low_ranks: LowRanks) -> Int {
  opaque

  (cards_of(high, seat) & high_card_bits(low_ranks)).count_ones()
}

spec fn low_count(owners: u32, seat: Turns, low_ranks: LowRanks) -> Int {
  opaque

  (cards_of(owners, seat) & ~high_card_bits(low_ranks)).count_ones()
}

proof fn length_is_count(owners: SuitOwners, seat: Turns) {
  claim suit_length(owners, seat) == cards_of(owners, seat).count_ones() by bits
}

proof fn count_is_high_and_low(owners: SuitOwners, seat: Turns, low_ranks: LowRanks) {
  claim cards_of(owners, seat).count_ones()
    == high_count(owners & high_card_bits(low_ranks), seat, low_ranks)
      + low_count(owners, seat, low_ranks) by bits
}

proof fn length_is_high_and_low(owners: SuitOwners, low_ranks: LowRanks) {
  claim every seat in 0..4 {
    suit_length(owners, seat)
      == high_count(owners & high_card_bits(low_ranks), seat, low_ranks)
        + low_count(owners, seat, low_ranks)
  } by {
    length_is_count(owners, seat)
    count_is_high_and_low(owners, seat, low_ranks)
  }
}

proof fn high_bits_tell_owners(a: SuitOwners, b: SuitOwners, low_ranks: LowRanks) {
  claim ((a & high_card_bits(low_ranks)) == (b & high_card_bits(low_ranks)))
    == every rank in 0..13 { rank < low_ranks or owner_at(a, rank) == owner_at(b, rank) }
}

// The owners of a suit's lowest cards, if these seats have this many and the rest are North's.
spec fn spots_for(east: Int, south: Int, west: Int) -> u32 {
  require east >= 0, south >= 0, west >= 0, east + south + west < 13

  (pair_low_bits >> (26 - 2 * (east + south + west)))
    + (pair_low_bits >> (26 - 2 * (south + west)))
    + (pair_low_bits >> (26 - 2 * west))
}

proof fn spots_come_from_counts(owners: SuitOwners, low_ranks: LowRanks) {
  spec east = low_count(owners, 1, low_ranks)
  spec south = low_count(owners, 2, low_ranks)
  spec west = low_count(owners, 3, low_ranks)
  claim low_count(owners, 0, low_ranks) >= 0
    and east >= 0
    and south >= 0
    and west >= 0
    and low_count(owners, 0, low_ranks) + east + south + west == low_ranks by bits
  claim with_spots_in_order(owners, low_ranks)
    == (owners & high_card_bits(low_ranks)) | spots_for(east, south, west) by bits
}

proof fn counts_come_from_spots(
  owners: SuitOwners,
  east: LowRanks,
  south: LowRanks,
  west: LowRanks,
  low_ranks: LowRanks,
) {
  require east + south + west <= low_ranks

  spec ordered = (owners & high_card_bits(low_ranks)) | spots_for(east, south, west)
  claim (ordered & high_card_bits(low_ranks)) == (owners & high_card_bits(low_ranks))
    and low_count(ordered, 1, low_ranks) == east
    and low_count(ordered, 2, low_ranks) == south
    and low_count(ordered, 3, low_ranks) == west by bits
}

proof fn spots_tell_counts(a: SuitOwners, b: SuitOwners, low_ranks: LowRanks) {
  claim (with_spots_in_order(a, low_ranks) == with_spots_in_order(b, low_ranks))
    == ((a & high_card_bits(low_ranks)) == (b & high_card_bits(low_ranks)) and every seat in 0..4 {
      low_count(a, seat, low_ranks) == low_count(b, seat, low_ranks)
    })

  spots_come_from_counts(a, low_ranks)
  spots_come_from_counts(b, low_ranks)
  counts_come_from_spots(
    a,
    low_count(a, 1, low_ranks),
    low_count(a, 2, low_ranks),
    low_count(a, 3, low_ranks),
    low_ranks,
  )
  counts_come_from_spots(
    b,
    low_count(b, 1, low_ranks),
    low_count(b, 2, low_ranks),
    low_count(b, 3, low_ranks),
    low_ranks,
  )
}

proof fn lengths_turn_with_seats(owners: SuitOwners, turns: Turns, seat: Turns) {
  claim suit_length(turned(owners, turns), seat) == suit_length(owners, (seat + 4 - turns) % 4)
}

pub proof fn turned_suits_agree(a: SuitOwners, b: SuitOwners, turns: Turns, low_ranks: LowRanks) {
  require suit_agrees(a, b, low_ranks)
  claim suit_agrees(turned(a, turns), turned(b, turns), low_ranks)

  prove every seat in 0..4 {
    suit_length(turned(a, turns), seat) == suit_length(turned(b, turns), seat)
  } by {
    lengths_turn_with_seats(a, turns, seat)
    lengths_turn_with_seats(b, turns, seat)  // Both come from the same seat's lengths.
  }
}
