// A deal that has been checked and packed. Only this module can make one.
import ./cards { Card, Layout, Seat, Suit, SuitOwners, pair_low_bits }

// One hand's cards in one suit. Bit 2r is set if it has rank r. The odd bits are left clear, so
// that a holding lines up with the packed owners.
pub type Holding = u32 where (it & pair_low_bits) == it

// Holdings by suit, and then by seat.
pub type Hands = [[Holding; 4]; 4]

pub type Deal { pub readonly layout: Layout }

pub type Misdeal = dealt_twice(Card) | missing(Card) | wrong_size(Seat, Int)

pub Misdeal is Shown {
  fn text(self) -> Text {
    match self {
      :dealt_twice(card) => "{card} is dealt twice"
      :missing(card) => "{card} is missing"
      :wrong_size(seat, size) => "{seat.title} has {size.with_noun("card", "cards")}, not 13"
    }
  }
}

pub spec fn copies(holding: Holding, rank: Int) -> u32 { (holding >> (2 * rank)) & 1 }

pub spec fn has_each_rank_once(
  north: Holding,
  east: Holding,
  south: Holding,
  west: Holding,
) -> Bool {
  every rank in 0..13 {
    copies(north, rank) + copies(east, rank) + copies(south, rank) + copies(west, rank) == 1
  }
}

// Each card's two bits name the seat that has it.
pub spec fn records(
  owners: u32,
  north: Holding,
  east: Holding,
  south: Holding,
  west: Holding,
) -> Bool {
  every rank in 0..13 {
    match (owners >> (2 * rank)) & 3 {
      0 => copies(north, rank) == 1
      1 => copies(east, rank) == 1
      2 => copies(south, rank) == 1
      else => copies(west, rank) == 1
    }
  }
}

pub spec fn has_every_card_once(hands: Hands) -> Bool {
  every suit in hands { has_each_rank_once(suit[0], suit[1], suit[2], suit[3]) }
}

pub spec fn has_thirteen_each(hands: Hands) -> Bool {
  every seat in 0..4 {
    hands[0][seat].count_ones()
        + hands[1][seat].count_ones()
        + hands[2][seat].count_ones()
        + hands[3][seat].count_ones()
      == 13
  }
}

pub fn Deal.of(hands: Hands) -> Deal {
  claim succeeds == (has_every_card_once(hands) and has_thirteen_each(hands))
  claim if succeeds {
    every at, suit in hands {
      records(result.layout.suits[at], suit[0], suit[1], suit[2], suit[3])
    }
  }

  var suits: [SuitOwners; 4] = [0; 4]
  for at, suit in hands {
    suits[at] = pack(Suit.all[at], suit[0], suit[1], suit[2], suit[3])
  }

  for seat in 0..4 {
    var size = 0
    for suit in hands { size += suit[seat].count_ones() }
    if size != 13 { fail Misdeal.wrong_size(Seat.all[seat], size) }
  }

  Deal { layout: Layout { suits } }
}

fn pack(suit: Suit, north: Holding, east: Holding, south: Holding, west: Holding) -> SuitOwners {
  claim succeeds == has_each_rank_once(north, east, south, west)
  claim if succeeds { records(result, north, east, south, west) }

  twice = (north & east) | (south & west) | ((north | east) & (south | west))
  if twice != 0 { fail Misdeal.dealt_twice(lowest_card(suit, twice)) }
  missing = pair_low_bits ^ (north | east | south | west)
  if missing != 0 { fail Misdeal.missing(lowest_card(suit, missing)) }
  (east | west) | ((south | west) << 1)
}

fn lowest_card(suit: Suit, holding: u32) -> Card {
  Card { suit, rank: holding.trailing_zeros() / 2 }
}

// Eight deals' hands, by seat and then by deal. Bit 16s + r is set if the hand has rank r of suit
// s, and the three spare bits of each suit are ignored.
pub type EightHands = [[u64; 8]; 4]

pub const whole_pack: u64 = 0x1fff_1fff_1fff_1fff

// Lane 4k + s is the owners of suit s in deal k, if bit k of `accepted` is set.
pub type EightDeals { owners: [SuitOwners; 32], accepted: u16 }

pub spec fn holds(hand: u64, suit: Int, rank: Int) -> u64 { (hand >> (16 * suit + rank)) & 1 }

pub spec fn is_legal(north: u64, east: u64, south: u64, west: u64) -> Bool {
  (every suit in 0..4 {
    every rank in 0..13 {
      holds(north, suit, rank)
          + holds(east, suit, rank)
          + holds(south, suit, rank)
          + holds(west, suit, rank)
        == 1
    }
  })
    and (north & whole_pack).count_ones() == 13
    and (east & whole_pack).count_ones() == 13
    and (south & whole_pack).count_ones() == 13
    and (west & whole_pack).count_ones() == 13
}

// Each card's two bits name the seat that has it, which is North if no other does.
pub spec fn names_owners(owners: u32, suit: Int, east: u64, south: u64, west: u64) -> Bool {
  every rank in 0..13 {
    u64((owners >> (2 * rank)) & 3)
      == holds(east | west, suit, rank) + 2 * holds(south | west, suit, rank)
  }
}

// Does what Deal.of does for eight deals side by side, without saying what's wrong with a misdeal.
pub inline fn EightDeals.of(hands: EightHands) -> EightDeals {
  claim every k in 0..8 {
    (result.get(k) is not none) == is_legal(hands[0][k], hands[1][k], hands[2][k], hands[3][k])
  }

  claim every k in 0..8 {
    if result.get(k) is some(deal) {
      every suit in 0..4 {
        names_owners(deal.layout.suits[suit], suit, hands[1][k], hands[2][k], hands[3][k])
      }
    }
  }

  EightDeals { owners: pack_eight(hands), accepted: legal_lanes(hands) }
}

inline fn legal_lanes(hands: EightHands) -> u16 {
  claim every k in 0..8 {
    (((result >> k) & 1) != 0) == is_legal(hands[0][k], hands[1][k], hands[2][k], hands[3][k])
  }

  var faults = [u64(0); 8]
  for k in 0..8 {
    faults[k] = faults_in(hands[0][k], hands[1][k], hands[2][k], hands[3][k])
  }

  zero_lanes(faults)
}

inline fn zero_lanes(lanes: [u64; 8]) -> u16 {
  claim every k in 0..8 { (((result >> k) & 1) != 0) == (lanes[k] == 0) }

  var zeros: u16 = 0
  for k in 0..8 {
    zeros |= if lanes[k] == 0 { u16(1) << k } else { 0 }
  }

  zeros
}

inline fn pack_eight(hands: EightHands) -> [SuitOwners; 32] {
  claim every k in 0..8 {
    every suit in 0..4 {
      names_owners(result[4 * k + suit], suit, hands[1][k], hands[2][k], hands[3][k])
    }
  } by bits

  var east_west = [u64(0); 8], south_west = [u64(0); 8], owners: [SuitOwners; 32] = [0; 32]
  for k in 0..8 { east_west[k] = (hands[1][k] | hands[3][k]) & whole_pack }
  for k in 0..8 { south_west[k] = (hands[2][k] | hands[3][k]) & whole_pack }
  for half in 0..2 {
    var low = [u32(0); 16], high = [u32(0); 16]
    for k in 0..16 {
      low[k] = u16.wrap(east_west[4 * half + k / 4] >> (16 * (k % 4)))
    }

    for k in 0..16 {
      high[k] = u16.wrap(south_west[4 * half + k / 4] >> (16 * (k % 4)))
    }

    for k in 0..16 {
      owners[16 * half + k] = spread(low[k]) | (spread(high[k]) << 1)
    }
  }

  owners
}

inline fn faults_in(north: u64, east: u64, south: u64, west: u64) -> u64 {
  claim (result == 0) == is_legal(north, east, south, west)

  twice = (north & east) | (south & west) | ((north | east) & (south | west))
  missing = ~(north | east | south | west)
  ((twice | missing) & whole_pack)
    | size_fault(north)
    | size_fault(east)
    | size_fault(south)
    | size_fault(west)
}

inline fn size_fault(hand: u64) -> u64 {
  claim (result == 0) == ((hand & whole_pack).count_ones() == 13)

  u64((hand & whole_pack).count_ones()) ^ 13
}

// Moves bit r of thirteen to bit 2r.
inline fn spread(ranks: u32) -> u32 {
  bytes = (ranks | (ranks <<% 8)) & 0x00ff_00ff
  nibbles = (bytes | (bytes << 4)) & 0x0f0f_0f0f
  pairs = (nibbles | (nibbles << 2)) & 0x3333_3333
  (pairs | (pairs << 1)) & pair_low_bits
}

pub inline fn EightDeals.get(self, at: Int) -> Deal? {
  require 0 <= at < 8

  if ((@accepted >> at) & 1) == 0 { return none }
  suits = @owners[4 * at..4 * at + 4]
  Deal { layout: Layout { suits: [suits[0], suits[1], suits[2], suits[3]] } }
}
