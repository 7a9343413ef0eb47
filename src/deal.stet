// A deal that has been checked and packed. Only this module can make one.
import ./cards { Card, Layout, Seat, Suit, SuitOwners, pair_low_bits }

// One hand's cards in one suit. Bit 2r is set if it has rank r. The odd bits are left clear, so
// that a holding lines up with the packed owners.
pub type Holding = u32 where (it & pair_low_bits) == it

// Holdings by suit, and then by seat.
pub type Hands = [[Holding; 4]; 4]

pub type Deal { pub readonly layout: Layout }

pub type Misdeal = dealt_twice(Card) | missing(Card) | wrong_size(Seat, Int)

pub Misdeal is Shown {
  fn text(self) -> Text {
    match self {
      :dealt_twice(card) => "{card} is dealt twice"
      :missing(card) => "{card} is missing"
      :wrong_size(seat, size) => "{seat.title} has {size.with_noun("card", "cards")}, not 13"
    }
  }
}

spec fn copies(holding: Holding, rank: Int) -> u32 { (holding >> (2 * rank)) & 1 }

spec fn has_each_rank_once(north: Holding, east: Holding, south: Holding, west: Holding) -> Bool {
  every rank in 0..13 {
    copies(north, rank) + copies(east, rank) + copies(south, rank) + copies(west, rank) == 1
  }
}

// Each card's two bits name the seat that has it.
spec fn records(owners: u32, north: Holding, east: Holding, south: Holding, west: Holding) -> Bool {
  every rank in 0..13 {
    match (owners >> (2 * rank)) & 3 {
      0 => copies(north, rank) == 1
      1 => copies(east, rank) == 1
      2 => copies(south, rank) == 1
      else => copies(west, rank) == 1
    }
  }
}

spec fn has_every_card_once(hands: Hands) -> Bool {
  every suit in hands { has_each_rank_once(suit[0], suit[1], suit[2], suit[3]) }
}

spec fn has_thirteen_each(hands: Hands) -> Bool {
  every seat in 0..4 {
    hands[0][seat].count_ones()
        + hands[1][seat].count_ones()
        + hands[2][seat].count_ones()
        + hands[3][seat].count_ones()
      == 13
  }
}

pub fn Deal.of(hands: Hands) -> Deal {
  claim succeeds == (has_every_card_once(hands) and has_thirteen_each(hands))
  claim if succeeds {
    every at, suit in hands {
      records(result.layout.suits[at], suit[0], suit[1], suit[2], suit[3])
    }
  }

  var suits: [SuitOwners; 4] = [0; 4]
  for at, suit in hands {
    suits[at] = pack(Suit.all[at], suit[0], suit[1], suit[2], suit[3])
  }

  for seat in 0..4 {
    var size = 0
    for suit in hands { size += suit[seat].count_ones() }
    if size != 13 { fail Misdeal.wrong_size(Seat.all[seat], size) }
  }

  Deal { layout: Layout { suits } }
}

fn pack(suit: Suit, north: Holding, east: Holding, south: Holding, west: Holding) -> SuitOwners {
  claim succeeds == has_each_rank_once(north, east, south, west)
  claim if succeeds { records(result, north, east, south, west) }

  twice = (north & east) | (south & west) | ((north | east) & (south | west))
  if twice != 0 { fail Misdeal.dealt_twice(lowest_card(suit, twice)) }
  missing = pair_low_bits ^ (north | east | south | west)
  if missing != 0 { fail Misdeal.missing(lowest_card(suit, missing)) }
  (east | west) | ((south | west) << 1)
}

fn lowest_card(suit: Suit, holding: u32) -> Card {
  Card { suit, rank: holding.trailing_zeros() / 2 }
}
