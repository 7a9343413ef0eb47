// Seats, suits and ranks, and the packed form that says who holds each card.

// These are in clockwise order.
pub table Seat | letter: u8 | title: Str {
  north        | 'N'        | "North"
  east         | 'E'        | "East"
  south        | 'S'        | "South"
  west         | 'W'        | "West"
}

// These are in the order that a hand is written in.
pub table Suit | letter: u8 {
  spades       | 'S'
  hearts       | 'H'
  diamonds     | 'D'
  clubs        | 'C'
}

// The two is 0, and the ace is 12.
pub type Rank = Int where 0 <= it < 13

pub const rank_letters: Str = "23456789TJQKA"

pub data Card { suit: Suit, rank: Rank }

pub Card is Shown {
  fn text(self) -> Text { "{Char(@suit.letter)}{Char(rank_letters[@rank])}" }
}

// A number of places clockwise around the table.
pub type Turns = Int where 0 <= it < 4

pub fn Seat.turned(self, turns: Turns) -> Seat { Seat.all[(Int(self) + turns) % 4] }

// The owners of one suit's cards. Bits 2r and 2r + 1 are the seat that holds rank r.
pub type SuitOwners = u32 where it < 1 << 26

// The low bit of each card's pair.
pub const pair_low_bits: SuitOwners = 0x155_5555

// Who holds each of the 52 cards. A card can't be missing or held twice in this form, but the hands
// can be of any size.
pub data Layout { suits: [SuitOwners; 4] }

pub fn Layout.owner(self, card: Card) -> Seat {
  Seat.all[(@suits[Int(card.suit)] >> (2 * card.rank)) & 3]
}

expect "{Card { suit: :hearts, rank: 8 }}" == "HT"
expect Seat.west.turned(1) == :north
expect Layout { suits: [0, 0b11_00, 0, 0] }.owner(Card { suit: :hearts, rank: 1 }) == :west
