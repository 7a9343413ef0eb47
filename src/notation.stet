// Reads a deal as PBN writes it: the first seat, and then four hands clockwise, each with its
// spades, hearts, diamonds and clubs, as in "N:AKQ.JT9.876.5432 JT9.876.5432.AKQ …".
import ./cards { Card, Seat, Suit, rank_letters }
import ./deal { Deal, Hands, Holding, Misdeal }

pub type BadNotation =
  | no_first_seat
  | wrong_hand_count(Int)
  | not_four_suits(Seat)
  | not_a_rank(Seat, u8)

pub BadNotation is Shown {
  fn text(self) -> Text {
    match self {
      :no_first_seat => "the deal doesn't begin with N:, E:, S: or W:"
      :wrong_hand_count(count) => "the deal has {count.with_noun("hand", "hands")}, not 4"
      :not_four_suits(seat) => "{seat.title}'s hand isn't four suits with dots between them"
      :not_a_rank(seat, byte) => {
        shown = if byte is '!'..='~' { "'{Char(byte)}'" } else { "the byte {byte}" }
        "{seat.title}'s hand has {shown}, which isn't a rank"
      }
    }
  }
}

pub fn seat_of(letter: u8) -> Seat? {
  Seat.all.first_where(seat => seat.letter == letter.upper_ascii())
}

pub fn parse_deal(text: [u8]) -> Deal {
  ([letter], some(rest)) = text.trim().cut(':') else fail BadNotation.no_first_seat
  first = seat_of(letter) else fail BadNotation.no_first_seat
  written = rest.words().list()
  if written.size != 4 { fail BadNotation.wrong_hand_count(written.size) }

  var hands: Hands = [[0; 4]; 4]
  for turns, hand in written {
    seat = first.turned(turns)
    holdings = hand.split('.').list()
    if holdings.size != 4 { fail BadNotation.not_four_suits(seat) }
    for suit in Suit.all {
      hands[Int(suit)][Int(seat)] = parse_holding(holdings[Int(suit)], seat, suit)
    }
  }

  Deal.of(hands)
}

fn parse_holding(letters: [u8], seat: Seat, suit: Suit) -> Holding {
  var holding: Holding = 0
  for letter in letters {
    rank =
      rank_letters.bytes.find(letter.upper_ascii()) else fail BadNotation.not_a_rank(seat, letter)
    bit = u32(1) << (2 * rank)
    if (holding & bit) != 0 { fail Misdeal.dealt_twice(Card { suit, rank }) }
    holding |= bit
  }

  holding
}
