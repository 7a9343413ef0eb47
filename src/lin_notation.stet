// Reads a deal as LIN writes it: the dealer's digit, and then the hands clockwise from South, as in
// "3SAKQHJT9D876C5432,SJT9H876D5432CAKQ,S876H5432DAKQCJT9,". East's may be left out.
import ./cards { Card, Seat, Suit }
import ./deal { Deal }
import ./dealing { Held }
import ./notation { BadNotation }

pub type BadLin = no_dealer | no_suit(Seat)

pub BadLin is Shown {
  fn text(self) -> Text {
    match self {
      :no_dealer => "the deal doesn't begin with the dealer's digit"
      :no_suit(seat) => "{seat.title}'s hand doesn't begin with S, H, D or C"
    }
  }
}

pub fn parse_deal(text: [u8]) -> Deal {
  if text.is_empty() or not text[0].is_digit() { fail BadLin.no_dealer }
  hands = text[1..].split(',').list()
  if not (3 <= hands.size <= 4) { fail BadNotation.wrong_hand_count(hands.size) }

  var listed = List<Held>()
  listed.reserve(52)
  for turns, hand in hands { add_hand(edit listed, hand, Seat.south.turned(turns)) }
  dealing.deal_of(listed, :east)
}

fn add_hand(edit listed: List<Held>, hand: [u8], seat: Seat) {
  var last_suit: Suit? = none
  for letter in hand {
    if suit_of(letter) is some(suit) {
      last_suit = suit
    } else {
      suit = last_suit else fail BadLin.no_suit(seat)
      rank = notation.rank_of(letter) else fail BadNotation.not_a_rank(seat, letter)
      listed.push(Held { seat, card: Card { suit, rank } })
    }
  }
}

fn suit_of(letter: u8) -> Suit? {
  Suit.all.first_where(suit => suit.letter == letter.upper_ascii())
}
