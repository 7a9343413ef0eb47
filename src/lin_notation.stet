// Reads a deal as LIN writes it: the dealer's digit, and then the hands clockwise from South, as in
// "3SAKQHJT9D876C5432,SJT9H876D5432CAKQ,S876H5432DAKQCJT9,". East's may be left out.
import ./cards { Card, Layout, Seat, Suit }
import ./deal { Deal }
import ./dealing { Held }
import ./notation { BadNotation }

pub type BadLin = no_dealer | no_suit(Seat)

pub BadLin is Shown {
  fn text(self) -> Text {
    match self {
      :no_dealer => "the deal doesn't begin with the dealer's digit"
      :no_suit(seat) => "{seat.title}'s hand doesn't begin with S, H, D or C"
    }
  }
}

spec fn suit_named(letter: u8) -> Suit? {
  match letter {
    'S' | 's' => :spades
    'H' | 'h' => :hearts
    'D' | 'd' => :diamonds
    'C' | 'c' => :clubs
    else => none
  }
}

spec fn last_suit_in(hand: [u8]) -> Suit? {
  letter = hand.last() else return none
  suit_named(letter) else last_suit_in(hand[..hand.size - 1])
}

// A hand's cards are its ranks, each in the suit that was named last. This is none if it has
// a letter that's neither, or a rank before any suit.
spec fn cards_in(hand: [u8], seat: Seat) -> List<Held>? {
  letter = hand.last() else return some([])
  before = cards_in(hand[..hand.size - 1], seat) else return none
  if suit_named(letter) is not none { return before }
  (some(suit), rank) = (last_suit_in(hand), notation.rank_named(letter)) else return none
  if rank == 13 { none } else { before + [Held { seat, card: Card { suit, rank } }] }
}

// After a digit, the text is this deal, written out, though it may leave out East's cards.
pub spec fn spells(text: [u8], layout: Layout) -> Bool {
  opaque

  if text.first() is not some('0'..='9') { return false }
  hands = text[1..].parts(',')
  3 <= hands.size <= 4
    and cards_in(hands[0], :south) is some(south)
    and cards_in(hands[1], :west) is some(west)
    and cards_in(hands[2], :north) is some(north)
    and cards_in(hands.get(3) else [], :east) is some(east)
    and dealing.lists(south + west + north + east, :east, layout)
}

pub fn parse_deal(text: [u8]) -> Deal {
  claim if succeeds { spells(text, result.layout) }

  if text.is_empty() or not text[0].is_digit() { fail BadLin.no_dealer }
  hands = text[1..].split(',').list()
  if not (3 <= hands.size <= 4) { fail BadNotation.wrong_hand_count(hands.size) }

  var listed = List<Held>()
  listed.reserve(52)
  add_hand(edit listed, hands[0], :south)
  add_hand(edit listed, hands[1], :west)
  add_hand(edit listed, hands[2], :north)
  if hands.get(3) is some(hand) { add_hand(edit listed, hand, :east) }
  dealing.deal_of(listed, :east)
}

fn add_hand(edit listed: List<Held>, hand: [u8], seat: Seat) {
  claim if succeeds {
    cards_in(hand, seat) is some(more) and listed == old listed + more
  }

  var last_suit: Suit? = none
  for done, letter in hand {
    invariant last_suit == last_suit_in(hand[..done])
    invariant cards_in(hand[..done], seat) is some(more) and listed == old listed + more

    if suit_of(letter) is some(suit) {
      last_suit = suit
    } else {
      suit = last_suit else fail BadLin.no_suit(seat)
      rank = notation.rank_of(letter) else fail BadNotation.not_a_rank(seat, letter)
      listed.push(Held { seat, card: Card { suit, rank } })
    }
  }
}

fn suit_of(letter: u8) -> Suit? {
  claim result == suit_named(letter)

  Suit.all.first_where(suit => suit.letter == letter.upper_ascii())
}
