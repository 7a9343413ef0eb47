// Reads a deal as PBN writes it: the first seat, and then four hands clockwise, each with its
// spades, hearts, diamonds and clubs, as in "N:AKQ.JT9.876.5432 JT9.876.5432.AKQ …".
import ./cards { Card, Layout, Rank, Seat, Suit, rank_letters }
import ./changes { owner_at }
import ./deal {
  Deal, Hands, Holding, Misdeal, copies, has_each_rank_once, has_every_card_once, has_thirteen_each,
  records,
}

part proofs/notation

pub type BadNotation =
  | no_first_seat
  | wrong_hand_count(Int)
  | not_four_suits(Seat)
  | not_a_rank(Seat, u8)

pub BadNotation is Shown {
  fn text(self) -> Text {
    match self {
      :no_first_seat => "the deal doesn't begin with N:, E:, S: or W:"
      :wrong_hand_count(count) => "the deal has {count.with_noun("hand", "hands")}, not 4"
      :not_four_suits(seat) => "{seat.title}'s hand isn't four suits with dots between them"
      :not_a_rank(seat, byte) => {
        shown = match byte {
          '!'..='~' => "'{Char(byte)}'"
          '\r' | '\n' => "a line break"
          else => "the byte {byte}"
        }

        "{seat.title}'s hand has {shown}, which isn't a rank"
      }
    }
  }
}

// The rank that a letter stands for, or else 13.
pub spec fn rank_named(letter: u8) -> Int {
  opaque

  claim 0 <= result <= 13

  upper = letter.upper_ascii()
  match upper {
    '2'..='9' => upper - '2'
    'T' => 8
    'J' => 9
    'Q' => 10
    'K' => 11
    'A' => 12
    else => 13
  }
}

// The seat that a letter stands for, or else 4.
pub spec fn seat_named(letter: u8) -> Int {
  match letter.upper_ascii() {
    'N' => 0
    'E' => 1
    'S' => 2
    'W' => 3
    else => 4
  }
}

pub spec fn mentions(letters: [u8], rank: Int) -> Int {
  letters.count(letter => rank_named(letter) == rank)
}

// The hand has thirteen letters in four suits. They name each card that this seat owns just once,
// and nothing else.
pub spec fn spells_hand(hand: [u8], layout: Layout, seat: Int) -> Bool {
  opaque

  suits = hand.parts('.')
  suits.size == 4
    and suits[0].size + suits[1].size + suits[2].size + suits[3].size == 13
    and every suit in 0..4 {
      mentions(suits[suit], 13) == 0 and every rank in 0..13 {
        mentions(suits[suit], rank) == Int(owner_at(layout.suits[suit], rank) == seat)
      }
    }
}

// The text is this deal, written out. A layout gives each card one owner, so such a text has every
// card once, and thirteen in each hand.
pub spec fn spells(text: [u8], layout: Layout) -> Bool {
  opaque

  ([letter], some(rest)) = text.trim().cut(':') else return false
  (first, hands) = (seat_named(letter), rest.word_list())
  first < 4
    and hands.size == 4
    and every turns in 0..4 { spells_hand(hands[turns], layout, (first + turns) % 4) }
}

// The layout that a text spells, if there is one.
pub spec fn spelled_by(text: [u8]) -> Layout? {
  opaque

  layout = Layout {
    suits: [
      owners_in(text, 0, 13),
      owners_in(text, 1, 13),
      owners_in(text, 2, 13),
      owners_in(text, 3, 13),
    ],
  }

  if spells(text, layout) { layout } else { none }
}

pub proof fn spelling_is_found(text: [u8], layout: Layout) {
  claim spells(text, layout) == (spelled_by(text) == layout)

  if spells(text, layout) {
    prove every suit in 0..4 { owners_in(text, suit, 13) == layout.suits[suit] } by {
      owners_are_found(text, layout, suit, 13)
    }
  }
}

pub fn seat_of(letter: u8) -> Seat? {
  claim seat_named(letter) == if result is some(seat) { Int(seat) } else { 4 }

  Seat.all.first_where(seat => seat.letter == letter.upper_ascii())
}

pub fn parse_deal(text: [u8]) -> Deal {
  claim if succeeds { spells(text, result.layout) }
  claim every layout: Layout {
    if spells(text, layout) { succeeds and result.layout == layout }
  }

  claim if succeeds { spelled_by(text) == result.layout } else { spelled_by(text) is none }

  prove every layout: Layout { spells(text, layout) == (spelled_by(text) == layout) } by {
    spelling_is_found(text, layout)
  }

  ([letter], some(rest)) = text.trim().cut(':') else fail BadNotation.no_first_seat
  first = seat_of(letter) else fail BadNotation.no_first_seat
  written = rest.words().list()
  if written.size != 4 { fail BadNotation.wrong_hand_count(written.size) }

  deal_of(written, first)
}

pub fn legal_deal(text: [u8]) -> Deal? {
  claim never panics
  claim terminates

  some(parse_deal(text)) catch _ { none }
}

fn deal_of(written: [[u8]], first: Seat) -> Deal {
  require written.size == 4
  claim if succeeds { spells_hands(written, Int(first), result.layout) }
  claim every layout: Layout {
    if spells_hands(written, Int(first), layout) { succeeds and result.layout == layout }
  }

  prove every layout: Layout {
    every turns in 0..4 {
      if spells_hands(written, Int(first), layout) { is_hand(written[turns]) }
    }
  }

  var hands: Hands = [[0; 4]; 4]
  for turns, hand in written {
    seat = first.turned(turns)
    holdings = parse_hand(hand, seat)
    for suit in 0..4 { hands[suit][Int(seat)] = holdings[suit] }
  }

  prove every layout: Layout {
    spells_hands(written, Int(first), layout) == is_dealt(hands, layout)
  } by {
    text_matches_hands(written, Int(first), hands, layout)
  }

  prove every layout: Layout {
    is_dealt(hands, layout)
      == (has_every_card_once(hands) and has_thirteen_each(hands) and is_recorded(hands, layout))
  } by {
    dealt_means_legal(hands, layout)
  }

  deal = Deal.of(hands)
  prove every layout: Layout {
    if is_dealt(hands, layout) { layout == deal.layout }
  } by {
    one_layout_is_dealt(hands, layout, deal.layout)
  }

  deal
}

fn parse_hand(hand: [u8], seat: Seat) -> [Holding; 4] {
  claim succeeds == is_hand(hand)
  claim if succeeds {
    every suit in 0..4 { writes(hand.parts('.')[suit], result[suit]) }
  }

  suits = hand.split('.').list()
  if suits.size != 4 { fail BadNotation.not_four_suits(seat) }
  var holdings: [Holding; 4] = [0; 4]
  for suit in 0..4 {
    holdings[suit] = parse_holding(suits[suit], seat, Suit.all[suit])
  }

  holdings
}

fn parse_holding(letters: [u8], seat: Seat, suit: Suit) -> Holding {
  claim succeeds == is_holding(letters)
  claim if succeeds { writes(letters, result) }

  var holding: Holding = 0
  for done, letter in letters {
    invariant writes(letters[..done], holding)

    prove every rank in 0..14 {
      mentions(letters[..done + 1], rank)
        == mentions(letters[..done], rank) + Int(rank_named(letter) == rank)
    }

    prove mentions(letters, rank_named(letter)) >= mentions(letters[..done + 1], rank_named(letter))
    rank = rank_of(letter) else fail BadNotation.not_a_rank(seat, letter)
    bit = u32(1) << (2 * rank)
    proof adding_a_card(holding, rank)
    if (holding & bit) != 0 { fail Misdeal.dealt_twice(Card { suit, rank }) }
    holding |= bit
  }

  holding
}

pub fn rank_of(letter: u8) -> Rank? {
  claim (result else 13) == rank_named(letter)

  rank_letters.bytes.find(letter.upper_ascii())
}
