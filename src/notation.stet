// Reads a deal as PBN writes it: the first seat, and then four hands clockwise, each with its
// spades, hearts, diamonds and clubs, as in "N:AKQ.JT9.876.5432 JT9.876.5432.AKQ …".
import ./cards { Card, Seat, Suit, rank_letters }
import ./deal { Deal, Hands, Holding, Misdeal }

pub type BadNotation =
  | no_first_seat
  | wrong_hand_count(Int)
  | not_four_suits(Seat)
  | not_a_rank(Seat, u8)

pub BadNotation is Shown {
  fn text(self) -> Text {
    match self {
      :no_first_seat => "the deal doesn't begin with N:, E:, S: or W:"
      :wrong_hand_count(count) => "the deal has {count.with_noun("hand", "hands")}, not 4"
      :not_four_suits(seat) => "{seat.title}'s hand isn't four suits with dots between them"
      :not_a_rank(seat, byte) => {
        shown = if byte is '!'..='~' { "'{Char(byte)}'" } else { "the byte {byte}" }
        "{seat.title}'s hand has {shown}, which isn't a rank"
      }
    }
  }
}

pub fn parse_deal(text: [u8]) -> Deal {
  tested claim same as plain_parse_deal

  parse_tidy_deal(text) else plain_parse_deal(text)
}

// A seat and a colon, 52 cards, 12 dots and 3 spaces.
const tidy_size = 69

// What each byte adds to a running sum. The low 32 bits add up the cards' holding bits, and two of
// the bytes above them count the spaces, and the separators of either kind.
const byte_weights: [u64; 256] = weight_table()
const spaces_shift = 32
const separators_shift = 56

fn weight_table() -> [u64; 256] {
  var weights = [u64(0); 256]
  for byte in 0..256 { weights[byte] = weight_of(u8(byte)) }
  weights
}

fn weight_of(byte: u8) -> u64 {
  match byte {
    '.' => u64(1) << separators_shift
    ' ' => (u64(1) << separators_shift) + (u64(1) << spaces_shift)
    else => rank_letters.bytes.find(byte.upper_ascii()).map(rank => u64(1) << (2 * rank)) else 0
  }
}

// Reads a legal deal with no spare spaces, without branching on its cards. Anything else is left to
// the plain version, which can say what's wrong.
//
// Stray bytes and doubled cards need no test of their own. There's room for only 52 cards, and
// either fault leaves fewer than 52 bits set, which Deal.of refuses.
fn parse_tidy_deal(text: [u8]) -> Deal? {
  if text.size != tidy_size or text[1] != ':' { return none }
  first = try seat_of(text[0])

  // Entry i ends up as the sum of all that comes before the end of holding i.
  var sums = [u64(0); tidy_size], sum: u64 = 0
  for at in 2..tidy_size {
    sums[sum >> separators_shift] = sum
    sum += byte_weights[text[at]]
  }

  if sum >> separators_shift != 15 { return none }
  sums[15] = sum

  var hands: Hands = [[0; 4]; 4], before: u32 = 0
  for at in 0..16 {
    if u8.wrap(sums[at] >> spaces_shift) != at / 4 { return none }
    hands[at % 4][Int(first.turned(at / 4))] = try Holding.of(u32.wrap(sums[at]) - before)
    before = u32.wrap(sums[at])
  }

  some(Deal.of(hands)) catch _ { none }
}

fn seat_of(letter: u8) -> Seat? {
  Seat.all.first_where(seat => seat.letter == letter.upper_ascii())
}

fn plain_parse_deal(text: [u8]) -> Deal {
  ([letter], some(rest)) = text.trim().cut(':') else fail BadNotation.no_first_seat
  first = seat_of(letter) else fail BadNotation.no_first_seat
  written = rest.words().list()
  if written.size != 4 { fail BadNotation.wrong_hand_count(written.size) }

  var hands: Hands = [[0; 4]; 4]
  for turns, hand in written {
    seat = first.turned(turns)
    holdings = hand.split('.').list()
    if holdings.size != 4 { fail BadNotation.not_four_suits(seat) }
    for suit in Suit.all {
      hands[Int(suit)][Int(seat)] = parse_holding(holdings[Int(suit)], seat, suit)
    }
  }

  Deal.of(hands)
}

fn parse_holding(letters: [u8], seat: Seat, suit: Suit) -> Holding {
  var holding: Holding = 0
  for letter in letters {
    rank =
      rank_letters.bytes.find(letter.upper_ascii()) else fail BadNotation.not_a_rank(seat, letter)
    bit = u32(1) << (2 * rank)
    if (holding & bit) != 0 { fail Misdeal.dealt_twice(Card { suit, rank }) }
    holding |= bit
  }

  holding
}
