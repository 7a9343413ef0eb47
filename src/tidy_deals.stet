// Reads tidy deals eight at a time, with no branch on their cards. A tidy deal is a legal one with
// no spare spaces, so each hand is 16 bytes, and the four fill a vector. Anything else is left to
// notation.stet, which can say what's wrong.
import ./cards { Seat, rank_letters }
import ./deal { EightDeals, EightHands }
import ./notation

// A seat and a colon, 52 cards, 12 dots and 3 spaces.
pub const tidy_size = 69

// A card sets bit 16s + r, where s is the number of dots before it in its hand. Dots and stray
// bytes set the spare bits above the ranks.
const dot_bit = 15
const stray_bit = 14
const three_dots: u64 = 0x8000_8000_8000_0000

// Each rank's letter, and the dot, has its own slot in these.
const slot_letters: [u8; 16] = slot_table((letter, _) => letter)
const slot_bits: [u8; 16] = slot_table((_, bit) => bit)

inline fn slot_of(letter: u8) -> u8 {
  (if letter > 'P' { letter - 4 } else { letter }) & 15
}

fn slot_table(entry: fn(u8, u8) -> u8) -> [u8; 16] {
  var entries = [entry('.', dot_bit); 16]
  for rank, letter in rank_letters.bytes { entries[slot_of(letter)] = entry(letter, u8(rank)) }
  entries
}

// The seat that each byte names, or 4 if it names none.
const seat_numbers: [u8; 256] = seat_table()

fn seat_table() -> [u8; 256] {
  var numbers = [u8(4); 256]
  for byte in 0..256 {
    if notation.seat_of(u8(byte)) is some(seat) { numbers[byte] = u8(Int(seat)) }
  }

  numbers
}

pub simd fn parse_eight(values: [[u8]]) -> EightDeals {
  require values.size <= 8
  tested claim every k, value in values {
    result.get(k) is none or result.get(k) == plain_deal(value)
  }

  var halves = [[u64(0); 8]; 8]
  for k in 0..8 {
    if k < values.size { halves[k] = half_hands(values[k]) }
  }

  var pairs = [[u64(0); 8]; 4], hands: EightHands = [[0; 8]; 4]
  for pair in 0..4 {
    var first = [u64(0); 8], second = [u64(0); 8]
    for k in 0..8 { first[k] = halves[2 * pair + k % 2][k & 6] }
    for k in 0..8 { second[k] = halves[2 * pair + k % 2][k | 1] }
    for k in 0..8 { pairs[pair][k] = first[k] | second[k] }
  }

  for seat in 0..4 {
    for k in 0..8 { hands[seat][k] = pairs[k / 2][2 * seat + k % 2] }
  }

  // Stray bytes and doubled cards need no test of their own. Beside three dots there's room for
  // only thirteen cards, so either fault leaves a hand short, and so does emptying North's here.
  for k in 0..8 {
    dots = hands[0][k] & hands[1][k] & hands[2][k] & hands[3][k] & three_dots
    hands[0][k] = if dots == three_dots { hands[0][k] } else { 0 }
  }

  EightDeals.of(hands)
}

fn plain_deal(value: [u8]) -> deal.Deal? {
  some(notation.parse_deal(value)) catch _ { none }
}

// Lane 2s + h has the bits for half h of seat s's sixteen bytes. They're all 0 if the text doesn't
// have a tidy deal's outline.
inline fn half_hands(text: [u8]) -> [u64; 8] {
  var halves = [u64(0); 8]
  if text.size != tidy_size { return halves }
  first = Int(seat_numbers[text[0]])
  if first == 4 or text[1] != ':' or text[18] != ' ' or text[35] != ' ' or text[52] != ' ' {
    return halves
  }

  var letters = [u8(0); 64], bits = [u8(0); 64], suits = [u8(0); 64], words = [u64(0); 8]
  north = 2 + 17 * ((4 - first) & 3)
  east = 2 + 17 * ((5 - first) & 3)
  south = 2 + 17 * ((6 - first) & 3)
  west = 2 + 17 * ((7 - first) & 3)
  for k in 0..64 {
    letters[k] = if k < 16 {
      text[north + k % 16]
    } else if k < 32 {
      text[east + k % 16]
    } else if k < 48 {
      text[south + k % 16]
    } else {
      text[west + k % 16]
    }
  }

  for k in 0..64 {
    letter = if letters[k] >= 'a' { letters[k] - 32 } else { letters[k] }
    slot = slot_of(letter)
    bits[k] = if slot_letters[slot] == letter { slot_bits[slot] } else { stray_bit }
    suits[k] = if letters[k] == '.' { 16 } else { 0 }
  }

  add_earlier(edit suits, 1)
  add_earlier(edit suits, 2)
  add_earlier(edit suits, 4)
  add_earlier(edit suits, 8)
  for k in 0..64 { bits[k] |= suits[k] }
  for k in 0..8 { words[k] = bits.load_le64(8 * k) }
  for byte in 0..8 {
    for k in 0..8 {
      halves[k] |= u64(1).rotate_left(Int((words[k] >> (8 * byte)) & 63))
    }
  }

  halves
}

// One step of a running sum within each hand. It can only wrap in a hand with too many dots.
inline fn add_earlier(edit sums: [u8; 64], distance: Int) {
  require 0 <= distance < 16

  var earlier = [u8(0); 64]
  for k in 0..64 {
    earlier[k] = if k % 16 >= distance { sums[k - distance] } else { 0 }
  }

  for k in 0..64 { sums[k] +%= earlier[k] }
}
