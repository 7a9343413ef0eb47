// Reads tidy deals eight at a time, with no branch on their cards. A tidy deal is a legal one with
// no spare spaces, so each hand is 16 bytes, and the four fill a vector. Anything else is left to
// notation.stet, which can say what's wrong.
import ./changes { owner_at }
import ./cards { Layout, Seat, rank_letters }
import ./deal { EightDeals, EightHands, holds, is_legal, names_owners, whole_pack }
import ./notation { mentions, rank_named, seat_named, spells, spells_hand }

part proofs/tidy_bits, proofs/tidy_text

// A seat and a colon, 52 cards, 12 dots and 3 spaces.
pub const tidy_size = 69

// A card sets bit 16s + r, where s is the number of dots before it in its hand. Dots and stray
// bytes set the spare bits above the ranks.
const dot_bit = 15
const stray_bit = 14
const three_dots: u64 = 0x8000_8000_8000_0000

// Each rank's letter, and the dot, has its own slot in these.
const slot_letters: [u8; 16] = slot_table((letter, _) => letter)
const slot_bits: [u8; 16] = slot_table((_, bit) => bit)

inline fn slot_of(letter: u8) -> u8 {
  (if letter > 'P' { letter - 4 } else { letter }) & 15
}

fn slot_table(entry: fn(u8, u8) -> u8) -> [u8; 16] {
  var entries = [entry('.', dot_bit); 16]
  for rank, letter in rank_letters.bytes { entries[slot_of(letter)] = entry(letter, u8(rank)) }
  entries
}

// The seat that each byte names, or 4 if it names none.
const seat_numbers: [u8; 256] = seat_table()

fn seat_table() -> [u8; 256] {
  var numbers = [u8(4); 256]
  for byte in 0..256 {
    if notation.seat_of(u8(byte)) is some(seat) { numbers[byte] = u8(Int(seat)) }
  }

  numbers
}

pub simd fn parse_eight(values: [[u8]]) -> EightDeals {
  require values.size <= 8
  claim every k in 0..8 {
    if result.get(k) is some(deal) { k < values.size and spells(values[k], deal.layout) }
  }

  claim every k, value in values {
    result.get(k) is none or result.get(k) == notation.legal_deal(value)
  }

  hands = hands_of(values)
  deals = EightDeals.of(hands)
  prove every k in 0..8 {
    if deals.get(k) is some(deal) { k < values.size and spells(values[k], deal.layout) }
  } by {
    if deals.get(k) is some(deal) {
      prove hands[0][k] != 0
      legal_bits_spell(values[k], [hands[0][k], hands[1][k], hands[2][k], hands[3][k]], deal.layout)
    }
  }

  deals
}

// North's hand is left empty in a deal that's short of dots.
inline fn hands_of(values: [[u8]]) -> EightHands {
  require values.size <= 8
  claim every k in 0..8 {
    result[0][k] == 0
      or k < values.size and every seat in 0..4 {
        result[seat][k] == seat_bits(values[k], seat)
          and (result[seat][k] & three_dots) == three_dots
      }
  }

  var halves = [[u64(0); 8]; 8]
  for k in 0..8 {
    if k < values.size { halves[k] = half_hands(values[k]) }
  }

  prove every k in 0..8 {
    every seat in 0..4 {
      whole_hand(halves[k], seat) == if k < values.size { seat_bits(values[k], seat) } else { 0 }
    }
  }

  var hands = by_seat(halves)
  empty_if_short_of_dots(edit hands)
  hands
}

inline fn by_seat(halves: [[u64; 8]; 8]) -> EightHands {
  claim every k in 0..8 {
    every seat in 0..4 { result[seat][k] == whole_hand(halves[k], seat) }
  }

  var pairs = [[u64(0); 8]; 4], hands: EightHands = [[0; 8]; 4]
  for pair in 0..4 {
    var first = [u64(0); 8], second = [u64(0); 8]
    for k in 0..8 { first[k] = halves[2 * pair + k % 2][k & 6] }
    for k in 0..8 { second[k] = halves[2 * pair + k % 2][k | 1] }
    for k in 0..8 { pairs[pair][k] = first[k] | second[k] }
  }

  for seat in 0..4 {
    for k in 0..8 { hands[seat][k] = pairs[k / 2][2 * seat + k % 2] }
  }

  hands
}

// Stray bytes and doubled cards need no test of their own. Beside three dots there's room for only
// thirteen cards, so either fault leaves a hand short, and so does emptying North's here.
inline fn empty_if_short_of_dots(edit hands: EightHands) {
  claim every k in 0..8 {
    hands[0][k] == 0 or every seat in 0..4 {
      hands[seat][k] == (old hands)[seat][k] and (hands[seat][k] & three_dots) == three_dots
    }
  }

  for k in 0..8 {
    dots = hands[0][k] & hands[1][k] & hands[2][k] & hands[3][k] & three_dots
    hands[0][k] = if dots == three_dots { hands[0][k] } else { 0 }
  }
}

// Lane 2s + h has the bits for half h of seat s's sixteen bytes. They're all 0 if the text doesn't
// have a tidy deal's outline.
inline fn half_hands(text: [u8]) -> [u64; 8] {
  claim every seat in 0..4 { whole_hand(result, seat) == seat_bits(text, seat) }

  if text.size != tidy_size { return [0; 8] }
  first = Int(seat_numbers[text[0]])
  if first == 4 or text[1] != ':' or text[18] != ' ' or text[35] != ' ' or text[52] != ' ' {
    return [0; 8]
  }

  prove first == seat_named(text[0])
  letters = letters_of(text, first)
  places = places_of(letters)
  prove every seat in 0..4 {
    set_by(places, 16 * seat, 16) == bits_of(hand_of(text, first, seat))
  } by {
    places_make_bits(letters, places, seat, hand_of(text, first, seat), 16)
  }

  halves_of(places)
}

// The four hands' bytes, from North's on.
inline fn letters_of(text: [u8], first: Int) -> [u8; 64] {
  require text.size == tidy_size, 0 <= first < 4
  claim every seat in 0..4 {
    every at in 0..16 { result[16 * seat + at] == text[hand_start(first, seat) + at] }
  }

  var letters = [u8(0); 64]
  north = 2 + 17 * ((4 - first) & 3)
  east = 2 + 17 * ((5 - first) & 3)
  south = 2 + 17 * ((6 - first) & 3)
  west = 2 + 17 * ((7 - first) & 3)
  for k in 0..64 {
    letters[k] = if k < 16 {
      text[north + k % 16]
    } else if k < 32 {
      text[east + k % 16]
    } else if k < 48 {
      text[south + k % 16]
    } else {
      text[west + k % 16]
    }
  }

  letters
}

// The bit that each byte sets in its hand.
inline fn places_of(letters: [u8; 64]) -> [u8; 64] {
  claim are_places_of(result, letters)

  var bits = [u8(0); 64], suits = [u8(0); 64]
  for k in 0..64 {
    bits[k] = bit_of(letters[k])
    suits[k] = if letters[k] == '.' { 16 } else { 0 }
  }

  add_up(edit suits)
  for k in 0..64 { bits[k] |= suits[k] }
  bits
}

inline fn bit_of(byte: u8) -> u8 {
  claim result == bit_named(byte)

  letter = if byte >= 'a' { byte - 32 } else { byte }
  slot = slot_of(letter)
  if slot_letters[slot] == letter { slot_bits[slot] } else { stray_bit }
}

// A running sum within each hand.
inline fn add_up(edit sums: [u8; 64]) {
  claim every k in 0..64 {
    sums[k] == (old sums)[k] +% if k % 16 == 0 { 0 } else { sums[k - 1] }
  }

  add_earlier(edit sums, 1)
  add_earlier(edit sums, 2)
  add_earlier(edit sums, 4)
  add_earlier(edit sums, 8)
}

inline fn halves_of(places: [u8; 64]) -> [u64; 8] {
  claim every seat in 0..4 { whole_hand(result, seat) == set_by(places, 16 * seat, 16) }

  var words = [u64(0); 8], halves = [u64(0); 8]
  for k in 0..8 { words[k] = places.load_le64(8 * k) }
  prove every k in 0..8 {
    every byte in 0..8 { ((words[k] >> (8 * byte)) & 63) == places[8 * k + byte] % 64 }
  }

  for byte in 0..8 {
    invariant every k in 0..8 { halves[k] == set_by(places, 8 * k, byte) }

    for k in 0..8 {
      halves[k] |= u64(1).rotate_left(Int((words[k] >> (8 * byte)) & 63))
    }
  }

  prove every seat in 0..4 { whole_hand(halves, seat) == set_by(places, 16 * seat, 16) } by {
    halves_join(places, 16 * seat, 8)
  }

  halves
}

// One step of a running sum within each hand. It can only wrap in a hand with too many dots.
inline fn add_earlier(edit sums: [u8; 64], distance: Int) {
  require 0 <= distance < 16
  claim every k in 0..64 {
    sums[k] == (old sums)[k] +% if k % 16 >= distance { (old sums)[k - distance] } else { 0 }
  }

  var earlier = [u8(0); 64]
  for k in 0..64 {
    earlier[k] = if k % 16 >= distance { sums[k - distance] } else { 0 }
  }

  for k in 0..64 { sums[k] +%= earlier[k] }
}
