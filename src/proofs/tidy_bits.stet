// Says which bits the vector code sets for a hand, one byte after another.
part of tidy_deals

spec fn has_outline(text: [u8]) -> Bool {
  text.size == tidy_size
    and seat_named(text[0]) < 4
    and text[1] == ':'
    and text[18] == ' '
    and text[35] == ' '
    and text[52] == ' '
}

spec fn hand_start(first: Int, seat: Int) -> Int { 2 + 17 * ((seat + 4 - first) % 4) }

spec fn hand_of(text: [u8], first: Int, seat: Int) -> [u8] {
  require text.size == tidy_size, 0 <= first < 4, 0 <= seat < 4

  text[hand_start(first, seat)..hand_start(first, seat) + 16]
}

spec fn seat_bits(text: [u8], seat: Int) -> u64 {
  opaque

  require 0 <= seat < 4

  if has_outline(text) { bits_of(hand_of(text, seat_named(text[0]), seat)) } else { 0 }
}

spec fn dots_in(hand: [u8]) -> Int { hand.count(byte => byte == '.') }

spec fn bit_named(byte: u8) -> Int {
  opaque

  claim 0 <= result < 16

  if byte == '.' { dot_bit } else if rank_named(byte) < 13 { rank_named(byte) } else { stray_bit }
}

spec fn single(place: Int) -> u64 {
  opaque

  if 0 <= place < 64 { u64(1) <<% place } else { 0 }
}

spec fn bits_of(hand: [u8]) -> u64 {
  last = hand.last() else return 0
  bits_of(hand[..hand.size - 1]) | single(16 * (dots_in(hand) % 4) + bit_named(last))
}

spec fn whole_hand(halves: [u64; 8], seat: Int) -> u64 {
  require 0 <= seat < 4

  halves[2 * seat] | halves[2 * seat + 1]
}

spec fn set_by(places: [u8; 64], start: Int, count: Int) -> u64 {
  require 0 <= start, 0 <= count, start + count <= 64
  decreases count

  if count == 0 {
    0
  } else {
    set_by(places, start, count - 1) | single(places[start + count - 1] % 64)
  }
}

// A place's low half comes from its byte, and its high half counts the hand's dots so far.
spec fn are_places_of(places: [u8; 64], letters: [u8; 64]) -> Bool {
  every k in 0..64 {
    places[k] % 16 == bit_named(letters[k])
      and places[k] / 16
        == (Int(letters[k] == '.') + if k % 16 == 0 { 0 } else { places[k - 1] / 16 }) % 16
  }
}

proof fn halves_join(places: [u8; 64], start: Int, count: Int) {
  require 0 <= start <= 48, 0 <= count <= 8
  decreases count
  claim (set_by(places, start, 8) | set_by(places, start + 8, count))
    == set_by(places, start, 8 + count)

  if count > 0 { halves_join(places, start, count - 1) }
}

proof fn places_make_bits(letters: [u8; 64], places: [u8; 64], seat: Int, hand: [u8], count: Int) {
  require are_places_of(places, letters), 0 <= seat < 4, hand.size == 16, 0 <= count <= 16
  require every at in 0..16 { hand[at] == letters[16 * seat + at] }
  decreases count
  claim set_by(places, 16 * seat, count) == bits_of(hand[..count])
  claim count == 0 or places[16 * seat + count - 1] / 16 == dots_in(hand[..count]) % 16

  if count > 0 {
    places_make_bits(letters, places, seat, hand, count - 1)
    prove places[16 * seat + count - 1] / 16 == dots_in(hand[..count]) % 16
  }
}
