// Shows that bits which pass for a legal deal can only have come from a text that spells it. Each
// of a hand's sixteen bytes sets one bit, so if thirteen cards and three dots are set, then no byte
// was a stray or a double.
part of tidy_deals

const useful: u64 = whole_pack | three_dots

spec fn useful_count(bits: u64) -> Int {
  opaque

  (bits & useful).count_ones()
}

spec fn is_set(bits: u64, place: Int) -> Bool {
  opaque

  0 <= place < 64 and ((bits >> place) & 1) == 1
}

spec fn suit_of(hand: [u8], suit: Int) -> [u8] { hand.parts('.').get(suit) else [] }

// The hand has only ranks and up to three dots, and its bits count the mentions of each card.
spec fn is_tidy(hand: [u8]) -> Bool {
  opaque

  dots_in(hand) <= 3
    and (dots_in(hand) == 3 or not is_set(bits_of(hand), 63))
    and (every byte in hand { not byte.is_space() })
    and suit_of(hand, 0).size
        + suit_of(hand, 1).size
        + suit_of(hand, 2).size
        + suit_of(hand, 3).size
        + dots_in(hand)
      == hand.size
    and every suit in 0..4 {
      mentions(suit_of(hand, suit), 13) == 0 and every rank in 0..13 {
        mentions(suit_of(hand, suit), rank) == Int(is_set(bits_of(hand), 16 * suit + rank))
      }
    }
}

proof fn setting_a_bit(bits: u64, place: Int) {
  require 0 <= place < 64
  claim useful_count(bits | single(place))
    == useful_count(bits) + Int(is_set(useful, place) and not is_set(bits, place))
  claim every other in 0..64 {
    is_set(bits | single(place), other) == (is_set(bits, other) or other == place)
  }

  claim is_set(useful, place) == (place % 16 < 13 or place % 16 == 15 and place > 15)
}

proof fn dots_divide(hand: [u8]) {
  decreases hand.size
  claim hand.parts('.').size == dots_in(hand) + 1

  end = hand.find_or_end('.')
  if end < hand.size { dots_divide(hand[end + 1..]) }
}

proof fn a_letter_joins_the_last_suit(hand: [u8], byte: u8) {
  require byte != '.'
  decreases hand.size

  spec suits = hand.parts('.')
  claim (hand + [byte]).parts('.') == suits[..suits.size - 1] + [suits[suits.size - 1] + [byte]]

  end = hand.find_or_end('.')
  if end < hand.size { a_letter_joins_the_last_suit(hand[end + 1..], byte) }
}

proof fn one_more_byte(hand: [u8], byte: u8) {
  claim every suit in 0..4 {
    suit_of(hand + [byte], suit)
      == suit_of(hand, suit) + if byte != '.' and suit == dots_in(hand) { [byte] } else { [] }
  }

  if byte == '.' { parts_join(hand, '.', []) } else { a_letter_joins_the_last_suit(hand, byte) }
}

proof fn stays_tidy(hand: [u8], byte: u8) {
  spec place = 16 * (dots_in(hand + [byte]) % 4) + bit_named(byte)

  require is_tidy(hand), is_set(useful, place), not is_set(bits_of(hand), place)

  claim is_tidy(hand + [byte])

  setting_a_bit(bits_of(hand), place)
  one_more_byte(hand, byte)
  prove dots_in(hand + [byte]) == dots_in(hand) + Int(byte == '.')
  prove bits_of(hand + [byte]) == bits_of(hand) | single(place)
  prove byte == '.' and bit_named(byte) == 15
    or byte != '.' and bit_named(byte) == rank_named(byte) and rank_named(byte) < 13
  prove not byte.is_space()
  prove dots_in(hand + [byte]) <= 3
  prove every suit in 0..4 {
    every rank in 0..14 {
      mentions(suit_of(hand + [byte], suit), rank)
        == mentions(suit_of(hand, suit), rank)
          + Int(byte != '.' and suit == dots_in(hand) and rank == rank_named(byte))
    }
  }
}

proof fn a_full_hand_is_tidy(hand: [u8]) {
  decreases hand.size
  claim useful_count(bits_of(hand)) <= hand.size
  claim if useful_count(bits_of(hand)) == hand.size { is_tidy(hand) }

  if hand.last() is some(last) {
    before = hand[..hand.size - 1]
    a_full_hand_is_tidy(before)
    setting_a_bit(bits_of(before), 16 * (dots_in(hand) % 4) + bit_named(last))
    if useful_count(bits_of(hand)) == hand.size { stays_tidy(before, last) }
  }
}

proof fn sixteen_are_useful(bits: u64) {
  require (bits & whole_pack).count_ones() == 13, (bits & three_dots) == three_dots
  claim useful_count(bits) == 16 and is_set(bits, 63)
}

spec fn has_own_cards(bits: u64, layout: Layout, seat: Int) -> Bool {
  every suit in 0..4 {
    every rank in 0..13 {
      is_set(bits, 16 * suit + rank) == (owner_at(layout.suits[suit], rank) == seat)
    }
  }
}

proof fn full_bits_spell(hand: [u8], layout: Layout, seat: Int) {
  spec bits = bits_of(hand)

  require hand.size == 16, (bits & whole_pack).count_ones() == 13, (bits & three_dots) == three_dots
  require has_own_cards(bits, layout, seat)

  claim spells_hand(hand, layout, seat) and every byte in hand { not byte.is_space() }

  sixteen_are_useful(bits)
  a_full_hand_is_tidy(hand)
  dots_divide(hand)
  prove every suit in 0..4 { suit_of(hand, suit) == hand.parts('.')[suit] }
}

proof fn owners_have_their_cards(hands: [u64; 4], layout: Layout) {
  require is_legal(hands[0], hands[1], hands[2], hands[3])
  require every suit in 0..4 {
    names_owners(layout.suits[suit], suit, hands[1], hands[2], hands[3])
  }

  claim every seat in 0..4 { has_own_cards(hands[seat], layout, seat) }

  prove every suit in 0..4 {
    every rank in 0..13 {
      every seat in 0..4 {
        is_set(hands[seat], 16 * suit + rank) == (owner_at(layout.suits[suit], rank) == seat)
      }
    }
  } by {
    owner_has_the_card(hands[0], hands[1], hands[2], hands[3], suit, rank)
  }
}

proof fn owner_has_the_card(north: u64, east: u64, south: u64, west: u64, suit: Int, rank: Int) {
  require 0 <= suit < 4, 0 <= rank < 13
  require holds(north, suit, rank)
      + holds(east, suit, rank)
      + holds(south, suit, rank)
      + holds(west, suit, rank)
    == 1

  spec owner = holds(east | west, suit, rank) + 2 * holds(south | west, suit, rank)
  spec place = 16 * suit + rank
  claim is_set(north, place) == (owner == 0) and is_set(east, place) == (owner == 1)
  claim is_set(south, place) == (owner == 2) and is_set(west, place) == (owner == 3)
}

proof fn first_word(text: [u8], start: Int) {
  require 0 <= start <= 1, start + 16 <= text.size, start == 0 or text[0] == ' '
  require every at in start..start + 16 { not text[at].is_space() }
  require text.size == start + 16 or text[start + 16] == ' '
  claim text.word_list() == [text[start..start + 16]] + text[start + 16..].word_list()
}

proof fn outline_has_four_hands(text: [u8]) {
  require has_outline(text)
  require every turns in 0..4 {
    every byte in text[2 + 17 * turns..18 + 17 * turns] { not byte.is_space() }
  }

  claim text.trim().cut(':').0 == text[..1] and text.trim().cut(':').1 == text[2..]
  claim text[2..].word_list() == [text[2..18], text[19..35], text[36..52], text[53..69]]

  prove every byte in text[19..35] { not byte.is_space() }
  prove every byte in text[36..52] { not byte.is_space() }
  prove every byte in text[53..69] { not byte.is_space() }
  prove text.trim() == text

  first_word(text[2..], 0)
  first_word(text[18..], 1)
  first_word(text[35..], 1)
  first_word(text[52..], 1)
}

proof fn legal_bits_spell(text: [u8], hands: [u64; 4], layout: Layout) {
  require every seat in 0..4 {
    hands[seat] == seat_bits(text, seat) and (hands[seat] & three_dots) == three_dots
  }

  require is_legal(hands[0], hands[1], hands[2], hands[3])
  require every suit in 0..4 {
    names_owners(layout.suits[suit], suit, hands[1], hands[2], hands[3])
  }

  claim spells(text, layout)

  prove hands[0] != 0 and has_outline(text)

  first = seat_named(text[0])
  owners_have_their_cards(hands, layout)
  prove every turns in 0..4 {
    spells_hand(text[2 + 17 * turns..18 + 17 * turns], layout, (first + turns) % 4)
      and every byte in text[2 + 17 * turns..18 + 17 * turns] { not byte.is_space() }
  } by {
    prove hand_start(first, (first + turns) % 4) == 2 + 17 * turns
    prove hands[(first + turns) % 4] == bits_of(text[2 + 17 * turns..18 + 17 * turns])
    full_bits_spell(text[2 + 17 * turns..18 + 17 * turns], layout, (first + turns) % 4)
  }

  outline_has_four_hands(text)
}
