// Ties a deal's text to its hands as bits, and those to the packed layout.
part of notation

spec fn is_holding(letters: [u8]) -> Bool {
  mentions(letters, 13) == 0 and every rank in 0..13 { mentions(letters, rank) <= 1 }
}

spec fn is_hand(hand: [u8]) -> Bool {
  hand.parts('.').size == 4 and every suit in 0..4 { is_holding(hand.parts('.')[suit]) }
}

spec fn writes(letters: [u8], holding: Holding) -> Bool {
  opaque

  mentions(letters, 13) == 0
    and holding.count_ones() == letters.size
    and every rank in 0..13 { mentions(letters, rank) == copies(holding, rank) }
}

spec fn writes_hand(hand: [u8], hands: Hands, seat: Int) -> Bool {
  require 0 <= seat < 4

  hand.parts('.').size == 4
    and every suit in 0..4 { writes(hand.parts('.')[suit], hands[suit][seat]) }
}

spec fn spells_hands(written: [[u8]], first: Int, layout: Layout) -> Bool {
  written.size == 4
    and every turns in 0..4 { spells_hand(written[turns], layout, (first + turns) % 4) }
}

spec fn is_owned(holding: Holding, owners: u32, seat: Int) -> Bool {
  opaque

  every rank in 0..13 { copies(holding, rank) == Int(owner_at(owners, rank) == seat) }
}

spec fn is_dealt_to(hands: Hands, layout: Layout, seat: Int) -> Bool {
  require 0 <= seat < 4

  hands[0][seat].count_ones()
        + hands[1][seat].count_ones()
        + hands[2][seat].count_ones()
        + hands[3][seat].count_ones()
      == 13
    and every suit in 0..4 { is_owned(hands[suit][seat], layout.suits[suit], seat) }
}

spec fn is_dealt(hands: Hands, layout: Layout) -> Bool {
  opaque

  every seat in 0..4 { is_dealt_to(hands, layout, seat) }
}

spec fn is_recorded(hands: Hands, layout: Layout) -> Bool {
  every at, suit in hands {
    records(layout.suits[at], suit[0], suit[1], suit[2], suit[3])
  }
}

pub proof fn adding_a_card(holding: Holding, rank: Rank) {
  spec more = holding | (u32(1) << (2 * rank))
  claim ((holding & (u32(1) << (2 * rank))) != 0) == (copies(holding, rank) == 1)
  claim copies(holding, rank) == 1 or more.count_ones() == holding.count_ones() + 1
  claim every other in 0..13 {
    ((more >> (2 * other)) & 1) == if other == rank { 1 } else { copies(holding, other) }
  }
}

proof fn text_matches_hand(hand: [u8], hands: Hands, layout: Layout, seat: Int) {
  require 0 <= seat < 4, writes_hand(hand, hands, seat)
  claim spells_hand(hand, layout, seat) == is_dealt_to(hands, layout, seat)
}

proof fn text_matches_hands(written: [[u8]], first: Int, hands: Hands, layout: Layout) {
  require written.size == 4, 0 <= first < 4
  require every turns in 0..4 { writes_hand(written[turns], hands, (first + turns) % 4) }
  claim spells_hands(written, first, layout) == is_dealt(hands, layout)

  prove every turns in 0..4 {
    spells_hand(written[turns], layout, (first + turns) % 4)
      == is_dealt_to(hands, layout, (first + turns) % 4)
  } by {
    text_matches_hand(written[turns], hands, layout, (first + turns) % 4)
  }

  prove every seat in 0..4 {
    spells_hand(written[(seat + 4 - first) % 4], layout, seat) == is_dealt_to(hands, layout, seat)
  }
}

proof fn owned_means_recorded(suit: [Holding; 4], owners: u32) {
  claim (is_owned(suit[0], owners, 0)
      and is_owned(suit[1], owners, 1)
      and is_owned(suit[2], owners, 2)
      and is_owned(suit[3], owners, 3))
    == (has_each_rank_once(suit[0], suit[1], suit[2], suit[3])
      and records(owners, suit[0], suit[1], suit[2], suit[3]))
}

proof fn dealt_means_legal(hands: Hands, layout: Layout) {
  claim is_dealt(hands, layout)
    == (has_every_card_once(hands) and has_thirteen_each(hands) and is_recorded(hands, layout))

  owned_means_recorded(hands[0], layout.suits[0])
  owned_means_recorded(hands[1], layout.suits[1])
  owned_means_recorded(hands[2], layout.suits[2])
  owned_means_recorded(hands[3], layout.suits[3])
}

proof fn one_suit_is_dealt(suit: [Holding; 4], a: cards.SuitOwners, b: cards.SuitOwners) {
  require every seat in 0..4 {
    is_owned(suit[seat], a, seat) and is_owned(suit[seat], b, seat)
  }

  claim a == b
}

proof fn one_layout_is_dealt(hands: Hands, a: Layout, b: Layout) {
  claim if is_dealt(hands, a) and is_dealt(hands, b) { a == b }

  if is_dealt(hands, a) and is_dealt(hands, b) {
    prove every suit in 0..4 { a.suits[suit] == b.suits[suit] } by {
      one_suit_is_dealt(hands[suit], a.suits[suit], b.suits[suit])
    }
  }
}

spec fn has_card(text: [u8], seat: Int, suit: Int, rank: Int) -> Bool {
  opaque

  ([letter], some(rest)) = text.trim().cut(':') else return false
  hand = rest.word_list().get((seat + 4 - seat_named(letter)) % 4) else return false
  mentions(hand.parts('.').get(suit) else [], rank) > 0
}

// The owners of a suit's lowest `ranks` cards, as a text has them.
spec fn owners_in(text: [u8], suit: Int, ranks: Int) -> cards.SuitOwners {
  require 0 <= ranks <= 13
  decreases ranks

  if ranks == 0 { return 0 }
  rank = ranks - 1
  seat: u32 = if has_card(text, 1, suit, rank) {
    1
  } else if has_card(text, 2, suit, rank) {
    2
  } else if has_card(text, 3, suit, rank) {
    3
  } else {
    0
  }

  (owners_in(text, suit, rank) | (seat <<% (2 * rank))) & 0x3ff_ffff
}

proof fn owner_has_card(text: [u8], layout: Layout, seat: Int, suit: Int, rank: Int) {
  require spells(text, layout), 0 <= seat < 4, 0 <= suit < 4, 0 <= rank < 13
  claim has_card(text, seat, suit, rank) == (owner_at(layout.suits[suit], rank) == seat)
}

proof fn owners_are_found(text: [u8], layout: Layout, suit: Int, ranks: Int) {
  require spells(text, layout), 0 <= suit < 4, 0 <= ranks <= 13
  decreases ranks
  claim owners_in(text, suit, ranks) == (layout.suits[suit] & ~(u32.max_value() <<% (2 * ranks)))

  if ranks > 0 {
    owners_are_found(text, layout, suit, ranks - 1)
    prove every seat in 0..4 {
      has_card(text, seat, suit, ranks - 1) == (owner_at(layout.suits[suit], ranks - 1) == seat)
    } by {
      owner_has_card(text, layout, seat, suit, ranks - 1)
    }
  }
}
