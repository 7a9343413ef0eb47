// Ties a list of cards to the hands as bits, and those to the packed layout.
part of dealing

spec fn size_of(hands: Hands, seat: Int) -> Int {
  require 0 <= seat < 4

  hands[0][seat].count_ones()
    + hands[1][seat].count_ones()
    + hands[2][seat].count_ones()
    + hands[3][seat].count_ones()
}

spec fn has(holding: Holding, rank: Int) -> Bool {
  opaque

  copies(holding, rank) == 1
}

spec fn is_hand_listed(hands: Hands, listed: [Held], seat: Int) -> Bool {
  require 0 <= seat < 4

  size_of(hands, seat) == hand_size(listed, seat) and every suit in 0..4 {
    every rank in 0..13 {
      has(hands[suit][seat], rank) == is_listed(listed, seat, suit, rank)
    }
  }
}

// Nobody had the card before, and it's all that has been added.
spec fn is_given(before: Hands, after: Hands, held: Held) -> Bool {
  every seat in 0..4 {
    not has(before[Int(held.card.suit)][seat], held.card.rank)
      and size_of(after, seat) == size_of(before, seat) + Int(seat == Int(held.seat))
      and every suit in 0..4 {
        every rank in 0..13 {
          has(after[suit][seat], rank)
            == (has(before[suit][seat], rank) or is_listed([held], seat, suit, rank))
        }
      }
  }
}

proof fn one_more_is_listed(before: Hands, after: Hands, listed: [Held], held: Held) {
  require is_given(before, after, held), has_no_card_twice(listed)
  require every seat in 0..4 { is_hand_listed(before, listed, seat) }
  claim has_no_card_twice(listed + [held])
  claim every seat in 0..4 { is_hand_listed(after, listed + [held], seat) }

  spec (suit, rank) = (Int(held.card.suit), held.card.rank)
  prove every seat in 0..4 { not is_listed(listed, seat, suit, rank) }
  prove every seat in 0..4 { is_hand_listed(after, listed + [held], seat) } by {
    hand_has_one_more(before, after, listed, held, seat)
  }
}

proof fn hand_has_one_more(before: Hands, after: Hands, listed: [Held], held: Held, seat: Int) {
  require 0 <= seat < 4, is_given(before, after, held), is_hand_listed(before, listed, seat)
  claim is_hand_listed(after, listed + [held], seat)

  prove every suit in 0..4 {
    every rank in 0..13 {
      is_listed(listed + [held], seat, suit, rank)
        == (is_listed(listed, seat, suit, rank) or is_listed([held], seat, suit, rank))
    }
  }
}

proof fn held_means_owned(suit: [Holding; 4], owners: u32, seat: Int) {
  require 0 <= seat < 4, has_each_rank_once(suit[0], suit[1], suit[2], suit[3])
  require records(owners, suit[0], suit[1], suit[2], suit[3])
  claim every rank in 0..13 { has(suit[seat], rank) == (owner_at(owners, rank) == seat) }
}

proof fn listed_hand_is_owned(hands: Hands, listed: [Held], layout: Layout, seat: Int) {
  require 0 <= seat < 4, deal.has_every_card_once(hands), deal.has_thirteen_each(hands)
  require every at, suit in hands {
    records(layout.suits[at], suit[0], suit[1], suit[2], suit[3])
  }

  claim if is_hand_listed(hands, listed, seat) { lists_hand(listed, layout, seat) }

  held_means_owned(hands[0], layout.suits[0], seat)
  held_means_owned(hands[1], layout.suits[1], seat)
  held_means_owned(hands[2], layout.suits[2], seat)
  held_means_owned(hands[3], layout.suits[3], seat)
}
