// Makes a deal from a list of who holds what, for the formats that may leave one hand unwritten.
import ./cards { Card, Layout, Seat, pair_low_bits }
import ./changes { owner_at }
import ./deal { Deal, Hands, Holding, Misdeal, copies, has_each_rank_once, records }
import ./notation

part proofs/dealing

pub data Held { seat: Seat, card: Card }

pub spec fn hand_size(listed: [Held], seat: Int) -> Int {
  listed.count(held => Int(held.seat) == seat)
}

pub spec fn is_listed(listed: [Held], seat: Int, suit: Int, rank: Int) -> Bool {
  any held in listed {
    Int(held.seat) == seat and Int(held.card.suit) == suit and held.card.rank == rank
  }
}

pub spec fn has_no_card_twice(listed: [Held]) -> Bool {
  every j in 0..listed.size {
    every i in 0..j { listed[i].card != listed[j].card }
  }
}

// This seat is listed with thirteen cards, which are just those that it owns.
pub spec fn lists_hand(listed: [Held], layout: Layout, seat: Int) -> Bool {
  hand_size(listed, seat) == 13 and every suit in 0..4 {
    every rank in 0..13 {
      is_listed(listed, seat, suit, rank) == (owner_at(layout.suits[suit], rank) == seat)
    }
  }
}

// The list is this deal, written out, though it may leave out the whole of the hand `last`.
pub spec fn lists(listed: [Held], last: Seat, layout: Layout) -> Bool {
  has_no_card_twice(listed) and every seat in 0..4 {
    lists_hand(listed, layout, seat) or seat == Int(last) and hand_size(listed, seat) == 0
  }
}

// If no card is listed for the seat `last`, it holds all those that aren't listed.
pub fn deal_of(listed: [Held], last: Seat) -> Deal {
  claim if succeeds { lists(listed, last, result.layout) }

  var hands = hands_of(listed)
  if not listed.any(held => held.seat == last) {
    // Otherwise the hand that isn't written could be blamed for another's size.
    for seat in Seat.all {
      size = listed.count(held => held.seat == seat)
      if seat != last and size != 13 { fail Misdeal.wrong_size(seat, size) }
    }

    for suit in 0..4 { hands[suit][Int(last)] = pair_low_bits ^ taken(hands[suit]) }
  }

  prove every seat in 0..4 {
    is_hand_listed(hands, listed, seat) or seat == Int(last) and hand_size(listed, seat) == 0
  }

  deal = Deal.of(hands)
  prove every seat in 0..4 {
    if is_hand_listed(hands, listed, seat) { lists_hand(listed, deal.layout, seat) }
  } by {
    listed_hand_is_owned(hands, listed, deal.layout, seat)
  }

  deal
}

fn hands_of(listed: [Held]) -> Hands {
  claim if succeeds {
    has_no_card_twice(listed) and every seat in 0..4 { is_hand_listed(result, listed, seat) }
  }

  var hands: Hands = [[0; 4]; 4]
  for done, held in listed {
    spec before = hands
    give(edit hands, held)
    proof one_more_is_listed(before, hands, listed[..done], held)
  }

  hands
}

fn give(edit hands: Hands, held: Held) {
  claim if succeeds { is_given(old hands, hands, held) }

  bit = u32(1) << (2 * held.card.rank)
  edit suit = hands[Int(held.card.suit)]
  if (taken(suit) & bit) != 0 { fail Misdeal.dealt_twice(held.card) }
  proof notation.adding_a_card(suit[Int(held.seat)], held.card.rank)
  suit[Int(held.seat)] |= bit
}

fn taken(suit: [Holding; 4]) -> Holding { suit[0] | suit[1] | suit[2] | suit[3] }
