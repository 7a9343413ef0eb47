// Makes a deal from a list of who holds what, for the formats that may leave one hand unwritten.
import ./cards { Card, Seat, pair_low_bits }
import ./deal { Deal, Hands, Misdeal }

pub data Held { seat: Seat, card: Card }

// If no card is listed for the seat `last`, it holds all those that aren't listed.
pub fn deal_of(listed: [Held], last: Seat) -> Deal {
  var hands: Hands = [[0; 4]; 4]
  for held in listed {
    bit = u32(1) << (2 * held.card.rank)
    edit suit = hands[Int(held.card.suit)]
    if (taken(suit) & bit) != 0 { fail Misdeal.dealt_twice(held.card) }
    suit[Int(held.seat)] |= bit
  }

  if not listed.any(held => held.seat == last) {
    // Otherwise the hand that isn't written could be blamed for another's size.
    for seat in Seat.all {
      size = listed.count(held => held.seat == seat)
      if seat != last and size != 13 { fail Misdeal.wrong_size(seat, size) }
    }

    for edit suit in hands { suit[Int(last)] = pair_low_bits ^ taken(suit) }
  }

  Deal.of(hands)
}

fn taken(suit: [deal.Holding; 4]) -> deal.Holding { suit[0] | suit[1] | suit[2] | suit[3] }
