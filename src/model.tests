// The plain version that the tests compare with. It's written from the specification, keeps a deal
// as a list of owners, and calls none of the program's code.
import random

// The seat (0 to 3 for N, E, S, W) that holds card 13 * suit + rank, where the suits are S, H, D, C
// and the two is rank 0.
pub data PlainDeal { owners: List<Int> }

pub fn shuffled_deal(seed: u64) -> PlainDeal {
  var owners = List.filled_by(52, card => card % 4), rng = random.new(seed)
  rng.shuffle(edit owners)
  PlainDeal { owners }
}

pub fn PlainDeal.written(self, first_seat: Int = 0) -> Text {
  var text = "{Char("NESW"[first_seat])}:"
  for hand in 0..4 {
    if hand > 0 { text.add(" ") }
    for suit in 0..4 {
      if suit > 0 { text.add(".") }
      for rank in reverse 0..13 {
        if @owners[13 * suit + rank] == (first_seat + hand) % 4 {
          text.push_char(Char("23456789TJQKA"[rank]))
        }
      }
    }
  }

  text
}

// Hands move `turns` seats clockwise, and suit s becomes suit `new_suits[s]`.
pub data PlainChange { turns: Int, new_suits: [Int; 4] }

pub data PlainRules { rotates_seats: Bool, exchanges_suits: Bool, low_ranks: Int }

pub fn plain_changes(rotates_seats: Bool, exchanges_suits: Bool) -> List<PlainChange> {
  var changes = List<PlainChange>()
  for turns in 0..if rotates_seats { 4 } else { 1 } {
    for a in 0..4 {
      for b in 0..4 {
        for c in 0..4 {
          if a == b or a == c or b == c { continue }
          new_suits = [a, b, c, 6 - a - b - c]
          if exchanges_suits or new_suits == [0, 1, 2, 3] {
            changes.push(PlainChange { turns, new_suits })
          }
        }
      }
    }
  }

  changes
}

pub fn PlainDeal.changed(self, change: PlainChange) -> PlainDeal {
  var owners = List.filled(52, 0)
  for card, seat in @owners {
    owners[13 * change.new_suits[card / 13] + card % 13] = (seat + change.turns) % 4
  }

  PlainDeal { owners }
}

// How many cards each hand has in each suit.
fn PlainDeal.suit_lengths(self) -> [[Int; 4]; 4] {
  var lengths = [[0; 4]; 4]
  for card, seat in @owners { lengths[seat][card / 13] += 1 }
  lengths
}

// Tries every allowed change, and keeps those that match all the high cards and all sixteen suit
// lengths. Returns the cards that the simplest leaves out of place, the suits that it moves and its
// turns, or none if there's no such change.
pub fn simplest_match(
  earlier: PlainDeal,
  planned: PlainDeal,
  rules: PlainRules,
) -> (Int, Int, Int)? {
  plain_changes(rules.rotates_seats, rules.exchanges_suits)
    .filter_map(change => {
      var moved = 0
      for card, seat in earlier.owners {
        if planned.owners[13 * change.new_suits[card / 13] + card % 13]
            == (seat + change.turns) % 4 {
          continue
        }

        if card % 13 >= rules.low_ranks { return none }
        moved += 1
      }

      if earlier.changed(change).suit_lengths() != planned.suit_lengths() { return none }
      some((moved, [0, 1, 2, 3].count(suit => change.new_suits[suit] != suit), change.turns))
    })
    .min()
}

// This is 0 for an exact repeat, and none if there's no repeat.
pub fn fewest_moved(earlier: PlainDeal, planned: PlainDeal, rules: PlainRules) -> Int? {
  simplest_match(earlier, planned, rules)?.0
}
