// The plain version that the tests compare with. It's written from the specification, keeps a deal
// as a list of owners, and calls none of the program's code.
import random

// The seat (0 to 3 for N, E, S, W) that holds card 13 * suit + rank, where the suits are S, H, D, C
// and the two is rank 0.
pub data PlainDeal { owners: List<Int> }

pub fn shuffled_deal(seed: u64) -> PlainDeal {
  var owners = List.filled_by(52, card => card % 4), rng = random.new(seed)
  rng.shuffle(edit owners)
  PlainDeal { owners }
}

pub fn PlainDeal.written(self, first_seat: Int = 0) -> Text {
  var text = "{Char("NESW"[first_seat])}:"
  for hand in 0..4 {
    if hand > 0 { text.add(" ") }
    for suit in 0..4 {
      if suit > 0 { text.add(".") }
      for rank in reverse 0..13 {
        if @owners[13 * suit + rank] == (first_seat + hand) % 4 {
          text.push_char(Char("23456789TJQKA"[rank]))
        }
      }
    }
  }

  text
}
