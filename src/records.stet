// Reads a dealing machine's files, DUP and BRI, which have a record of a fixed size for each board.
// A record begins with North's, East's and South's cards, as two digits each.
import ./cards { Card, Layout, Seat, Suit }
import ./changes { owner_at }
import ./contents { Board, Contents, Problem }
import ./deal { Deal }
import ./dealing { Held }

const written_cards = 39

pub type RecordSize = Size where it >= 2 * written_cards

type BadRecord = too_short(Int, RecordSize) | not_a_card(Int)

BadRecord is Shown {
  fn text(self) -> Text {
    match self {
      :too_short(size, whole) => "this record has {size.with_noun("byte", "bytes")}, not {whole}"
      :not_a_card(at) =>
        "{Seat.all[at / 13].title}'s card {at % 13 + 1} isn't two digits from 01 to 52"
    }
  }
}

// The number that a record has in this place among its cards, or 0 if it hasn't two digits there.
spec fn number_at(record: [u8], at: Int) -> Int {
  (some(tens), some(units)) = (record.get(2 * at), record.get(2 * at + 1)) else return 0
  if '0' <= tens <= '9' and '0' <= units <= '9' { 10 * (tens - '0') + (units - '0') } else { 0 }
}

spec fn owner_of(number: Int, layout: Layout) -> Int {
  require 1 <= number <= 52

  owner_at(layout.suits[(number - 1) / 13], 12 - (number - 1) % 13)
}

// The record begins with 39 different cards, which North, East and South own, thirteen each in
// turn. West owns all the others.
spec fn spells(record: [u8], layout: Layout) -> Bool {
  opaque

  (every at in 0..39 {
    1 <= number_at(record, at) <= 52
      and owner_of(number_at(record, at), layout) == at / 13
      and every before in 0..at { number_at(record, before) != number_at(record, at) }
  })
    and every number in 1..53 {
      owner_of(number, layout) == 3 or any at in 0..39 { number_at(record, at) == number }
    }
}

spec fn accounts_for(contents: Contents, number: Int) -> Bool {
  contents.boards.any(board => board.number == number)
    or contents.problems.any(problem => problem.location == number)
}

// The board is that of the record with its number, which is whole.
spec fn is_read_from(board: Board, bytes: [u8], size: Int) -> Bool {
  start = (board.number - 1) * size
  board.location == board.number
    and 0 <= start <= start + size <= bytes.size
    and spells(bytes[start..start + size], board.deal.layout)
}

// A record's number is its board's too.
pub fn parse_file(bytes: [u8], size: RecordSize) -> Contents {
  // Each record, even a short last one, is a board or a problem under its own number.
  claim result.boards.size + result.problems.size == bytes.size.ceil_div(size)
  claim every at in 0..bytes.size.ceil_div(size) { accounts_for(result, at + 1) }
  claim every board in result.boards { is_read_from(board, bytes, size) }

  var contents = Contents {}
  for at in 0..bytes.size.ceil_div(size) {
    invariant contents.boards.size + contents.problems.size == at

    (number, record) = (at + 1, bytes[at * size..].first_items(size))
    deal = parse_record(record, size) catch e {
      contents.problems.push(Problem { location: number, message: "{e}" })
      continue
    }

    contents.boards.push(Board { number, location: number, deal })
  }

  contents
}

fn parse_record(record: [u8], size: RecordSize) -> Deal {
  claim if succeeds { record.size >= size and spells(record, result.layout) }

  if record.size < size { fail BadRecord.too_short(record.size, size) }
  var listed = List<Held>()
  listed.reserve(written_cards)
  for at in 0..written_cards {
    card = card_of(record[2 * at], record[2 * at + 1]) else fail BadRecord.not_a_card(at)
    listed.push(Held { seat: Seat.all[at / 13], card })
  }

  deal = dealing.deal_of(listed, :west)
  proof list_is_spelled(record, listed, deal.layout)
  deal
}

spec fn is_at(record: [u8], at: Int, held: Held) -> Bool {
  Int(held.seat) == at / 13
    and number_at(record, at) == 13 * Int(held.card.suit) + 13 - held.card.rank
}

proof fn list_is_spelled(record: [u8], listed: [Held], layout: Layout) {
  require listed.size == 39, every at, held in listed { is_at(record, at, held) }
  require dealing.lists(listed, :west, layout)
  claim spells(record, layout)

  prove every seat in 0..3 {
    Int(listed[13 * seat].seat) == seat and dealing.lists_hand(listed, layout, seat)
  }

  prove every at, held in listed {
    dealing.is_listed(listed, at / 13, Int(held.card.suit), held.card.rank)
      and owner_of(number_at(record, at), layout) == at / 13
  }

  prove every number in 1..53 {
    owner_of(number, layout) == 3
      or dealing.is_listed(
        listed,
        owner_of(number, layout),
        (number - 1) / 13,
        12 - (number - 1) % 13,
      )
  }
}

// 01 is the spade ace, 13 the spade two, and 52 the club two.
fn card_of(tens: u8, units: u8) -> Card? {
  number = 10 * Int(try tens.to_digit(10)) + Int(try units.to_digit(10))
  if not (1 <= number <= 52) { return none }
  Card { suit: Suit.all[(number - 1) / 13], rank: 12 - (number - 1) % 13 }
}
