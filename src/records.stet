// Reads a dealing machine's files, DUP and BRI, which have a record of a fixed size for each board.
// A record begins with North's, East's and South's cards, as two digits each.
import ./cards { Card, Seat, Suit }
import ./deal { Deal }
import ./dealing { Held }
import ./pbn { Board, Contents, Problem }

const written_cards = 39

pub type RecordSize = Size where it >= 2 * written_cards

type BadRecord = too_short(Int, RecordSize) | not_a_card(Int)

BadRecord is Shown {
  fn text(self) -> Text {
    match self {
      :too_short(size, whole) => "this record has {size.with_noun("byte", "bytes")}, not {whole}"
      :not_a_card(at) =>
        "{Seat.all[at / 13].title}'s card {at % 13 + 1} isn't two digits from 01 to 52"
    }
  }
}

// A record's number is its board's, and stands in for a line too.
pub fn parse_file(bytes: [u8], size: RecordSize) -> Contents {
  var contents = Contents {}
  for at, record in bytes.chunks(size).list() {
    number = at + 1
    deal = parse_record(record, size) catch e {
      contents.problems.push(Problem { line: number, message: "{e}" })
      continue
    }

    contents.boards.push(Board { number, line: number, deal })
  }

  contents
}

fn parse_record(record: [u8], size: RecordSize) -> Deal {
  if record.size < size { fail BadRecord.too_short(record.size, size) }
  var listed = List<Held>()
  listed.reserve(written_cards)
  for at in 0..written_cards {
    card = card_of(record[2 * at], record[2 * at + 1]) else fail BadRecord.not_a_card(at)
    listed.push(Held { seat: Seat.all[at / 13], card })
  }

  dealing.deal_of(listed, :west)
}

// 01 is the spade ace, 13 the spade two, and 52 the club two.
fn card_of(tens: u8, units: u8) -> Card? {
  number = 10 * Int(try tens.to_digit(10)) + Int(try units.to_digit(10))
  if not (1 <= number <= 52) { return none }
  Card { suit: Suit.all[(number - 1) / 13], rank: 12 - (number - 1) % 13 }
}
