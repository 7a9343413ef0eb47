// Writes files of deals for the tests that run the command, and says how a report shows them.
import random
import server/scenarios { write_file }
import ../model { PlainDeal }
import ../samples

pub const endings: List<Text> = ["pbn", "lin", "dup", "bri"]

pub const tonight: List<Text> = [
  "N:T9.J7.KJ9874.AQ8 A8653.K6.A65.753 K742.AQ932.3.J94 QJ.T854.QT2.KT62",
  "N:AT.K82.T65.KQ983 KQ2.Q.KQJ98.J652 J876543.AT3.A.T7 9.J97654.7432.A4",
  "N:A43.7.QJT2.AQJT5 T6.AQ53.87653.84 8752.KJT984.K.72 KQJ9.62.A94.K963",
]

pub fn shuffles(seeds: [u64]) -> List<PlainDeal> { seeds.map(model.shuffled_deal) }

// Takes deals as they're spelled in PBN, and numbers them from `first`.
pub fn pbn_text(first: Int, deals: [Text]) -> Text {
  var text = ""
  for at, deal in deals { text.add("[Board \"{first + at}\"]\n[Deal \"{deal}\"]\n\n") }
  text
}

// Takes the cards as they're spelled in DUP and BRI, and fills out each record after them.
pub fn records_of(size: Int, cards: [Text]) -> Text {
  cards.map(record => record.pad_end(size)).join("")
}

// A file in the format that its name's ending gives, or else in PBN. Only PBN and LIN can have
// `numbers`, and without those the boards count from 1. `seed` picks among the ways to spell a
// deal.
pub data DealFile { name: Text, deals: List<PlainDeal>, numbers: List<Int> = [], seed: u64 = 1 }

pub fn write_deals(name: Str, deals: [PlainDeal]) { DealFile { name, deals }.write() }

pub fn DealFile.write(self) { write_file(@name, @bytes()) }

pub fn DealFile.bytes(self) -> List<u8> {
  var rng = random.new(@seed), bytes = List<u8>()
  for board in @boards() {
    match ending_of(@name) {
      "lin" => {
        if not @numbers.is_empty() { bytes.extend("qx|o{board.number}|") }
        bytes.extend("md|{samples.lin_deal(board.deal, edit rng)}|pg||\n")
      }
      "dup" => bytes.extend(samples.machine_record(board.deal, 156, edit rng))
      "bri" => bytes.extend(samples.machine_record(board.deal, 128, edit rng))
      else => bytes.extend(pbn_text(board.number, [board.deal.written(board.position % 4)]))
    }
  }

  bytes
}

pub data SavedBoard { file: Text, position: Int, number: Int, deal: PlainDeal }

pub fn DealFile.boards(self) -> List<SavedBoard> {
  List.filled_by(@deals.size, position => SavedBoard {
    file: @name,
    position,
    number: if @numbers.is_empty() { position + 1 } else { @numbers[position] },
    deal: @deals[position],
  })
}

// How the report has to name this board.
pub fn SavedBoard.shown(self) -> Text {
  location = match ending_of(@file) {
    "lin" => "line {@position + 1}"
    "dup" | "bri" => "record {@position + 1}"
    else => "line {3 * @position + 2}"
  }

  "board {@number} ({location})"
}

fn ending_of(name: Str) -> Text { (name.cut_last('.').1 else "").lower_ascii() }

// These mostly follow on, but may jump either way, and so come twice.
pub fn wandering_numbers(first: Int, count: Int, edit rng: random.Rng) -> List<Int> {
  var numbers = List<Int>(), number = first
  for _ in 0..count {
    numbers.push(number)
    number = (number + 1 + if rng.below(4) == 0 { rng.below(9) } else { 0 }) % 10
  }

  numbers
}
