import random
import ./model
import ./notation
import ./samples

const sample: Str = "020812212631323840434451520104061719222428363739454703101113151620253034424849"

fn complaints(bytes: [u8]) -> List<Text> {
  parse_file(bytes, 128).problems.map(problem => "{problem.location}: {problem.message}")
}

test "a record's cards are numbered down from the spade ace, and West holds the rest" {
  deal =
    notation.parse_deal("N:K73.72.T93.AJT32 AJ9.J964.K542.97 Q542.KQ83.J7.Q65 T86.AT5.AQ86.K84")
  expect parse_file(sample.pad_end(128), 128)
    == Contents { boards: [Board { number: 1, location: 1, deal }] }
}

test "a refusal says what's wrong" {
  for pair in ["00", "53", " 1", "1 ", "+1", "0:", "/1"] {
    expect complaints(sample.replace_first("0104", "01{pair}").pad_end(128))
      == ["1: East's card 2 isn't two digits from 01 to 52"]
  }

  // North has the king of spades, and East the ace.
  expect complaints(sample.replace_first("0104", "0102").pad_end(128)) == ["1: SK is dealt twice"]
  expect complaints(sample.replace_first("0104", "0101").pad_end(128)) == ["1: SA is dealt twice"]
  expect complaints(sample.pad_end(127)) == ["1: this record has 127 bytes, not 128"]
  expect complaints(sample.pad_end(128) + "\n") == ["2: this record has 1 byte, not 128"]
}

test "each record is its own board or one problem, and the others keep their numbers" (seed: u64) {
  var rng = random.new(seed), bytes = List<u8>()
  var boards = List<(Int, Int, cards.Layout)>(), problems = List<Int>()
  (size, records) = ([128, 156][rng.below(2)], rng.below(8))
  for number in 1..=records {
    // Few deals are drawn, since the same one twice in a row is still two boards.
    plain = model.shuffled_deal(seed +% u64(rng.below(2)))
    var record = samples.machine_record(plain, size, edit rng)
    whole = record
    (at, other) = (rng.below(39), rng.below(39))
    match rng.below(6) {
      0 => record[2 * at + rng.below(2)] = " x\u{0}"[rng.below(3)]
      1 => for digit in 0..2 { record[2 * at + digit] = whole[2 * other + digit] }
      2 if number == records => record.truncate(1 + rng.below(size - 1))
      else => {}
    }

    bytes.extend(record)
    if record == whole {
      boards.push((number, number, samples.packed(plain)))
    } else {
      problems.push(number)
    }
  }

  found = parse_file(bytes, size)
  expect found.boards.map(board => (board.number, board.location, board.deal.layout)) == boards
  expect found.problems.map(problem => problem.location) == problems
}
