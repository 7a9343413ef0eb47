import random
import ./cards { Layout }
import ./model
import ./samples

const md: Str = "md|3SAKQHJT9D876C5432,SJT9H876D5432CAKQ,S876H5432DAKQCJT9,|"

fn numbers(text: Str) -> List<Int> { parse_file(text).boards.map(board => board.number) }

fn complaints(text: [u8]) -> List<Text> {
  parse_file(text).problems.map(problem => "{problem.location}: {problem.message}")
}

test "a deal is numbered by its own qx, else by a later heading, else by the one before" {
  expect numbers("qx|o7,BOARD 8|{md}ah|Board 9|{md}") == [7, 8]
  expect numbers("ah|Board 3|qx|open|ah|Board 4|{md}ah|Teams|ah|Board 5|ah|Board 6|") == [5]
  expect numbers("{md}qx|open|ah|Board 9|{md}") == [1, 2]
  expect numbers("qx|o4|qx|open|{md}md|misdeal|{md}") == [5, 7]
  expect numbers("qx|o4294967295|{md}qx|o4294967296|{md}ah|Board 007|") == [4294967295, 7]
}

test "deals in a row with one number and the same cards are one board" {
  expect numbers("qx|o7|{md}qx|c7|{md}{md}ah|Board 7|") == [7]
  expect numbers("qx|o7|{md}qx|o8|{md}qx|c7|{md}") == [7, 8, 7]
}

test "a key may be in either case, among white space, and after a byte order mark" {
  found = parse_file("\u{feff} \r\nQX |o3|nt|two\nlines|\n\t Md\n{md[2..]}\r\n\n")
  expect found.boards.map(board => (board.number, board.location)) == [(3, 4)]
  expect found.problems == []
}

test "a board with no deal, or a misdeal, is one problem" {
  expect complaints("qx|o1|\nqx|o2|\nmd||\nqx|o3|pg||") == [
    "1: board 1 has no deal",
    "3: board 2: the deal doesn't begin with the dealer's digit",
    "4: board 3 has no deal",
  ]
}

test "a bad key or an unfinished pair is one problem, and ends the reading" {
  start = "{md}{each("", "qx|o2|")}\n"
  for bad in ["|", "m|", "mdd|", "m d|", "m1|", "é|", "\u{feff}pg|", "m\u{0}d\u{0}|", "st|md|"] {
    text = "{start}{bad}|{md}"
    expect complaints(text) == ["2: this key isn't two letters, so the rest of the file is unread"]
    expect numbers(text) == [1]
  }

  for unfinished in ["md", "md|", md[..md.size - 1], "nt|a\nb"] {
    text = start + unfinished
    expect complaints(text) == ["2: this pair is never finished, so the rest of the file is unread"]
    expect numbers(text) == [1]
  }
}

// What a pair means to its writer. A deal is none if it's a misdeal.
type Meant = qx(Int?) | md(Layout?) | ah(Int?) | other

fn any_pair(edit rng: random.Rng) -> (Meant, Text, Text) {
  number = if rng.below(3) == 0 { none } else { some(rng.below(3)) }
  label = if number is some(given) { "o{given}, table 9" } else { "open" }
  plain = model.shuffled_deal(u64(rng.below(2)))
  match rng.below(10) {
    0 | 1 => (:qx(number), "qx", label)
    2 | 3 => (:ah(number), "ah", label)
    4 | 5 | 6 => (:md(samples.packed(plain)), "md", samples.lin_deal(plain, edit rng))
    7 => (:md(none), "md", "1SAKQ,,,")
    else => (:other, "nt", ["", "md", "qx\n4"][rng.below(3)])
  }
}

// The plain version looks back and ahead from each pair, as the rules are worded. It returns each
// board's number, line and deal, and each problem's line.
fn plain_reading(meant: [Meant], lines: [Int]) -> (List<(Int, Int, Layout)>, List<Int>) {
  var boards = List<(Int, Int, Layout)>(), problems = List<Int>()
  var last: (Int, Layout?) = (0, none)
  for at, pair in meant {
    before = meant[..at].last_where(other => other is :qx(_) | :md(_))
    later = meant[at + 1..]
    next = later.find_where(other => other is :qx(_) | :md(_)) else later.size
    if pair is :qx(number) and later.get(next) is not some(:md(_)) {
      problems.push(lines[at])
      last = (number else (last.0 + 1), none)
    }

    :md(deal) = pair else continue
    own = if before is some(:qx(given)) { given } else { none }
    headings = later[..next].filter_map(other => if other is :ah(given) { given } else { none })
    number = own else headings.first() else (last.0 + 1)
    match deal {
      some(layout) => if (number, deal) != last { boards.push((number, lines[at], layout)) }
      none => problems.push(lines[at])
    }

    last = (number, deal)
  }

  (boards, problems)
}

test "any pairs give the plain version's boards and problems" (seed: u64) {
  var rng = random.new(seed), text = "", meant = List<Meant>(), lines = List<Int>()
  gaps: List<Text> = ["", "", " ", "\r\n", "\n\t\n"]
  for _ in 0..rng.below(16) {
    (pair, key, value) = any_pair(edit rng)
    text.add(gaps[rng.below(gaps.size)])
    meant.push(pair)
    lines.push(1 + text.count("\n"))
    text.add(if rng.below(4) == 0 { key.upper_ascii() } else { key })
    text.add("{gaps[rng.below(gaps.size)]}|{value}|")
  }

  found = parse_file(text)
  (boards, problems) = plain_reading(meant, lines)
  expect found.boards.map(board => (board.number, board.location, board.deal.layout)) == boards
  expect found.problems.map(problem => problem.location) == problems
}

test "a bar that's lost or added anywhere is a problem" {
  var text = "st||nt|ok|{md}mb|p|pg||\n".repeat(2).into_bytes()
  at = each(0..text.size)
  if text[at] == '|' { _ = text.remove(at) } else { text.insert(at, '|') }
  expect not parse_file(text).problems.is_empty()
}

test "a file has the same boards and problems, however its lines end" (seed: u64) {
  var rng = random.new(seed), text = List<u8>()
  for _ in 0..=rng.below(8) {
    (_, key, value) = any_pair(edit rng)
    text.extend("{key}|{value}|")
  }

  // A line may end anywhere, even in a key or a deal.
  for _ in 0..rng.below(6) {
    at = rng.below(text.size)
    text.insert(if rng.below(3) == 0 { at } else { at + text[at..].find_or_end('|') }, '\n')
  }

  expect parse_file(samples.with_other_line_ends(text, edit rng)) == parse_file(text)
}
