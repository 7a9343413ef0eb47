// What the PBN reader finds, and that its fast paths agree with the plain version. The tests of
// damaged files are in behavior/damaged_pbn.tests.
import random
import ./formats { Format }
import ./lin
import ./model
import ./samples { deal_tag }

// Reads a file as the command does, so that the problems include any zero byte's.
pub fn read_pbn(text: [u8]) -> Contents {
  whole = Format.pbn.parse_file(text)
  problems = whole.flaws.filter_map(flaw => if flaw is :problem(problem) { problem } else { none })
  Contents { boards: whole.boards, problems }
}

// Returns each board's number and line, and then each problem.
pub fn outline(text: [u8]) -> Text {
  contents = read_pbn(text)
  boards = contents.boards.map(board => "{board.number}@{board.location}")
  (boards + contents.problems.map(problem => "{problem.location}: {problem.message}")).join(", ")
}

test "a dealing program's export" {
  text = """
    % PBN 2.1
    [Event "Monday pairs"]
    [Board "7"]
    [Dealer "S"]
    {deal_tag(1)}

    [Board "8"]
    {deal_tag(2)}
    [OptimumResultTable "Declarer;Denomination\\2R;Result\\2R"]
    N NT  7
    """
  expect outline(text) == "7@5, 8@8"
  expect outline("\u{feff}" + text.replace("\n", "\r\n")) == "7@5, 8@8"
  expect read_pbn(text).boards[1].deal == notation.parse_deal(model.shuffled_deal(2).written())
}

test "tags may share a line, come in any order and lack blank lines between games" {
  expect outline("[ board  \"3\" ]{deal_tag(1)}[BOARD\"5\"]{deal_tag(2)}") == "3@1, 5@1"
  expect outline("{deal_tag(1)}\n[Board \"3\"]\n{deal_tag(2)}\n[Board \"5\"]") == "3@1, 5@3"
}

test "a board with no usable number follows the one before" {
  expect outline("{deal_tag(1)}\n \r\n[Board \"9\"]{deal_tag(2)}\n{deal_tag(3)}")
    == "1@1, 9@3, 10@4"
  expect outline("[Board \"{each("?", "", "4294967296/2", "9223372036854775807")}\"]{deal_tag(1)}")
    == "1@1"
}

test "deals in comments aren't read" {
  tag = deal_tag(1)
  expect outline("% {tag}\n; {tag}\n\{ {tag}\n\n{tag} }\n%{tag}\n{tag}") == "1@7"
  expect outline(" % {tag}\n\t% {tag}\n{tag}") == "1@3"
}

test "nothing in a string or a line's comment hides a later deal" {
  before = each(
    `[Event "a { b ; c"]`,
    `[Event "the \"{\" cup"]`,
    `[Site "C:\"]`,
    `[Event "unclosed]`,
    `; {`,
    `% {`,
    `"Smith {" 55%`,
    `[`,
  )
  expect outline("{before}\n{deal_tag(1)}") == "1@2"
}

test "just the deals that were written are read, whatever the remarks and line ends" (seed: u64) {
  var rng = random.new(seed)
  written = samples.remarked_games(edit rng)
  contents = read_pbn(written.text(edit rng))
  expect contents.boards.map(board => board.deal.layout) == written.deals
  expect contents.problems == []
}

test "a file needn't be UTF-8" {
  expect outline(concat(["[Site \"Malm", [0xf6], "\"]\n", deal_tag(1)])) == "1@2"
}

test "a board that's listed for several tables counts once" {
  first = "[Board \"1\"]{deal_tag(1)}\n"
  expect outline(first + first + "[Board \"#\"][Deal \"#\"]") == "1@1"
  expect outline(first + "[Board \"2\"][Deal \"#\"]") == "1@1, 2@2"
  expect outline(first + deal_tag(1)) == "1@1, 2@2"
  expect outline(first + "[Board \"1\"]{deal_tag(2)}") == "1@1, 1@2"
}

test "a board's label gives the same number in PBN as in LIN, which is its first" (seed: u64) {
  var rng = random.new(seed), pbn_text = "", lin_text = "", expected = List<Int>()
  befores: List<Text> = ["", "", " ", "A", "Board ", "-", "#", "é", `\"A\" `]
  afters: List<Text> = ["", "", " ", "a", " of 24", "/2", ".5", `\\`]
  for at in 0..=rng.below(5) {
    dealt = model.shuffled_deal(u64(at))
    number = [rng.below(100), rng.below(100), (1 << 32) - 1, 1 << 32][rng.below(4)]
    digits = number.zero_pad(rng.below(25))
    (label, given) = if rng.below(5) == 0 {
      ("last", none)
    } else {
      (befores[rng.below(befores.size)] + digits + afters[rng.below(afters.size)], u32.of(number))
    }

    expected.push(if given is some(first) { Int(first) } else { (expected.last() else 0) + 1 })
    quote = if rng.below(5) == 0 { "" } else { "\"" }
    pbn_text.add("[Board {quote}{label}{quote}] [Round \"7\"]\n{deal_tag(u64(at))}\n")
    lin_text.add("qx|{label}|md|{samples.lin_deal(dealt, edit rng)}|")
  }

  expect lin.parse_file(lin_text).boards.map(board => board.number) == expected
  expect read_pbn(pbn_text).boards.map(board => board.number) == expected
}

test "a file has the same boards and problems, however its lines end" (seed: u64) {
  var rng = random.new(seed)
  written = if rng.below(2) == 0 {
    samples.damaged_export(edit rng, 6).replace("\r", "")
  } else {
    samples.remarked_games(edit rng).lines.join("\n").into_bytes()
  }

  // Without some of its Board tags, a file needs its blank lines to part the games.
  text = written.replace("[Board \"{rng.below(4)}\"]\n", "")
  expect read_pbn(samples.with_other_line_ends(text, edit rng)) == read_pbn(text)
}

test "skipping lines changes nothing" (seed: u64) {
  pieces: List<Text> = [
    "\n",
    "\n",
    "\n",
    "\n",
    "\r\n",
    " ",
    "\t",
    "\"",
    "\\",
    "\{",
    "}",
    ";",
    "%",
    "[",
    "[Board \"7\"]",
    "[ board\"#\"]",
    "[Deal]",
    "[dEAL\"#\"]",
    "[\tDeal \"\"]",
    deal_tag(1),
    deal_tag(2),
    "[Dealer \"N\"]\n",
    "[Event \"A name that's longer than one block of bytes\"]\n",
  ]
  var rng = random.new(seed), text = ""
  for _ in 0..rng.below(80) { text.add(pieces[rng.below(pieces.size)]) }
  expect read_pbn(text) == plain_pbn.plain_parse_file(text)
}

test "a damaged export reads as it does in the plain version" (seed: u64) {
  var rng = random.new(seed)
  text = samples.damaged_export(edit rng, 12)
  expect read_pbn(text) == plain_pbn.plain_parse_file(text)
}

test "no mark in a usual game goes unnoticed, wherever it is" {
  games = [1, 2].map(number => samples.exported_game(number, model.shuffled_deal(1), false))
  mark = each("\n", "\"", "\\", "\{", ";", "%", " ").bytes[0]
  for at in 0..games[0].size + games[1].size {
    var text = games.join("").into_bytes()
    text[at] = mark
    expect read_pbn(text) == plain_pbn.plain_parse_file(text)
  }
}

test "a file that's read in stretches reads as it does whole" (seed: u64) {
  var rng = random.new(seed), mark = Mark {}, read_so_far = Contents {}
  text = samples.damaged_export(edit rng, 12)
  while mark.at < text.size {
    end = min(mark.at + rng.below(1500), text.size)
    until = mark.at + rng.below(1500)
    (contents, next) = parse_stretch(text[mark.at..end], mark, until, end == text.size)
    read_so_far.boards.extend(contents.boards)
    read_so_far.problems.extend(contents.problems)

    // After a comment that's never closed, only the file's end lets the reader go on.
    if next.at == mark.at and rng.below(8) == 0 {
      (rest, _) = parse_stretch(text[mark.at..], mark, text.size, true)
      read_so_far.boards.extend(rest.boards)
      read_so_far.problems.extend(rest.problems)
      break
    }

    mark = next
  }

  expect read_so_far == plain_pbn.plain_parse_games(text)
}
