import random
import ./cards { Layout }
import ./lin
import ./model
import ./samples { deal_tag, export_of }

// Returns each board's number and line, and then each problem.
fn outline(text: [u8]) -> Text {
  contents = parse_file(text)
  boards = contents.boards.map(board => "{board.number}@{board.line}")
  (boards + contents.problems.map(problem => "{problem.line}: {problem.message}")).join(", ")
}

test "a dealing program's export" {
  text = """
    % PBN 2.1
    [Event "Monday pairs"]
    [Board "7"]
    [Dealer "S"]
    {deal_tag(1)}

    [Board "8"]
    {deal_tag(2)}
    [OptimumResultTable "Declarer;Denomination\\2R;Result\\2R"]
    N NT  7
    """
  expect outline(text) == "7@5, 8@8"
  expect outline("\u{feff}" + text.replace("\n", "\r\n")) == "7@5, 8@8"
  expect parse_file(text).boards[1].deal == notation.parse_deal(model.shuffled_deal(2).written())
}

test "tags may share a line, come in any order and lack blank lines between games" {
  expect outline("[ board  \"3\" ]{deal_tag(1)}[BOARD\"5\"]{deal_tag(2)}") == "3@1, 5@1"
  expect outline("{deal_tag(1)}\n[Board \"3\"]\n{deal_tag(2)}\n[Board \"5\"]") == "3@1, 5@3"
}

test "a board with no usable number follows the one before" {
  expect outline("{deal_tag(1)}\n \r\n[Board \"9\"]{deal_tag(2)}\n{deal_tag(3)}")
    == "1@1, 9@3, 10@4"
  expect outline("[Board \"{each("?", "", "4294967296/2", "9223372036854775807")}\"]{deal_tag(1)}")
    == "1@1"
}

test "deals in comments aren't read" {
  tag = deal_tag(1)
  expect outline("% {tag}\n; {tag}\n\{ {tag}\n\n{tag} }\n%{tag}\n{tag}") == "1@7"
  expect outline(" % {tag}\n\t% {tag}\n{tag}") == "1@3"
}

test "a comment may have a deal or a second opening brace, but with both it isn't closed" {
  (tag, unclosed) =
    (deal_tag(1), "1: this comment is never closed, so the rest of the file is unread")
  expect outline("\{ a deal \{ [Dealer \"N\"] [Board \"3\"] }{tag}") == "1@1"
  expect outline("\{ {tag} \{ }{tag}") == unclosed
  expect outline("\{ \{ [ deal\"#\"] }{tag}") == unclosed
  expect outline("\{ [\u{0}D\u{0} \{ }{tag}") == unclosed
}

test "nothing in a string or a line's comment hides a later deal" {
  before = each(
    `[Event "a { b ; c"]`,
    `[Event "the \"{\" cup"]`,
    `[Site "C:\"]`,
    `[Event "unclosed]`,
    `; {`,
    `% {`,
    `"Smith {" 55%`,
    `[`,
  )
  expect outline("{before}\n{deal_tag(1)}") == "1@2"
}

test "just the deals that were written are read, whatever the remarks and line ends" (seed: u64) {
  var rng = random.new(seed)
  written = samples.remarked_games(edit rng)
  contents = parse_file(written.text(edit rng))
  expect contents.boards.map(board => board.deal.layout) == written.deals
  expect contents.problems == []
}

test "a file needn't be UTF-8" {
  expect outline(concat(["[Site \"Malm", [0xf6], "\"]\n", deal_tag(1)])) == "1@2"
}

test "a board that's listed for several tables counts once" {
  first = "[Board \"1\"]{deal_tag(1)}\n"
  expect outline(first + first + "[Board \"#\"][Deal \"#\"]") == "1@1"
  expect outline(first + "[Board \"2\"][Deal \"#\"]") == "1@1, 2@2"
  expect outline(first + deal_tag(1)) == "1@1, 2@2"
  expect outline(first + "[Board \"1\"]{deal_tag(2)}") == "1@1, 1@2"
}

test "what can't be read is a problem, and the other boards are still read" {
  good = deal_tag(1)
  expect outline("[Board \"4\"]\n\n{good}") == "5@3, 1: board 4 has no Deal tag"
  expect outline("[Deal \"N:\n{good}") == "2@2, 1: board 1: the deal isn't in quotes"
  expect outline("{good}\n[Deal \"N:\"]\n[Deal \"#\"]")
    == "1@1, 2: board 2: the deal has 0 hands, not 4, "
      + "3: board 3: the deal doesn't begin with N:, E:, S: or W:"
  expect outline("{good}\n\{ oops\n{good}")
    == "1@1, 2: this comment is never closed, so the rest of the file is unread"
}

test "one damaged byte never loses a board in silence" (position: u16, new_byte: u8) {
  var text = "[Board \"1\"]\n{deal_tag(1)}\n\n[Board \"2\"]\n{deal_tag(2)}\n".into_bytes()
  text[Int(position) % text.size] = new_byte
  contents = parse_file(text)
  expect contents.boards.size == 2 or not contents.problems.is_empty()
}

fn has_all_or_a_problem(text: [u8], deals: [Layout]) -> Bool {
  contents = parse_file(text)
  not contents.problems.is_empty()
    or deals.all(layout => contents.boards.any(board => board.deal.layout == layout))
}

test "a damaged remark never hides a deal in silence" (seed: u64) {
  var rng = random.new(seed)
  written = samples.remarked_games(edit rng)
  for at, line in written.lines {
    if line.starts_with("[Deal ") { continue }
    var damaged = copy written
    damaged.lines[at].truncate(rng.below(line.size + 1))
    expect has_all_or_a_problem(damaged.text(edit rng), written.deals)
  }
}

test "a file that's cut short never hides the deals of one that's added to it" (seed: u64) {
  var rng = random.new(seed)
  (first, added) =
    (samples.remarked_games(edit rng).text(edit rng), samples.remarked_games(edit rng))
  text = "{first.first_bytes(rng.below(first.size))}\n{added.text(edit rng)}"
  expect has_all_or_a_problem(text, added.deals)
}

test "joining files never loses a deal in silence, whatever their encodings" (seed: u64) {
  var rng = random.new(seed), text = deal_tag(1).into_bytes() + ['\n'], deals = List<Layout>()
  for _ in 0..=rng.below(3) {
    written = samples.remarked_games(edit rng)
    text.append(samples.encoded(written.text(edit rng), edit rng))
    deals.extend(written.deals)
  }

  expect has_all_or_a_problem(text, deals)
}

test "a file can be cut off anywhere" {
  text = "% a\n[Board \"1\"] \{ b }\n[Site \"\\\"\"] ; c\n{deal_tag(1)}"
  size = each(0..text.size)
  expect parse_file(text.bytes[..size]).boards.size == Int(size == text.size - 1)
}

test "skipping lines changes nothing" (seed: u64) {
  pieces: List<Text> = [
    "\n",
    "\n",
    "\n",
    "\n",
    "\r\n",
    " ",
    "\t",
    "\"",
    "\\",
    "\{",
    "}",
    ";",
    "%",
    "[",
    "[Board \"7\"]",
    "[ board\"#\"]",
    "[Deal]",
    "[dEAL\"#\"]",
    "[\tDeal \"\"]",
    deal_tag(1),
    deal_tag(2),
    "[Dealer \"N\"]\n",
    "[Event \"A name that's longer than one block of bytes\"]\n",
  ]
  var rng = random.new(seed), text = ""
  for _ in 0..rng.below(80) { text.add(pieces[rng.below(pieces.size)]) }
  expect parse_file(text) == plain_pbn.plain_parse_file(text)
}

test "a damaged export reads as it does in the plain version" (seed: u64) {
  var rng = random.new(seed)
  text = samples.damaged_export(edit rng, 12)
  expect parse_file(text) == plain_pbn.plain_parse_file(text)
}

test "no mark in a usual game goes unnoticed, wherever it is" {
  games = [1, 2].map(number => samples.exported_game(number, model.shuffled_deal(1), false))
  mark = each("\n", "\"", "\\", "\{", ";", "%", " ").bytes[0]
  for at in 0..games[0].size + games[1].size {
    var text = games.join("").into_bytes()
    text[at] = mark
    expect parse_file(text) == plain_pbn.plain_parse_file(text)
  }
}

test "a file that's read in stretches reads as it does whole" (seed: u64) {
  var rng = random.new(seed), mark = Mark {}, read_so_far = Contents {}
  text = samples.damaged_export(edit rng, 12)
  while mark.at < text.size {
    end = min(mark.at + rng.below(1500), text.size)
    until = mark.at + rng.below(1500)
    (contents, next) = parse_stretch(text[mark.at..end], mark, until, end == text.size)
    read_so_far.boards.extend(contents.boards)
    read_so_far.problems.extend(contents.problems)

    // After a comment that's never closed, only the file's end lets the reader go on.
    if next.at == mark.at and rng.below(8) == 0 {
      (rest, _) = parse_stretch(text[mark.at..], mark, text.size, true)
      read_so_far.boards.extend(rest.boards)
      read_so_far.problems.extend(rest.problems)
      break
    }

    mark = next
  }

  expect read_so_far == plain_pbn.plain_parse_games(text)
}

// A CR that has lost its LF still ends a line.
fn problems_on_last_line_of(start: [u8], line_end: Str, contents: Contents) -> Int {
  contents.problems.count(problem => problem.line == 1 + start.count(byte => byte == line_end[0]))
}

// Whether each deal that's still written out like this is among the boards.
fn has_each_written_as(form: fn(Text) -> Text, text: [u8], contents: Contents) -> Bool {
  [u64(1), 2, 3].all(seed => {
    dealt = model.shuffled_deal(seed)
    not text.contains(form(dealt.written(Int(seed))))
      or contents.boards.any(board => board.deal.layout == samples.packed(dealt))
  })
}

test "a cut inside any tag is one problem on its line, and loses no deal before it" {
  line_end = each("\n", "\r\n", "\r")
  whole = export_of([1, 2, 3]).replace("\n", line_end)
  for size in 1..whole.size {
    text = whole[..size]
    contents = parse_file(text)
    expect has_each_written_as(deal => "[Deal \"{deal}\"", text, contents)
    if text.count(byte => byte == '[') > text.count(byte => byte == ']') {
      expect problems_on_last_line_of(text, line_end, contents) == 1
    } else {
      expect contents.problems.all(problem => problem.message.ends_with("has no Deal tag"))
    }
  }
}

test "zero bytes anywhere are a problem on their line, and lose no deal outside them" {
  (line_end, zeros) = (each("\n", "\r\n", "\r"), each(1, 3, 64, 1000))
  whole = export_of([1, 2, 3]).replace("\n", line_end)
  for start in 0..whole.size {
    var text = copy whole
    text[start..].first_items(zeros).fill(0)
    contents = parse_file(text)
    expect has_each_written_as(deal => "{line_end}[Deal \"{deal}\"]", text, contents)
    expect problems_on_last_line_of(text[..start], line_end, contents) >= 1
  }
}

test "a file in UTF-16 or UTF-32 is one problem, at its first tag" (seed: u64) {
  var rng = random.new(seed)
  line_end = each("\n", "\r\n", "\r")
  text = samples.encoded("% PBN 2.1\n\n{deal_tag(1)}\n".replace("\n", line_end), edit rng)
  expect outline(text)
    == if text.has(0) {
      "3: this looks like UTF-16, so the rest of the file is unread"
    } else {
      "1@3"
    }
}

test "a bracket in a comment or a string, or with a bracket or a line end after it, isn't cut" {
  last =
    each("; see [1", "% see [1", "\{ see [1 }", `"see [1`, `[Site "C:\"]`, "[Site\n", "[Site\r")
  expect outline("{deal_tag(1)}\n{last}") == "1@1"
}

test "a file's zero bytes are one problem, unless the first is on a line that has another" {
  zeros = "this line has a zero byte, so the file may be damaged"
  expect outline("{deal_tag(1)}\n\{\n\u{0}}\n; \u{0}\n{deal_tag(2)}") == "1@1, 2@5, 3: {zeros}"
  expect outline("\u{0}\n[Event") == "2: the file ends inside this tag, 1: {zeros}"
  expect outline("[Event \"Mon\u{0}\u{0}") == "1: the file ends inside this tag"
}

test "a board's label gives the same number in PBN as in LIN, which is its first" (seed: u64) {
  var rng = random.new(seed), pbn_text = "", lin_text = "", expected = List<Int>()
  befores: List<Text> = ["", "", " ", "A", "Board ", "-", "#", "é", `\"A\" `]
  afters: List<Text> = ["", "", " ", "a", " of 24", "/2", ".5", `\\`]
  for at in 0..=rng.below(5) {
    dealt = model.shuffled_deal(u64(at))
    number = [rng.below(100), rng.below(100), (1 << 32) - 1, 1 << 32][rng.below(4)]
    digits = number.zero_pad(rng.below(25))
    (label, given) = if rng.below(5) == 0 {
      ("last", none)
    } else {
      (befores[rng.below(befores.size)] + digits + afters[rng.below(afters.size)], u32.of(number))
    }

    expected.push(if given is some(first) { Int(first) } else { (expected.last() else 0) + 1 })
    quote = if rng.below(5) == 0 { "" } else { "\"" }
    pbn_text.add("[Board {quote}{label}{quote}] [Round \"7\"]\n{deal_tag(u64(at))}\n")
    lin_text.add("qx|{label}|md|{samples.lin_deal(dealt, edit rng)}|")
  }

  expect lin.parse_file(lin_text).boards.map(board => board.number) == expected
  expect parse_file(pbn_text).boards.map(board => board.number) == expected
}

test "a file has the same boards and problems, however its lines end" (seed: u64) {
  var rng = random.new(seed)
  written = if rng.below(2) == 0 {
    samples.damaged_export(edit rng, 6).replace("\r", "")
  } else {
    samples.remarked_games(edit rng).lines.join("\n").into_bytes()
  }

  // Without some of its Board tags, a file needs its blank lines to part the games.
  text = written.replace("[Board \"{rng.below(4)}\"]\n", "")
  expect parse_file(samples.with_other_line_ends(text, edit rng)) == parse_file(text)
}

test "a quote that's lost or added before a deal never hides it in silence" (seed: u64) {
  var rng = random.new(seed), tags = List<Text>()
  others: List<Text> = [`[Event "12\" Cup"]`, `[Site "C:\\"]`, `[Dealer "N"]`, `[North ""]`]
  for _ in 0..rng.below(3) { tags.push(others[rng.below(others.size)]) }
  gaps: List<Text> = ["", " ", "\t "]
  tags.insert(rng.below(tags.size + 1), "[Board \"2\"]")
  var before = tags.join(gaps[rng.below(3)]).into_bytes()
  places = List.filled_by(before.size, at => at).filter(at => before[at] is '"' | '\\')
  match rng.below(3) {
    0 => _ = before.remove(places[rng.below(places.size)])
    1 => before.insert(places[rng.below(places.size)], '\\')
    else => before.insert(rng.below(before.size + 1), '"')
  }

  name = if rng.below(2) == 0 { "Deal" } else { "dEAL" }
  deal = deal_tag(2).replace("Deal ", "{gaps[rng.below(3)]}{name}{gaps[rng.below(3)]}")
  end = if rng.below(2) == 0 { "\n" } else { "\n\n" }
  contents = parse_file(concat([
    "[Board \"1\"] {deal_tag(1)}{end}",
    before,
    "{deal}{end}[Board \"7\"] {deal_tag(3)}{end}[Board \"9\"] {deal_tag(4)}",
  ]))

  // The second deal is a board or one problem.
  line = 1 + end.size
  is_read = contents.boards.any(board => board.line == line)

  // A quote in the middle of "Dealer" makes another Deal tag, which is a problem of its own.
  problems = Int(not is_read) + Int(before.contains("[Deal\""))
  expect contents.problems.map(problem => problem.line) == List.filled(problems, line)

  // The others keep their numbers, unless it's a board that has lost its own tag to the quote.
  takes_next_tag = is_read and end == "\n" and not outline(before).contains("has no Deal tag")
  expect contents.boards.filter(board => board.line != line).map(board => board.number)
    == if takes_next_tag { [1, 9, 10] } else { [1, 7, 9] }
}

test "a deal whose Board tag is lost to a stray quote is read like one that never had any" {
  rest = "{deal_tag(1)}{each("\n", "\n\n")}[Board \"7\"] {deal_tag(2)}"
  expect outline(`[B"oard "2"] [Event "12\" Cup"]` + rest) == outline(rest)
}

test "a hidden deal is its own game's one problem, and takes a number" {
  (stray, hidden) = (
    each(`[Site "C:\Bridge\"]`, `[Event "12" Cup"]`),
    "a stray quote earlier on this line hides its deal",
  )
  expect outline("[Board \"4\"]\n{stray} {deal_tag(1)}\n{deal_tag(2)}") == "5@3, 2: {hidden}"
  expect outline("{deal_tag(1)} {stray} {deal_tag(2)} \" {deal_tag(3)}") == "1@1, 3@1, 1: {hidden}"
}

test "a string that only speaks of a Deal tag hides none" {
  tag = each(`[Event "A new [deal"]`, `[Event "see [Deal \"N:\"]"]`, `[Site "C:\"] [Dealer "N"]`)
  expect outline("{tag}\n{deal_tag(1)}") == "1@2"
}
