// Damaged PBN files, through the command and through the reader alone. After any damage at all come
// comments that aren't closed, UTF-16, cuts, zero bytes and stray quotes, in that order.
import random
import server/scenarios { CommandResult, run_command, write_file }
import ../cards { Layout }
import ../contents { Contents }
import ../main { with_tool }
import ../model { shuffled_deal }
import ../pbn { outline, read_pbn }
import ../samples { deal_tag, export_of }
import ./deal_files { pbn_text }

test "what can't be read is a problem, and the other boards are still read" {
  good = deal_tag(1)
  expect outline("[Board \"4\"]\n\n{good}") == "5@3, 1: board 4 has no Deal tag"
  expect outline("[Deal \"N:\n{good}") == "2@2, 1: board 1: the deal isn't in quotes"
  expect outline("{good}\n[Deal \"N:\"]\n[Deal \"#\"]")
    == "1@1, 2: board 2: the deal has 0 hands, not 4, "
      + "3: board 3: the deal doesn't begin with N:, E:, S: or W:"
  expect outline("{good}\n\{ oops\n{good}")
    == "1@1, 2: this comment is never closed, so the rest of the file is unread"
}

test "one damaged byte never loses a board in silence" (position: u16, new_byte: u8) {
  var text = "[Board \"1\"]\n{deal_tag(1)}\n\n[Board \"2\"]\n{deal_tag(2)}\n".into_bytes()
  text[Int(position) % text.size] = new_byte
  contents = read_pbn(text)
  expect contents.boards.size == 2 or not contents.problems.is_empty()
}

fn has_all_or_a_problem(text: [u8], deals: [Layout]) -> Bool {
  contents = read_pbn(text)
  not contents.problems.is_empty()
    or deals.all(layout => contents.boards.any(board => board.deal.layout == layout))
}

test "a damaged remark never hides a deal in silence" (seed: u64) {
  var rng = random.new(seed)
  written = samples.remarked_games(edit rng)
  for at, line in written.lines {
    if line.starts_with("[Deal ") { continue }
    var damaged = copy written
    damaged.lines[at].truncate(rng.below(line.size + 1))
    expect has_all_or_a_problem(damaged.text(edit rng), written.deals)
  }
}

test "a comment that lacks its closing brace can't hide deals up to the next one's" with scenarios {
  with_tool(() => {
    write_file(
      "notes.pbn",
      [
        pbn_text(1, [shuffled_deal(1).written()]),
        "\{ 3NT makes )\n\n",
        pbn_text(1, [shuffled_deal(5).written()]),
        "\{ a flat board }\n",
      ].join(""),
    )
    run = run_command("fresh.pbn -a notes.pbn")
    expect run.exit_code == 2
    expect run.stderr.starts_with("repeats: notes.pbn:4: this comment is never closed")
  })
}

test "the deals before a comment that's never closed are checked" with scenarios {
  with_tool(() => {
    write_file("tonight.pbn", pbn_text(1, [
      "N:KT85.Q985.A.J652 J42.762.KJT72.AK AQ93.KJ43.43.QT7 76.AT.Q9865.9843",
      "N:QT2.652.Q87.KQ96 98.AJ983.A943.J8 AJ74.Q4.K.AT7532 K653.KT7.JT652.4",
    ]))
    write_file("past.pbn", concat([
      "[Board \"1\"]\n",
      "[Deal \"N:KT85.Q985.A.J652 J42.762.KJT72.AK AQ93.KJ43.43.QT7 76.AT.Q9865.9843\"]\n\n",
      "\{ 3NT makes\n\n",
      "[Board \"2\"]\n",
      "[Deal \"N:QT2.652.Q87.KQ96 98.AJ983.A943.J8 AJ74.Q4.K.AT7532 K653.KT7.JT652.4\"]\n\n",
      "\{ A flat board }\n",
    ]))
    stdout = """
      EXACT REPEATS: all 52 cards match

      tonight.pbn board 1 repeats past.pbn board 1
        exact: board 1 (line 2) is board 1 (line 2) unchanged

      Checked 2 planned boards and 1 archived board.
      Planned boards that repeat exactly: 1
      THE CHECK IS INCOMPLETE: 1 problem in reading the deals.

      """
    stderr =
      "repeats: past.pbn:4: this comment is never closed, so the rest of the file is unread\n"
    expect run_command("tonight.pbn -a past.pbn") == CommandResult { exit_code: 2, stdout, stderr }
  })
}

test "a comment may have a deal or a second opening brace, but with both it isn't closed" {
  (tag, unclosed) =
    (deal_tag(1), "1: this comment is never closed, so the rest of the file is unread")
  expect outline("\{ a deal \{ [Dealer \"N\"] [Board \"3\"] }{tag}") == "1@1"
  expect outline("\{ {tag} \{ }{tag}") == unclosed
  expect outline("\{ \{ [ deal\"#\"] }{tag}") == unclosed
  expect outline("\{ [\u{0}D\u{0} \{ }{tag}") == unclosed
}

test "a session that was added to a file in UTF-16 makes the check incomplete" with scenarios {
  with_tool(() => {
    added = pbn_text(1, [shuffled_deal(5).written()]).bytes.flat_map(byte => [byte, 0])
    write_file("all.pbn", concat([pbn_text(1, [shuffled_deal(1).written()]), added]))
    expect run_command("fresh.pbn -a all.pbn") == CommandResult {
      exit_code: 2,
      stdout: "Checked 2 planned boards and 1 archived board.\n"
        + "THE CHECK IS INCOMPLETE: 1 problem in reading the deals.\n",
      stderr: "repeats: all.pbn:4: this looks like UTF-16, so the rest of the file is unread\n",
    }
  })
}

test "a session in UTF-16 is one problem, at its first tag, and the deals before it are checked"
    with scenarios {
  with_tool(() => {
    write_file("tonight.pbn", pbn_text(1, [
      "N:KQ8.A62.A7.KQ962 A7542.T87.J8.JT4 JT.QJ95.Q954.875 963.K43.KT632.A3",
      "N:9842.QJ842.AKJ5. QJT3.AK5.Q963.Q9 K76.T963.74.J842 A5.7.T82.AKT7653",
    ]))
    added = concat([
      "% PBN 2.1\n",
      "[Board \"2\"]\n",
      "[Deal \"N:9842.QJ842.AKJ5. QJT3.AK5.Q963.Q9 K76.T963.74.J842 A5.7.T82.AKT7653\"]\n\n",
    ])
    write_file("past.pbn", concat([
      "[Board \"1\"]\n",
      "[Deal \"N:KQ8.A62.A7.KQ962 A7542.T87.J8.JT4 JT.QJ95.Q954.875 963.K43.KT632.A3\"]\n\n",
      added.flat_map(byte => [byte, 0]),
    ]))
    stdout = """
      EXACT REPEATS: all 52 cards match

      tonight.pbn board 1 repeats past.pbn board 1
        exact: board 1 (line 2) is board 1 (line 2) unchanged

      Checked 2 planned boards and 1 archived board.
      Planned boards that repeat exactly: 1
      THE CHECK IS INCOMPLETE: 1 problem in reading the deals.

      """
    stderr = "repeats: past.pbn:5: this looks like UTF-16, so the rest of the file is unread\n"
    expect run_command("tonight.pbn -a past.pbn") == CommandResult { exit_code: 2, stdout, stderr }
  })
}

test "a file in UTF-16 or UTF-32 is one problem, at its first tag" (seed: u64) {
  var rng = random.new(seed)
  line_end = each("\n", "\r\n", "\r")
  text = samples.encoded("% PBN 2.1\n\n{deal_tag(1)}\n".replace("\n", line_end), edit rng)
  expect outline(text)
    == if text.has(0) {
      "3: this looks like UTF-16, so the rest of the file is unread"
    } else {
      "1@3"
    }
}

test "joining files never loses a deal in silence, whatever their encodings" (seed: u64) {
  var rng = random.new(seed), text = deal_tag(1).into_bytes() + ['\n'], deals = List<Layout>()
  for _ in 0..=rng.below(3) {
    written = samples.remarked_games(edit rng)
    text.append(samples.encoded(written.text(edit rng), edit rng))
    deals.extend(written.deals)
  }

  expect has_all_or_a_problem(text, deals)
}

test "a file that ends inside a tag makes the check incomplete" with scenarios {
  with_tool(() => {
    write_file("tonight.pbn", pbn_text(1, [
      "N:Q42.KJT2.62.A874 976.753.A95.KQ93 JT853.AQ8.J8.JT5 AK.964.KQT743.62",
    ]))
    write_file("past.pbn", concat([
      "[Event \"Monday pairs\"]\n",
      "[Board \"1\"]\n",
      "[Deal \"N:6.AT864.T9.T9832 AKQ92.J5.AK72.Q5 JT853.K.QJ63.AK4 74.Q9732.854.J76\"]\n\n",
      "[Event \"Monday pairs\"]\n",
      "[Board \"2\"]\n",
      "[Deal \"N:AK852.5.J9874.Q4 QT6.AQJT62.A.K83 J73.K84.KQ32.AJ7 94.973.T65.T9652\"]\n\n",
      "[Event \"Monday pa",
    ]))
    stdout = """
      Checked 1 planned board and 2 archived boards.
      THE CHECK IS INCOMPLETE: 1 problem in reading the deals.

      """
    stderr = "repeats: past.pbn:9: the file ends inside this tag\n"
    expect run_command("tonight.pbn -a past.pbn") == CommandResult { exit_code: 2, stdout, stderr }
  })
}

test "a Deal tag that's cut after its closing quote is a problem, and is still checked"
    with scenarios {
  with_tool(() => {
    write_file("tonight.pbn", pbn_text(1, [
      "N:6.AT864.T9.T9832 AKQ92.J5.AK72.Q5 JT853.K.QJ63.AK4 74.Q9732.854.J76",
      "N:AK852.5.J9874.Q4 QT6.AQJT62.A.K83 J73.K84.KQ32.AJ7 94.973.T65.T9652",
    ]))
    write_file("past.pbn", concat([
      "[Board \"7\"]\n",
      "[Deal \"N:6.AT864.T9.T9832 AKQ92.J5.AK72.Q5 JT853.K.QJ63.AK4 74.Q9732.854.J76\"]\n\n",
      "[Board \"8\"]\n",
      "[Deal \"N:AK852.5.J9874.Q4 QT6.AQJT62.A.K83 J73.K84.KQ32.AJ7 94.973.T65.T9652\"",
    ]))
    stdout = """
      EXACT REPEATS: all 52 cards match

      tonight.pbn boards 1-2 repeat past.pbn boards 7-8, a run of 2
        exact: board 1 (line 2) is board 7 (line 2) unchanged
        exact: board 2 (line 5) is board 8 (line 5) unchanged

      Checked 2 planned boards and 2 archived boards.
      Planned boards that repeat exactly: 2
      THE CHECK IS INCOMPLETE: 1 problem in reading the deals.

      """
    stderr = "repeats: past.pbn:5: the file ends inside this tag\n"
    expect run_command("tonight.pbn -a past.pbn") == CommandResult { exit_code: 2, stdout, stderr }
  })
}

test "a file can be cut off anywhere" {
  text = "% a\n[Board \"1\"] \{ b }\n[Site \"\\\"\"] ; c\n{deal_tag(1)}"
  size = each(0..text.size)
  expect read_pbn(text.bytes[..size]).boards.size == Int(size == text.size - 1)
}

test "a bracket in a comment or a string, or with a bracket or a line end after it, isn't cut" {
  last =
    each("; see [1", "% see [1", "\{ see [1 }", `"see [1`, `[Site "C:\"]`, "[Site\n", "[Site\r")
  expect outline("{deal_tag(1)}\n{last}") == "1@1"
}

test "a file that's cut short never hides the deals of one that's added to it" (seed: u64) {
  var rng = random.new(seed)
  (first, added) =
    (samples.remarked_games(edit rng).text(edit rng), samples.remarked_games(edit rng))
  text = "{first.first_bytes(rng.below(first.size))}\n{added.text(edit rng)}"
  expect has_all_or_a_problem(text, added.deals)
}

// A CR that has lost its LF still ends a line.
fn problems_on_last_line_of(start: [u8], line_end: Str, contents: Contents) -> Int {
  contents.problems.count(
    problem => problem.location == 1 + start.count(byte => byte == line_end[0])
  )
}

// Whether each deal that's still written out like this is among the boards.
fn has_each_written_as(form: fn(Text) -> Text, text: [u8], contents: Contents) -> Bool {
  [u64(1), 2, 3].all(seed => {
    dealt = model.shuffled_deal(seed)
    not text.contains(form(dealt.written(Int(seed))))
      or contents.boards.any(board => board.deal.layout == samples.packed(dealt))
  })
}

test "a cut inside any tag is one problem on its line, and loses no deal before it" {
  line_end = each("\n", "\r\n", "\r")
  whole = export_of([1, 2, 3]).replace("\n", line_end)
  for size in 1..whole.size {
    text = whole[..size]
    contents = read_pbn(text)
    expect has_each_written_as(deal => "[Deal \"{deal}\"", text, contents)
    if text.count(byte => byte == '[') > text.count(byte => byte == ']') {
      expect problems_on_last_line_of(text, line_end, contents) == 1
    } else {
      expect contents.problems.all(problem => problem.message.ends_with("has no Deal tag"))
    }
  }
}

test "zero bytes make the check incomplete, and the deals after them are checked" with scenarios {
  with_tool(() => {
    write_file("tonight.pbn", pbn_text(1, [
      "N:AKJT53.6.JT54.53 94.AKQ532.AQ93.Q 86.JT.86.AT87642 Q72.9874.K72.KJ9",
      "N:T82.J85432.K.T53 A3..JT9872.AJ974 765.AT76.Q65.KQ2 KQJ94.KQ9.A43.86",
    ]))
    write_file("past.pbn", concat([
      "[Event \"Monday pairs\"]\n",
      "[Board \"1\"]\n",
      "[Deal \"N:9843.JT43.K852.T KJT5.872.Q.98532 62.AKQ65.6.AQJ76 AQ7.9.AJT9743.K4\"]\n\n",
      "[Event \"Mon",
      List.filled(64, u8(0)),
      "airs\"]\n",
      "[Board \"3\"]\n",
      "[Deal \"N:T82.J85432.K.T53 A3..JT9872.AJ974 765.AT76.Q65.KQ2 KQJ94.KQ9.A43.86\"]\n\n",
    ]))
    stdout = """
      EXACT REPEATS: all 52 cards match

      tonight.pbn board 2 repeats past.pbn board 3
        exact: board 2 (line 5) is board 3 (line 7) unchanged

      Checked 2 planned boards and 2 archived boards.
      Planned boards that repeat exactly: 1
      THE CHECK IS INCOMPLETE: 1 problem in reading the deals.

      """
    stderr = "repeats: past.pbn:5: this line has a zero byte, so the file may be damaged\n"
    expect run_command("tonight.pbn -a past.pbn") == CommandResult { exit_code: 2, stdout, stderr }
  })
}

test "zero bytes anywhere are a problem on their line, and lose no deal outside them" {
  (line_end, zeros) = (each("\n", "\r\n", "\r"), each(1, 3, 64, 1000))
  whole = export_of([1, 2, 3]).replace("\n", line_end)
  for start in 0..whole.size {
    var text = copy whole
    text[start..].first_items(zeros).fill(0)
    contents = read_pbn(text)
    expect has_each_written_as(deal => "{line_end}[Deal \"{deal}\"]", text, contents)
    expect problems_on_last_line_of(text[..start], line_end, contents) >= 1
  }
}

test "a file's zero bytes are one problem, unless the first is on a line that has another" {
  zeros = "this line has a zero byte, so the file may be damaged"
  expect outline("{deal_tag(1)}\n\{\n\u{0}}\n; \u{0}\n{deal_tag(2)}") == "1@1, 2@5, 3: {zeros}"
  expect outline("\u{0}\n[Event") == "2: the file ends inside this tag, 1: {zeros}"
  expect outline("[Event \"Mon\u{0}\u{0}") == "1: the file ends inside this tag"
}

test "a stray quote that hides a deal is one problem, and later lines are read" with scenarios {
  with_tool(() => {
    write_file("tonight.pbn", concat([
      "[Board \"1\"] [Deal \"N:A932.KJT4.AT742. KT6.Q63.Q653.987 54.A98.K98.KJ542 QJ87.752.J.AQT63\"]\n\n",
      "[Site \"C:\\Bridge\\\"] [Board \"2\"] [Deal \"N:98653.K2.J976.T6 QJ.AQ94.T832.AK9 K4.87653.AK5.Q32 AT72.JT.Q4.J8754\"]\n\n",
      "[Board \"3\"] [Deal \"N:9.QT75.Q986.AK62 AJ84.A963.743.85 KT53.J82.AT.JT73 Q762.K4.KJ52.Q94\"]\n",
    ]))
    write_file("past.pbn", pbn_text(1, [
      "N:98653.K2.J976.T6 QJ.AQ94.T832.AK9 K4.87653.AK5.Q32 AT72.JT.Q4.J8754",
      "N:9.QT75.Q986.AK62 AJ84.A963.743.85 KT53.J82.AT.JT73 Q762.K4.KJ52.Q94",
    ]))
    stdout = """
      EXACT REPEATS: all 52 cards match

      tonight.pbn board 3 repeats past.pbn board 2
        exact: board 3 (line 5) is board 2 (line 5) unchanged

      Checked 2 planned boards and 2 archived boards.
      Planned boards that repeat exactly: 1
      THE CHECK IS INCOMPLETE: 1 problem in reading the deals.

      """
    stderr = "repeats: tonight.pbn:3: a stray quote earlier on this line hides its deal\n"
    expect run_command("tonight.pbn -a past.pbn") == CommandResult { exit_code: 2, stdout, stderr }
  })
}

test "a stray quote on a line with no Deal tag is no problem, and nor is a last comment"
    with scenarios {
  with_tool(() => {
    write_file("tonight.pbn", concat([
      "[Event \"12\" Cup\"]\n",
      "[Board \"1\"]\n",
      "[Deal \"N:AJT62.83.KJ5.AJ7 953.Q94.T864.T64 K7.T7.A93.KQ9853 Q84.AKJ652.Q72.2\"]\n",
      "[Site \"C:\\Bridge\\\"]",
    ]))
    write_file("past.pbn", concat([
      "[Board \"4\"]\r\r\n",
      "[Deal \"N:KT54.KT.K75.JT93 982.A4.T98.AQ752 763.J9753.Q43.K8 AQJ.Q862.AJ62.64\"]\r\r\n\r\r\n",
      "[Board \"5\"]\r\n",
      "[Deal \"N:AJT62.83.KJ5.AJ7 953.Q94.T864.T64 K7.T7.A93.KQ9853 Q84.AKJ652.Q72.2\"]\r\n\r\n",
      "; see [1",
    ]))
    stdout = """
      EXACT REPEATS: all 52 cards match

      tonight.pbn board 1 repeats past.pbn board 5
        exact: board 1 (line 3) is board 5 (line 5) unchanged

      Checked 1 planned board and 2 archived boards.
      Planned boards that repeat exactly: 1

      """
    expect run_command("tonight.pbn -a past.pbn") == CommandResult { exit_code: 1, stdout }
  })
}

test "a hidden deal is its own game's one problem, and takes a number" {
  (stray, hidden) = (
    each(`[Site "C:\Bridge\"]`, `[Event "12" Cup"]`),
    "a stray quote earlier on this line hides its deal",
  )
  expect outline("[Board \"4\"]\n{stray} {deal_tag(1)}\n{deal_tag(2)}") == "5@3, 2: {hidden}"
  expect outline("{deal_tag(1)} {stray} {deal_tag(2)} \" {deal_tag(3)}") == "1@1, 3@1, 1: {hidden}"
}

test "a string that only speaks of a Deal tag hides none" {
  tag = each(`[Event "A new [deal"]`, `[Event "see [Deal \"N:\"]"]`, `[Site "C:\"] [Dealer "N"]`)
  expect outline("{tag}\n{deal_tag(1)}") == "1@2"
}

test "a quote that's lost or added before a deal never hides it in silence" (seed: u64) {
  var rng = random.new(seed), tags = List<Text>()
  others: List<Text> = [`[Event "12\" Cup"]`, `[Site "C:\\"]`, `[Dealer "N"]`, `[North ""]`]
  for _ in 0..rng.below(3) { tags.push(others[rng.below(others.size)]) }
  gaps: List<Text> = ["", " ", "\t "]
  tags.insert(rng.below(tags.size + 1), "[Board \"2\"]")
  var before = tags.join(gaps[rng.below(3)]).into_bytes()
  places = List.filled_by(before.size, at => at).filter(at => before[at] is '"' | '\\')
  match rng.below(3) {
    0 => _ = before.remove(places[rng.below(places.size)])
    1 => before.insert(places[rng.below(places.size)], '\\')
    else => before.insert(rng.below(before.size + 1), '"')
  }

  name = if rng.below(2) == 0 { "Deal" } else { "dEAL" }
  deal = deal_tag(2).replace("Deal ", "{gaps[rng.below(3)]}{name}{gaps[rng.below(3)]}")
  end = if rng.below(2) == 0 { "\n" } else { "\n\n" }
  contents = read_pbn(concat([
    "[Board \"1\"] {deal_tag(1)}{end}",
    before,
    "{deal}{end}[Board \"7\"] {deal_tag(3)}{end}[Board \"9\"] {deal_tag(4)}",
  ]))

  // The second deal is a board or one problem.
  line = 1 + end.size
  is_read = contents.boards.any(board => board.location == line)

  // A quote in the middle of "Dealer" makes another Deal tag, which is a problem of its own.
  problems = Int(not is_read) + Int(before.contains("[Deal\""))
  expect contents.problems.map(problem => problem.location) == List.filled(problems, line)

  // The others keep their numbers, unless it's a board that has lost its own tag to the quote.
  takes_next_tag = is_read and end == "\n" and not outline(before).contains("has no Deal tag")
  expect contents.boards.filter(board => board.location != line).map(board => board.number)
    == if takes_next_tag { [1, 9, 10] } else { [1, 7, 9] }
}

test "a deal whose Board tag is lost to a stray quote is read like one that never had any" {
  rest = "{deal_tag(1)}{each("\n", "\n\n")}[Board \"7\"] {deal_tag(2)}"
  expect outline(`[B"oard "2"] [Event "12\" Cup"]` + rest) == outline(rest)
}
