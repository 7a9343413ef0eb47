// Checking only the planned boards that --boards chooses. For its effect on twins, see twins.tests.
import random
import server/scenarios { CommandResult, run_command, write_file }
import ../main { with_tool }
import ../model { PlainRules }
import ../samples
import ./deal_files { DealFile, SavedBoard, pbn_text, records_of, tonight, wandering_numbers }
import ./pairs { pairs_in, plain_pairs }

test "the boards that were played and archived can be skipped" with scenarios {
  with_tool(() => {
    write_file("event.pbn", pbn_text(1, [
      "N:975.AJ95.QJ9.AQ9 J8643.63.52.J652 AK2.KQT4.AKT6.KT QT.872.8743.8743",
      "N:T542.AQ2.75.AQ86 Q986.KT7.642.K72 3.J863.QJT3.JT54 AKJ7.954.AK98.93",
      "N:JT9.KQT.Q73.AT76 AQ74.AJ62.J52.85 863.54.K4.KQJ432 K52.9873.AT986.9",
      "N:T843.52.T97643.A AQ7.A873.AJ5.843 KJ96.K64.Q.KJ975 52.QJT9.K82.QT62",
    ]))
    write_file("past/afternoon.pbn", pbn_text(1, [
      "N:975.AJ95.QJ9.AQ9 J8643.63.52.J652 AK2.KQT4.AKT6.KT QT.872.8743.8743",
      "N:T542.AQ2.75.AQ86 Q986.KT7.642.K72 3.J863.QJT3.JT54 AKJ7.954.AK98.93",
    ]))
    write_file("past/notes.txt", "Pairs final\n")
    stdout = """
      Checked 2 planned boards and 2 archived boards.
      Skipped 2 planned boards not chosen by --boards.
      Passed over 1 file not named *.pbn, *.lin, *.dup or *.bri.
      No repeats.

      """
    expect run_command("event.pbn -a past --boards 3-4") == CommandResult { exit_code: 0, stdout }
  })
}

test "a run covers only chosen boards, which keep their numbers and lines" with scenarios {
  with_tool(() => {
    write_file("tonight.pbn", pbn_text(1, [
      "N:975.AJ95.QJ9.AQ9 J8643.63.52.J652 AK2.KQT4.AKT6.KT QT.872.8743.8743",
      "N:T542.AQ2.75.AQ86 Q986.KT7.642.K72 3.J863.QJT3.JT54 AKJ7.954.AK98.93",
      "N:K52.9873.AT986.9 JT9.KQT.Q73.AT76 AQ74.AJ62.J52.85 863.54.K4.KQJ432",
      "N:T843.52.T97643.A AQ7.A873.AJ5.843 KJ96.K64.Q.KJ975 52.QJT9.K82.QT62",
      "N:KJ53.A8.KQ62.KJT AT942.76.T9743.9 87.KJT52.A85.Q42 Q6.Q943.J.A87653",
    ]))
    write_file("past.pbn", pbn_text(11, [
      "N:975.AJ95.QJ9.AQ9 J8643.63.52.J652 AK2.KQT4.AKT6.KT QT.872.8743.8743",
      "N:T542.AQ2.75.AQ86 Q986.KT7.642.K72 3.J863.QJT3.JT54 AKJ7.954.AK98.93",
      "N:JT9.KQT.Q73.AT76 AQ74.AJ62.J52.85 863.54.K4.KQJ432 K52.9873.AT986.9",
      "N:T843.52.T97643.A AQ7.A873.AJ5.843 KJ96.K64.Q.KJ975 52.QJT9.K82.QT62",
      "N:KJ53.A8.KQ62.KJT AT942.76.T9743.9 87.KJT52.A85.Q42 Q6.Q943.J.A87653",
    ]))
    stdout = """
      EXACT REPEATS: all 52 cards match

      tonight.pbn boards 2-4 repeat past.pbn boards 12-14, a run of 3
        exact: board 2 (line 5) is board 12 (line 5) unchanged
        exact: board 3 (line 8) is board 13 (line 8) with these changes
          seats: North to East, East to South, South to West, West to North
        exact: board 4 (line 11) is board 14 (line 11) unchanged

      Checked 3 planned boards and 5 archived boards.
      Skipped 2 planned boards not chosen by --boards.
      Planned boards that repeat exactly: 3

      """
    expect run_command("tonight.pbn --boards 2-4 -a past.pbn")
      == CommandResult { exit_code: 1, stdout }
  })
}

test "boards are chosen in every planned file, and aren't compared with skipped ones"
    with scenarios {
  with_tool(() => {
    write_file("a.pbn", pbn_text(8, [
      "N:AJ87632.KT.AKT6. Q9.8762.Q753.Q42 KT4.AQ94.4.AK983 5.J53.J982.JT765",
      "N:AJ87632.KT.AKT6. Q9.8762.Q753.Q42 KT4.AQ94.4.AK983 5.J53.J982.JT765",
      "N:KT85.Q985.A.J652 J42.762.KJT72.AK AQ93.KJ43.43.QT7 76.AT.Q9865.9843",
    ]))
    write_file("b.lin", concat([
      "qx|o9|md|3SJ42H762DKJT72CAK,SAQ93HKJ43D43CQT7,S76HATDQ9865C9843,|rh||ah|Board 9|sv|o|pg||\n",
      "qx|o10|md|4SAJ74HQ4DKCAT7532,SK653HKT7DJT652C4,SQT2H652DQ87CKQ96,|rh||ah|Board 10|sv|o|pg||\n",
      "qx|o11|md|1SAJ74HQ4DKCAT7532,SK653HKT7DJT652C4,SQT2H652DQ87CKQ96,|rh||ah|Board 11|sv|o|pg||\n",
    ]))
    stdout = """
      EXACT REPEATS: all 52 cards match

      b.lin board 9 repeats a.pbn board 10
        exact: board 9 (line 1) is board 10 (line 8) with these changes
          seats: North to East, East to South, South to West, West to North

      Checked 4 planned boards and 0 archived boards.
      Skipped 2 planned boards not chosen by --boards.
      Planned boards that repeat exactly: 1

      """
    expect run_command("a.pbn b.lin --boards 9-10") == CommandResult { exit_code: 1, stdout }
  })
}

test "a single number chooses one board, which keeps its record" with scenarios {
  with_tool(() => {
    write_file("tonight.dup", records_of(156, [
      "020307142226273441424548520108101113182021303343445004051617192329323637464749",
      "060711121617202426272830360304051314152329323538424502080918192225343743465052",
    ]))
    write_file("past.pbn", pbn_text(5, [
      "N:KQ8.A62.A7.KQ962 A7542.T87.J8.JT4 JT.QJ95.Q954.875 963.K43.KT632.A3",
      "N:9842.QJ842.AKJ5. QJT3.AK5.Q963.Q9 K76.T963.74.J842 A5.7.T82.AKT7653",
    ]))
    stdout = """
      NEAR REPEATS: these match only if cards from 2 to 9 are ignored

      tonight.dup board 2 repeats past.pbn board 6
        near: board 2 (record 2) is board 6 (line 5) with these changes
          low cards: S3 East to North, S2 North to East

      Checked 1 planned board and 2 archived boards.
      Skipped 1 planned board not chosen by --boards.
      Planned boards that repeat exactly: 0
      Planned boards that repeat only if cards from 2 to 9 are ignored: 1

      """
    expect run_command("tonight.dup -a past.pbn -l 9 --boards 2")
      == CommandResult { exit_code: 1, stdout }
  })
}

test "a skipped board parts the chosen ones on either side of it" with scenarios {
  with_tool(() => {
    write_file("tonight.pbn", concat([
      pbn_text(1, ["N:6.AT864.T9.T9832 AKQ92.J5.AK72.Q5 JT853.K.QJ63.AK4 74.Q9732.854.J76"]),
      pbn_text(30, ["N:Q42.KJT2.62.A874 976.753.A95.KQ93 JT853.AQ8.J8.JT5 AK.964.KQT743.62"]),
      pbn_text(2, ["N:AK852.5.J9874.Q4 QT6.AQJT62.A.K83 J73.K84.KQ32.AJ7 94.973.T65.T9652"]),
    ]))
    write_file("past.pbn", pbn_text(1, [
      "N:6.AT864.T9.T9832 AKQ92.J5.AK72.Q5 JT853.K.QJ63.AK4 74.Q9732.854.J76",
      "N:AK852.5.J9874.Q4 QT6.AQJT62.A.K83 J73.K84.KQ32.AJ7 94.973.T65.T9652",
    ]))
    stdout = """
      EXACT REPEATS: all 52 cards match

      tonight.pbn board 1 repeats past.pbn board 1
        exact: board 1 (line 2) is board 1 (line 2) unchanged

      tonight.pbn board 2 repeats past.pbn board 2
        exact: board 2 (line 8) is board 2 (line 5) unchanged

      Checked 2 planned boards and 2 archived boards.
      Skipped 1 planned board not chosen by --boards.
      Planned boards that repeat exactly: 2

      """
    expect run_command("tonight.pbn -a past.pbn --boards 1-24")
      == CommandResult { exit_code: 1, stdout }
  })
}

test "a large file's boards are chosen by the numbers that they're shown with" with scenarios {
  with_tool(() => {
    export = samples.large_export([1, 2, 3, 2])
    write_file("large.pbn", each(export, export.replace("[Board ", "[Round ")))
    run = run_command("large.pbn -a old.pbn --boards 3-4")
    expect run.stdout.lines().filter(line => not line.is_empty() and not line.starts_with(" ")) == [
      "EXACT REPEATS: all 52 cards match",
      "large.pbn board 3 repeats old.pbn board 3",
      "large.pbn board 4 repeats old.pbn board 2",
      "Checked 2 planned boards and 3 archived boards.",
      "Skipped 2 planned boards not chosen by --boards.",
      "Planned boards that repeat exactly: 2",
    ]
  })
}

test "a range may reach beyond a file's boards" with scenarios {
  with_tool(() => {
    write_file("tonight.pbn", pbn_text(1, [
      "N:975.AJ95.QJ9.AQ9 J8643.63.52.J652 AK2.KQT4.AKT6.KT QT.872.8743.8743",
      "N:T542.AQ2.75.AQ86 Q986.KT7.642.K72 3.J863.QJT3.JT54 AKJ7.954.AK98.93",
    ]))
    write_file("past.pbn", pbn_text(1, [
      "N:9843.JT43.K852.T KJT5.872.Q.98532 62.AKQ65.6.AQJ76 AQ7.9.AJT9743.K4",
    ]))
    stdout = """
      Checked 2 planned boards and 1 archived board.
      No repeats.

      """
    expect run_command("--boards 1-36 tonight.pbn -a past.pbn")
      == CommandResult { exit_code: 0, stdout }
  })
}

test "a range that runs backward is refused" with scenarios {
  with_tool(() => {
    write_file("tonight.pbn", pbn_text(3, [
      "N:975.AJ95.QJ9.AQ9 J8643.63.52.J652 AK2.KQT4.AKT6.KT QT.872.8743.8743",
      "N:T542.AQ2.75.AQ86 Q986.KT7.642.K72 3.J863.QJT3.JT54 AKJ7.954.AK98.93",
    ]))
    stderr = "repeats: --boards must be a whole number, or FROM-TO with FROM no greater than TO (see --help)\n"
    expect run_command("tonight.pbn --boards 4-3") == CommandResult { exit_code: 2, stderr }
  })
}

test "it's a problem if boards are skipped and none is chosen" with scenarios {
  with_tool(() => {
    write_file("tonight.pbn", pbn_text(1, [
      "N:975.AJ95.QJ9.AQ9 J8643.63.52.J652 AK2.KQT4.AKT6.KT QT.872.8743.8743",
      "N:T542.AQ2.75.AQ86 Q986.KT7.642.K72 3.J863.QJT3.JT54 AKJ7.954.AK98.93",
    ]))
    write_file("past.pbn", pbn_text(25, [
      "N:975.AJ95.QJ9.AQ9 J8643.63.52.J652 AK2.KQT4.AKT6.KT QT.872.8743.8743",
    ]))
    stdout = """
      Checked 0 planned boards and 1 archived board.
      Skipped 2 planned boards not chosen by --boards.
      THE CHECK IS INCOMPLETE: 1 problem in reading the deals.

      """
    stderr = "repeats: no planned board is chosen by --boards\n"
    expect run_command("tonight.pbn -a past.pbn --boards 25-48")
      == CommandResult { exit_code: 2, stdout, stderr }
  })
}

test "no board being chosen is one problem for the whole plan, and only if some were skipped"
    with scenarios {
  with_tool(() => {
    expect run_command("old.pbn fresh.pbn --boards 4").stderr
      == "repeats: no planned board is chosen by --boards\n"
    expect run_command("old.pbn fresh.pbn --boards 3").exit_code == 0

    write_file("empty.pbn", "")
    expect run_command("empty.pbn --boards 3") == run_command("empty.pbn")
  })
}

test "a board that can't be read rules out the all-clear, even outside the range" with scenarios {
  with_tool(() => {
    write_file("event.pbn", pbn_text(1, [
      tonight[0].replace_first("A", "K"),
      tonight[1],
      tonight[2],
    ]))
    run = run_command("event.pbn --boards 3")
    expect run.exit_code == 2 and run.stderr.starts_with("repeats: event.pbn:2: board 1: ")
    expect run.stdout == """
      Checked 1 planned board and 0 archived boards.
      Skipped 1 planned board not chosen by --boards.
      THE CHECK IS INCOMPLETE: 1 problem in reading the deals.

      """
  })
}

fn write_related(name: Str, seed: u64, edit rng: random.Rng) -> List<SavedBoard> {
  deals = samples.related_deals(seed, edit rng) + [samples.base_deal(seed)]
  file = DealFile { name, deals, numbers: wandering_numbers(rng.below(3), deals.size, edit rng) }
  file.write()
  file.boards()
}

test "the chosen boards have just the pairs, runs and counts that the plain version finds" (
  seed: u64,
) with scenarios {
  with_tool(() => {
    var rng = random.new(seed)
    planned = write_related("a", seed, edit rng) + write_related("b", seed, edit rng)
    archived = write_related("past", seed, edit rng)
    from = rng.below(8)
    to = from + rng.below(10)
    (options, rules) = [
      ("", PlainRules { rotates_seats: true, exchanges_suits: true, low_ranks: 0 }),
      (
        "--fixed-seats -l 9",
        PlainRules { rotates_seats: false, exchanges_suits: true, low_ranks: 8 },
      ),
      (
        "--fixed-suits -l K",
        PlainRules { rotates_seats: true, exchanges_suits: false, low_ranks: 12 },
      ),
    ][rng.below(3)]

    chosen = planned.filter(board => board.number >= from and board.number <= to)
    pairs = plain_pairs(chosen, archived, rules)
    run = run_command("a --boards {from}-{to} b -a past {options}".trim())
    lines = run.stdout.lines()
    expect pairs_in(run.stdout).sorted() == pairs.map(pair => pair.shown()).sorted()
    expect lines.count(line => line.starts_with("a board") or line.starts_with("b board"))
      == pairs.count(pair => not pairs.any(before => pair.follows(before)))

    skipped = planned.size - chosen.size
    expect run.stdout.contains("Checked {chosen.size} planned board")
    expect run.stdout.contains(" and {archived.size} archived board")
    expect run.stdout.contains(".\nSkipped {skipped} planned board") == (skipped > 0)
    exact =
      chosen.count(board => pairs.any(pair => pair.planned == board and pair.label == "exact"))
    expect run.stdout.contains("repeat exactly: {exact}\n") == (not pairs.is_empty())
    expect run.exit_code == if chosen.is_empty() { 2 } else if pairs.is_empty() { 0 } else { 1 }
  })
}
