// Which repeats are found, and how they're reported.
import random
import server/scenarios { CommandResult, run_command, write_file }
import ../changes { Equivalence }
import ../main { with_tool }
import ../model { shuffled_deal }
import ../samples
import ./deal_files { DealFile, pbn_text, shuffles, write_deals }
import ./pairs { pairs_in, plain_pairs }

test "fresh deals get the all-clear" with scenarios {
  with_tool(() => {
    expect run_command("fresh.pbn -a old.pbn")
      == CommandResult { stdout: "Checked 2 planned boards and 3 archived boards.\nNo repeats.\n" }
  })
}

test "repeats of the archive and of another planned file are reported" with scenarios {
  with_tool(() => {
    write_deals("new.pbn", shuffles([2, 3, 4]))
    stdout = """
      EXACT REPEATS: all 52 cards match

      new.pbn boards 1-2 repeat old.pbn boards 2-3, a run of 2
        exact: board 1 (line 2) is board 2 (line 5) unchanged
        exact: board 2 (line 5) is board 3 (line 8) unchanged

      new.pbn board 3 repeats fresh.pbn board 1
        exact: board 3 (line 8) is board 1 (line 2) unchanged

      Checked 5 planned boards and 3 archived boards.
      Planned boards that repeat exactly: 3

      """
    expect run_command("fresh.pbn new.pbn --archive old.pbn")
      == CommandResult { exit_code: 1, stdout }
  })
}

test "a mirror image is no repeat, and a board with both kinds of match counts as exact"
    with scenarios {
  with_tool(() => {
    write_file("tonight.pbn", pbn_text(1, [
      "N:T843.52.T97643.A AQ7.A873.AJ5.843 KJ96.K64.Q.KJ975 52.QJT9.K82.QT62",
      "N:KJ53.A8.KQ62.KJT AT942.76.T9743.9 87.KJT52.A85.Q42 Q6.Q943.J.A87653",
      "N:AJ87632.KT.AKT6. Q9.8762.Q753.Q42 KT4.AQ94.4.AK983 5.J53.J982.JT765",
    ]))
    write_file("past.pbn", pbn_text(11, [
      "N:T842.52.T97643.A AQ7.A873.AJ5.843 KJ96.K64.Q.KJ975 53.QJT9.K82.QT62",
      "N:KJ53.A8.KQ62.KJT Q6.Q943.J.A87653 87.KJT52.A85.Q42 AT942.76.T9743.9",
      "N:KT.AJ87632.AKT6. 8762.Q9.Q753.Q42 AQ94.KT4.4.AK983 J53.5.J982.JT765",
      "N:KJ96.K64.Q.KJ975 52.QJT9.K82.QT62 T843.52.T97643.A AQ7.A873.AJ5.843",
    ]))
    stdout = """
      EXACT REPEATS: all 52 cards match

      tonight.pbn board 1 repeats past.pbn board 14
        exact: board 1 (line 2) is board 14 (line 11) with these changes
          seats: North to South, East to West, South to North, West to East

      NEAR REPEATS: these match only if cards from 2 to 9 are ignored

      tonight.pbn board 1 repeats past.pbn board 11
        near: board 1 (line 2) is board 11 (line 2) with these changes
          low cards: S3 West to North, S2 North to West

      Checked 3 planned boards and 4 archived boards.
      Planned boards that repeat exactly: 1
      Planned boards that repeat only if cards from 2 to 9 are ignored: 0

      """
    expect run_command("tonight.pbn -a past.pbn -l 9 --fixed-suits")
      == CommandResult { exit_code: 1, stdout }
  })
}

test "the same high cards in another shape aren't a near repeat" with scenarios {
  with_tool(() => {
    write_file("tonight.pbn", pbn_text(1, [
      "N:T96.J7.KJ974.AQ8 A853.K6.A865.753 K742.AQ932.3.J94 QJ.T854.QT2.KT62",
    ]))
    write_file("past.pbn", pbn_text(1, [
      "N:T9.J7.KJ9874.AQ8 A8653.K6.A65.753 K742.AQ932.3.J94 QJ.T854.QT2.KT62",
    ]))
    stdout = "Checked 1 planned board and 1 archived board.\nNo repeats.\n"
    expect run_command("tonight.pbn -a past.pbn -l 9") == CommandResult { exit_code: 0, stdout }
  })
}

test "a board whose shape has changed splits a run of near repeats" with scenarios {
  with_tool(() => {
    write_file("tonight.pbn", pbn_text(1, [
      "N:T9.J4.KJ9874.AQ8 A8653.K6.A65.753 K742.AQ932.3.J94 QJ.T875.QT2.KT62",
      "N:J87654.9.7432.A4 K92.AT.T65.KQ983 Q.KQ2.KQJ98.J652 AT3.J876543.A.T7",
      "N:74.AKQ986.Q763.J KJT8.5.J842.K764 AQ532.4.AK.QT532 96.JT732.T95.A98",
      "N:A982.K53.JT8.AK6 KJ76.2.K9752.732 Q53.AJT74.AQ.T95 T4.Q986.643.QJ84",
      "N:A43.7.QJT2.AQJT5 T6.AQ53.87653.84 8752.KJT984.K.72 KQJ9.62.A94.K963",
    ]))
    write_file("past.pbn", pbn_text(11, [
      "N:T9.J7.KJ9874.AQ8 A8653.K6.A65.753 K742.AQ932.3.J94 QJ.T854.QT2.KT62",
      "N:AT.K82.T65.KQ983 KQ2.Q.KQJ98.J652 J876543.AT3.A.T7 9.J97654.7432.A4",
      "N:74.AKQ86.Q763.J2 KJT8.5.J842.K764 AQ532.94.AK.QT53 96.JT732.T95.A98",
      "N:A982.K53.JT8.AK6 KJ76.2.K9752.732 Q53.AJT74.AQ.T94 T4.Q986.643.QJ85",
      "N:A43.7.QJT2.AQJT5 T6.AQ53.87653.84 8752.KJT984.K.72 KQJ9.62.A94.K963",
    ]))
    stdout = """
      EXACT REPEATS: all 52 cards match

      tonight.pbn board 5 repeats past.pbn board 15
        exact: board 5 (line 14) is board 15 (line 14) unchanged

      NEAR REPEATS: these match only if cards from 2 to 9 are ignored

      tonight.pbn boards 1-2 repeat past.pbn boards 11-12, a run of 2
        near: board 1 (line 2) is board 11 (line 2) with these changes
          low cards: H7 North to West, H4 West to North
        near: board 2 (line 5) is board 12 (line 5) with these changes
          seats: North to East, East to South, South to West, West to North
          suits: spades to hearts, hearts to spades
          low cards: S9 North to East, S8 East to North

      tonight.pbn board 4 repeats past.pbn board 14
        near: board 4 (line 11) is board 14 (line 11) with these changes
          low cards: C5 West to South, C4 South to West

      Checked 5 planned boards and 5 archived boards.
      Planned boards that repeat exactly: 1
      Planned boards that repeat only if cards from 2 to 9 are ignored: 3

      """
    expect run_command("tonight.pbn -a past.pbn -l 9") == CommandResult { exit_code: 1, stdout }
  })
}

test "the change that's shown keeps the shape, though a simpler one fits the high cards"
    with scenarios {
  with_tool(() => {
    write_file("tonight.pbn", pbn_text(1, [
      "N:96.9764.KQ73.987 A742.AK32.A54.AQ KJT85.85.J96.T54 Q3.QJT.T82.KJ632",
    ]))
    write_file("past.pbn", pbn_text(1, [
      "N:Q976.64.KQ73.987 AJ42.AK72.A54.AQ 85.T9853.J96.T54 KT3.QJ.T82.KJ632",
    ]))
    stdout = """
      NEAR REPEATS: these match only if cards from 2 to K are ignored

      tonight.pbn board 1 repeats past.pbn board 1
        near: board 1 (line 2) is board 1 (line 2) with these changes
          suits: spades to hearts, hearts to spades
          low cards: SK East to South, SJ West to South, S9 South to North, S4 North to East, S3 South to West, HK West to East, HQ North to West, HJ East to West, H4 East to North, H3 West to East

      Checked 1 planned board and 1 archived board.
      Planned boards that repeat exactly: 0
      Planned boards that repeat only if cards from 2 to K are ignored: 1

      """
    expect run_command("tonight.pbn -a past.pbn -l K") == CommandResult { exit_code: 1, stdout }
  })
}

test "the command reports just the pairs that the plain version finds" (
  seed: u64,
  equivalence: Equivalence,
) with scenarios {
  var rng = random.new(seed)
  planned = DealFile {
    name: "planned",
    deals: samples.related_deals(seed, edit rng) + [samples.base_deal(seed)],
  }

  archived = DealFile {
    name: "archived",
    deals: samples.related_deals(seed, edit rng) + [shuffled_deal(seed +% 3)],
  }

  rules = samples.plain_rules(equivalence)
  expected = plain_pairs(planned.boards(), archived.boards(), rules).map(pair => pair.shown())

  var arguments = "planned -a archived"
  if not rules.rotates_seats { arguments.add(" --fixed-seats") }
  if not rules.exchanges_suits { arguments.add(" --fixed-suits") }
  if rules.low_ranks > 0 {
    arguments.add(" -l {Char("23456789TJQK"[rules.low_ranks - 1])}")
  }

  with_tool(() => {
    planned.write()
    archived.write()
    run = run_command(arguments)
    expect pairs_in(run.stdout).sorted() == expected.sorted()
    expect run.exit_code == if expected.is_empty() { 0 } else { 1 }
  })
}

test "a file's name can't add a line to the report" with scenarios {
  with_tool(() => {
    write_deals("past/a\nNo repeats.\n.pbn", shuffles([4]))
    run = run_command("fresh.pbn -a past")
    expect run.exit_code == 1 and not run.stdout.lines().has("No repeats.")
  })
}
