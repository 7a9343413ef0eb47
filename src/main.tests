// These tests run the real main on a simulated machine.
import random
import server/scenarios { CommandResult, run_command, start_command, write_file }
import ./behavior/deal_files { pbn_text, shuffles, tonight, write_deals }
import ./model { PlainChange, PlainDeal, shuffled_deal }

// Runs a test's commands on a machine where old.pbn has deals 1 to 3, and fresh.pbn has 4 and 5.
pub fn with_tool(scene: fn()) {
  scenarios.run(main, autostart: false, scene: () => {
    write_deals("old.pbn", shuffles([1, 2, 3]))
    write_deals("fresh.pbn", shuffles([4, 5]))
    scene()
  })
}

test "each option turns just its own equivalence on or off" with scenarios {
  with_tool(() => {
    write_deals("turned", [
      shuffled_deal(1).changed(PlainChange { turns: 2, new_suits: [0, 1, 2, 3] }),
    ])
    write_deals("exchanged", [
      shuffled_deal(1).changed(PlainChange { turns: 0, new_suits: [1, 0, 2, 3] }),
    ])
    expect run_command("turned -a old.pbn --fixed-suits").exit_code == 1
    expect run_command("turned -a old.pbn --fixed-seats").exit_code == 0
    expect run_command("exchanged -a old.pbn --fixed-seats").exit_code == 1
    expect run_command("exchanged -a old.pbn --fixed-suits").exit_code == 0

    // The ten and the three of spades change hands.
    var deal = PlainDeal { owners: List.filled_by(52, card => card % 4) }
    write_deals("freak", [deal])
    deal.owners.swap(8, 1)
    write_deals("near", [deal])
    for options in ["", " -l 2", " -l 9"] {
      expect run_command("near -a freak{options}").exit_code == 0
    }

    for rank in ["T", "t", "10", "K"] {
      run = run_command("near -a freak --ignore-low {rank}")
      expect run.exit_code == 1 and run.stdout.starts_with("NEAR REPEATS")
    }
  })
}

test "a comment that lacks its closing brace can't hide deals up to the next one's" with scenarios {
  with_tool(() => {
    write_file(
      "notes.pbn",
      [
        pbn_text(1, [shuffled_deal(1).written()]),
        "\{ 3NT makes )\n\n",
        pbn_text(1, [shuffled_deal(5).written()]),
        "\{ a flat board }\n",
      ].join(""),
    )
    run = run_command("fresh.pbn -a notes.pbn")
    expect run.exit_code == 2
    expect run.stderr.starts_with("repeats: notes.pbn:4: this comment is never closed")
  })
}

test "a session that was added to a file in UTF-16 makes the check incomplete" with scenarios {
  with_tool(() => {
    added = pbn_text(1, [shuffled_deal(5).written()]).bytes.flat_map(byte => [byte, 0])
    write_file("all.pbn", concat([pbn_text(1, [shuffled_deal(1).written()]), added]))
    expect run_command("fresh.pbn -a all.pbn") == CommandResult {
      exit_code: 2,
      stdout: "Checked 2 planned boards and 1 archived board.\n"
        + "THE CHECK IS INCOMPLETE: 1 problem in reading the deals.\n",
      stderr: "repeats: all.pbn:4: this looks like UTF-16, so the rest of the file is unread\n",
    }
  })
}

fn write_matching_old_files() {
  write_file("tonight.pbn", pbn_text(1, [tonight[2]]))
  write_file("next.pbn", pbn_text(1, [tonight[1]]))
  for name in ["old/a.pbn", "old/b.pbn"] { write_file(name, pbn_text(1, [tonight[0]])) }
}

const not_together = CommandResult {
  exit_code: 2,
  stderr: "repeats: the planned names must stand together, and -a takes one file or folder (see --help)\n",
}

test "past deals after one -a aren't taken for planned ones" with scenarios {
  with_tool(() => {
    write_matching_old_files()
    expect run_command("tonight.pbn -a old/a.pbn old/b.pbn") == not_together
  })
}

test "other options may part the planned names, and archives may be on both sides" with scenarios {
  with_tool(() => {
    write_matching_old_files()
    expect run_command("-a old/a.pbn tonight.pbn --fixed-suits next.pbn -a old/b.pbn")
      == CommandResult { stdout: "Checked 2 planned boards and 2 archived boards.\nNo repeats.\n" }
  })
}

test "a command is refused just if an archive option comes between planned names" (seed: u64)
    with scenarios {
  with_tool(() => {
    var rng = random.new(seed), words = List<Text>()

    // This has a P for each planned name, and an A for each archive option.
    var order = ""
    for at in 0..=rng.below(6) {
      name = "{at}.pbn"
      write_deals(name, [shuffled_deal(u64(at))])
      if rng.below(3) == 0 {
        words.push(["--fixed-seats", "-l 9", "--ignore-low=5"][rng.below(3)])
      }

      if rng.below(2) == 0 {
        words.push(name)
        order.add("P")
      } else {
        words.push("{["-a ", "-a", "--archive ", "--archive="][rng.below(4)]}{name}")
        order.add("A")
      }
    }

    if order.ends_with("P") and rng.below(2) == 0 { words.insert(words.size - 1, "--") }
    run = run_command(words.join(" "))
    (planned, archived) = (order.count("P"), order.count("A"))
    if planned == 0 {
      expect run.exit_code == 2 and run.stdout == "" and run.stderr.contains("PLANNED")
    } else if not order.contains("P".repeat(planned)) {
      expect run == not_together
    } else {
      expect run == CommandResult {
        stdout: "Checked {planned.with_noun("planned board", "planned boards")}"
          + " and {archived.with_noun("archived board", "archived boards")}.\nNo repeats.\n",
      }
    }
  })
}

test "a wrong command line is refused" with scenarios {
  with_tool(() => {
    for arguments in ["", "-a old.pbn", "fresh.pbn -l A", "fresh.pbn -l 1", "fresh.pbn -l 22"] {
      run = run_command(arguments)
      expect run.exit_code == 2 and run.stdout == ""
    }
  })
}

test "a reader that goes away ends the tool with 141" with scenarios {
  with_tool(() => {
    process = start_command("fresh.pbn")
    process.close_output()
    expect process.wait_for_exit(1m) == 141
  })
}

test "a file that ends inside a tag makes the check incomplete" with scenarios {
  with_tool(() => {
    write_file("tonight.pbn", pbn_text(1, [
      "N:Q42.KJT2.62.A874 976.753.A95.KQ93 JT853.AQ8.J8.JT5 AK.964.KQT743.62",
    ]))
    write_file("past.pbn", concat([
      "[Event \"Monday pairs\"]\n",
      "[Board \"1\"]\n",
      "[Deal \"N:6.AT864.T9.T9832 AKQ92.J5.AK72.Q5 JT853.K.QJ63.AK4 74.Q9732.854.J76\"]\n\n",
      "[Event \"Monday pairs\"]\n",
      "[Board \"2\"]\n",
      "[Deal \"N:AK852.5.J9874.Q4 QT6.AQJT62.A.K83 J73.K84.KQ32.AJ7 94.973.T65.T9652\"]\n\n",
      "[Event \"Monday pa",
    ]))
    stdout = """
      Checked 1 planned board and 2 archived boards.
      THE CHECK IS INCOMPLETE: 1 problem in reading the deals.

      """
    stderr = "repeats: past.pbn:9: the file ends inside this tag\n"
    expect run_command("tonight.pbn -a past.pbn") == CommandResult { exit_code: 2, stdout, stderr }
  })
}

test "zero bytes make the check incomplete, and the deals after them are checked" with scenarios {
  with_tool(() => {
    write_file("tonight.pbn", pbn_text(1, [
      "N:AKJT53.6.JT54.53 94.AKQ532.AQ93.Q 86.JT.86.AT87642 Q72.9874.K72.KJ9",
      "N:T82.J85432.K.T53 A3..JT9872.AJ974 765.AT76.Q65.KQ2 KQJ94.KQ9.A43.86",
    ]))
    write_file("past.pbn", concat([
      "[Event \"Monday pairs\"]\n",
      "[Board \"1\"]\n",
      "[Deal \"N:9843.JT43.K852.T KJT5.872.Q.98532 62.AKQ65.6.AQJ76 AQ7.9.AJT9743.K4\"]\n\n",
      "[Event \"Mon",
      List.filled(64, u8(0)),
      "airs\"]\n",
      "[Board \"3\"]\n",
      "[Deal \"N:T82.J85432.K.T53 A3..JT9872.AJ974 765.AT76.Q65.KQ2 KQJ94.KQ9.A43.86\"]\n\n",
    ]))
    stdout = """
      EXACT REPEATS: all 52 cards match

      tonight.pbn board 2 repeats past.pbn board 3
        exact: board 2 (line 5) is board 3 (line 7) unchanged

      Checked 2 planned boards and 2 archived boards.
      Planned boards that repeat exactly: 1
      THE CHECK IS INCOMPLETE: 1 problem in reading the deals.

      """
    stderr = "repeats: past.pbn:5: this line has a zero byte, so the file may be damaged\n"
    expect run_command("tonight.pbn -a past.pbn") == CommandResult { exit_code: 2, stdout, stderr }
  })
}

test "a stray quote that hides a deal is one problem, and later lines are read" with scenarios {
  with_tool(() => {
    write_file("tonight.pbn", concat([
      "[Board \"1\"] [Deal \"N:A932.KJT4.AT742. KT6.Q63.Q653.987 54.A98.K98.KJ542 QJ87.752.J.AQT63\"]\n\n",
      "[Site \"C:\\Bridge\\\"] [Board \"2\"] [Deal \"N:98653.K2.J976.T6 QJ.AQ94.T832.AK9 K4.87653.AK5.Q32 AT72.JT.Q4.J8754\"]\n\n",
      "[Board \"3\"] [Deal \"N:9.QT75.Q986.AK62 AJ84.A963.743.85 KT53.J82.AT.JT73 Q762.K4.KJ52.Q94\"]\n",
    ]))
    write_file("past.pbn", pbn_text(1, [
      "N:98653.K2.J976.T6 QJ.AQ94.T832.AK9 K4.87653.AK5.Q32 AT72.JT.Q4.J8754",
      "N:9.QT75.Q986.AK62 AJ84.A963.743.85 KT53.J82.AT.JT73 Q762.K4.KJ52.Q94",
    ]))
    stdout = """
      EXACT REPEATS: all 52 cards match

      tonight.pbn board 3 repeats past.pbn board 2
        exact: board 3 (line 5) is board 2 (line 5) unchanged

      Checked 2 planned boards and 2 archived boards.
      Planned boards that repeat exactly: 1
      THE CHECK IS INCOMPLETE: 1 problem in reading the deals.

      """
    stderr = "repeats: tonight.pbn:3: a stray quote earlier on this line hides its deal\n"
    expect run_command("tonight.pbn -a past.pbn") == CommandResult { exit_code: 2, stdout, stderr }
  })
}

test "a stray quote on a line with no Deal tag is no problem, and nor is a last comment"
    with scenarios {
  with_tool(() => {
    write_file("tonight.pbn", concat([
      "[Event \"12\" Cup\"]\n",
      "[Board \"1\"]\n",
      "[Deal \"N:AJT62.83.KJ5.AJ7 953.Q94.T864.T64 K7.T7.A93.KQ9853 Q84.AKJ652.Q72.2\"]\n",
      "[Site \"C:\\Bridge\\\"]",
    ]))
    write_file("past.pbn", concat([
      "[Board \"4\"]\r\r\n",
      "[Deal \"N:KT54.KT.K75.JT93 982.A4.T98.AQ752 763.J9753.Q43.K8 AQJ.Q862.AJ62.64\"]\r\r\n\r\r\n",
      "[Board \"5\"]\r\n",
      "[Deal \"N:AJT62.83.KJ5.AJ7 953.Q94.T864.T64 K7.T7.A93.KQ9853 Q84.AKJ652.Q72.2\"]\r\n\r\n",
      "; see [1",
    ]))
    stdout = """
      EXACT REPEATS: all 52 cards match

      tonight.pbn board 1 repeats past.pbn board 5
        exact: board 1 (line 3) is board 5 (line 5) unchanged

      Checked 1 planned board and 2 archived boards.
      Planned boards that repeat exactly: 1

      """
    expect run_command("tonight.pbn -a past.pbn") == CommandResult { exit_code: 1, stdout }
  })
}
