// These tests run the real main on a simulated machine.
import random
import server/scenarios { CommandResult, run_command, start_command, write_file }
import ./model { PlainChange, PlainDeal, PlainRules, shuffled_deal }
import ./samples

fn pbn_text(deals: [PlainDeal]) -> Text {
  var text = ""
  for at, deal in deals {
    text.add("[Board \"{at + 1}\"]\n[Deal \"{deal.written(at % 4)}\"]\n\n")
  }

  text
}

// Runs a test's commands on a machine where old.pbn has deals 1 to 3, and fresh.pbn has 4 and 5.
fn with_tool(scene: fn()) {
  scenarios.run(main, autostart: false, scene: () => {
    write_file("old.pbn", pbn_text([shuffled_deal(1), shuffled_deal(2), shuffled_deal(3)]))
    write_file("fresh.pbn", pbn_text([shuffled_deal(4), shuffled_deal(5)]))
    scene()
  })
}

test "fresh deals get the all-clear" with scenarios {
  with_tool(() => {
    expect run_command("fresh.pbn -a old.pbn")
      == CommandResult { stdout: "Checked 2 planned boards and 3 archived boards.\nNo repeats.\n" }
  })
}

test "repeats of the archive and of another planned file are reported" with scenarios {
  with_tool(() => {
    write_file("new.pbn", pbn_text([shuffled_deal(2), shuffled_deal(3), shuffled_deal(4)]))
    stdout = """
      EXACT REPEATS: all 52 cards match

      new.pbn boards 1-2 repeat old.pbn boards 2-3, a run of 2
        exact: board 1 (line 2) is board 2 (line 5) unchanged
        exact: board 2 (line 5) is board 3 (line 8) unchanged

      new.pbn board 3 repeats fresh.pbn board 1
        exact: board 3 (line 8) is board 1 (line 2) unchanged

      Checked 5 planned boards and 3 archived boards.
      Planned boards that repeat exactly: 3

      """
    expect run_command("fresh.pbn new.pbn --archive old.pbn")
      == CommandResult { exit_code: 1, stdout }
  })
}

test "each option turns just its own equivalence on or off" with scenarios {
  with_tool(() => {
    write_file("turned", pbn_text([
      shuffled_deal(1).changed(PlainChange { turns: 2, new_suits: [0, 1, 2, 3] }),
    ]))
    write_file("exchanged", pbn_text([
      shuffled_deal(1).changed(PlainChange { turns: 0, new_suits: [1, 0, 2, 3] }),
    ]))
    expect run_command("turned -a old.pbn --fixed-suits").exit_code == 1
    expect run_command("turned -a old.pbn --fixed-seats").exit_code == 0
    expect run_command("exchanged -a old.pbn --fixed-seats").exit_code == 1
    expect run_command("exchanged -a old.pbn --fixed-suits").exit_code == 0

    // The ten of spades and the two of hearts change hands.
    var deal = PlainDeal { owners: List.filled_by(52, card => card / 13) }
    write_file("freak", pbn_text([deal]))
    deal.owners.swap(8, 13)
    write_file("near", pbn_text([deal]))
    for options in ["", " -l 2", " -l 9"] {
      expect run_command("near -a freak{options}").exit_code == 0
    }

    for rank in ["T", "t", "10", "K"] {
      run = run_command("near -a freak --ignore-low {rank}")
      expect run.exit_code == 1 and run.stdout.starts_with("NEAR REPEATS")
    }
  })
}

// Returns how the report has to begin its line about this pair, if it's a repeat.
fn pair_line(
  deals: [PlainDeal],
  at: Int,
  earlier: [PlainDeal],
  earlier_at: Int,
  rules: PlainRules,
) -> Text? {
  moved = try model.fewest_moved(earlier[earlier_at], deals[at], rules)
  "  {if moved == 0 { "exact" } else { "near" }}: board {at + 1} (line {3 * at + 2})"
    + " is board {earlier_at + 1} (line {3 * earlier_at + 2}"
}

test "the command reports just the pairs that the plain version finds" (
  seed: u64,
  equivalence: Equivalence,
) with scenarios {
  var rng = random.new(seed)
  planned = samples.related_deals(seed, edit rng) + [samples.base_deal(seed)]
  archived = samples.related_deals(seed, edit rng) + [shuffled_deal(seed +% 3)]
  rules = samples.plain_rules(equivalence)
  var expected = List<Text>()
  for at in 0..planned.size {
    for earlier_at in 0..archived.size {
      if pair_line(planned, at, archived, earlier_at, rules) is some(line) { expected.push(line) }
    }

    for earlier_at in 0..at {
      if pair_line(planned, at, planned, earlier_at, rules) is some(line) { expected.push(line) }
    }
  }

  var arguments = "planned -a archived"
  if not rules.rotates_seats { arguments.add(" --fixed-seats") }
  if not rules.exchanges_suits { arguments.add(" --fixed-suits") }
  if rules.low_ranks > 0 {
    arguments.add(" -l {Char("23456789TJQK"[rules.low_ranks - 1])}")
  }

  with_tool(() => {
    write_file("planned", pbn_text(planned))
    write_file("archived", pbn_text(archived))
    run = run_command(arguments)
    pairs = run.stdout.lines()
      .filter(line => line.contains("(line "))
      .map(line => "{line.cut_last(')').0}")
    expect pairs.sorted() == expected.sorted()
    expect run.exit_code == if expected.is_empty() { 0 } else { 1 }
  })
}

test "a remark hides no deals in a file whose lines end with a bare CR" with scenarios {
  with_tool(() => {
    remark = each("; a flat board", "% second session", `[Site "C:\"]`)
    text = "{pbn_text([shuffled_deal(1)])}{remark}\n{pbn_text([shuffled_deal(5)])}"
    write_file("mac.pbn", text.replace("\n", "\r"))
    run = run_command("fresh.pbn -a mac.pbn")
    expect run.exit_code == 1
    expect run.stdout.contains("fresh.pbn board 2 repeats mac.pbn board 1\n")
  })
}

test "a comment that lacks its closing brace can't hide deals up to the next one's" with scenarios {
  with_tool(() => {
    write_file(
      "notes.pbn",
      [
        pbn_text([shuffled_deal(1)]),
        "\{ 3NT makes )\n\n",
        pbn_text([shuffled_deal(5)]),
        "\{ a flat board }\n",
      ].join(""),
    )
    run = run_command("fresh.pbn -a notes.pbn")
    expect run.exit_code == 2
    expect run.stderr.starts_with("repeats: notes.pbn:4: this comment is never closed")
  })
}

test "a session that was added to a file in UTF-16 makes the check incomplete" with scenarios {
  with_tool(() => {
    added = pbn_text([shuffled_deal(5)]).bytes.flat_map(byte => [byte, 0])
    write_file("all.pbn", concat([pbn_text([shuffled_deal(1)]), added]))
    expect run_command("fresh.pbn -a all.pbn") == CommandResult {
      exit_code: 2,
      stdout: "Checked 2 planned boards and 1 archived board.\n"
        + "THE CHECK IS INCOMPLETE: 1 problem in reading the deals.\n",
      stderr: "repeats: all.pbn:4: this looks like UTF-16, so the rest of the file is unread\n",
    }
  })
}

test "what can't be read makes the check incomplete, and the rest is still checked" with scenarios {
  with_tool(() => {
    write_file("empty", "")
    write_file("bad", "[Deal \"N:... ... ... ...\"]\n" + pbn_text([shuffled_deal(5)]))
    expect run_command("fresh.pbn -a gone") == CommandResult {
      exit_code: 2,
      stdout: "Checked 2 planned boards and 0 archived boards.\n"
        + "THE CHECK IS INCOMPLETE: 1 problem in reading the deals.\n",
      stderr: "repeats: gone: no such file or folder\n",
    }

    run = run_command("fresh.pbn empty -a bad")
    expect run.exit_code == 2
    expect run.stderr
      == "repeats: empty: no PBN deals in this file\nrepeats: bad:1: board 1: S2 is missing\n"
    expect run.stdout.contains("fresh.pbn board 2 repeats bad board")
  })
}

test "each kind of problem rules out the all-clear, in the plan or in the archive" with scenarios {
  with_tool(() => {
    good = pbn_text([shuffled_deal(6)])
    write_file("notes/tea.txt", "milk")
    write_file("mixed/good.pbn", good)
    write_file("mixed/locked/june.pbn", good)
    write_file("locked.pbn", good)
    write_file("empty.pbn", "")
    write_file("misdeal.pbn", good.replace_first("A", "K"))
    write_file("unknown_hand.pbn", good + "[Deal \"N:- - - -\"]")
    write_file("no_deal.pbn", good + "[Board \"2\"]")
    write_file("comment.pbn", good + "\{")
    write_file("large_no_deal.pbn", samples.large_export([6, 7]) + "[Board \"3\"]".bytes)
    write_file("large_empty.pbn", "; nothing\n".repeat(30_000))
    scenarios.main_host().edit_disk((edit disk) => { disk.denied = ["mixed/locked", "locked.pbn"] })

    name = each(
      "gone",
      "notes",
      "mixed",
      "locked.pbn",
      "empty.pbn",
      "misdeal.pbn",
      "unknown_hand.pbn",
      "no_deal.pbn",
      "comment.pbn",
      "large_no_deal.pbn",
      "large_empty.pbn",
    )
    for arguments in ["fresh.pbn {name} -a old.pbn", "fresh.pbn -a {name} -a old.pbn"] {
      run = run_command(arguments)
      expect run.exit_code == 2
      expect run.stdout.ends_with("THE CHECK IS INCOMPLETE: 1 problem in reading the deals.\n")
      expect run.stderr.starts_with("repeats: {name}") and run.stderr.lines().size == 1
    }
  })
}

test "whichever calls the disk fails, the report is whole or says that it isn't" with scenarios {
  set_time_limit(120s)
  with_tool(() => {
    write_file("new/small.pbn", pbn_text([shuffled_deal(1), shuffled_deal(7)]))
    write_file("new/more/large.pbn", samples.large_export([8, 9]))
    write_file("past/large.pbn", samples.large_export([7, 10]))
    write_file("past/small.pbn", pbn_text([shuffled_deal(9)]))
    arguments = "new -a past -a old.pbn"
    whole = run_command(arguments)
    expect whole.stdout.ends_with("Planned boards that repeat exactly: 3\n")

    // After some calls, one fails, or a few in a row, or all the rest.
    more_than_all = 100
    (passing, failing) = (each(0..=more_than_all), each(1, 3, 1000))
    scenarios.main_host()
      .edit_disk((edit disk) => { disk.failing_calls = [passing] + List.filled(failing - 1, 0) })

    run = run_command(arguments)
    if run != whole {
      expect run.exit_code == 2 and run.stderr != "" and passing < more_than_all
      expect run.stdout.contains("THE CHECK IS INCOMPLETE")
    }
  })
}

test "folders are searched for .pbn files at any depth" with scenarios {
  with_tool(() => {
    write_file("past/2025/june.PBN", pbn_text([shuffled_deal(5)]))
    write_file("past/2026/may.pbn", pbn_text([shuffled_deal(6)]))
    write_file("past/notes/tea.txt", "milk")
    run = run_command("fresh.pbn -a past/")
    expect run.exit_code == 1
    expect run.stdout.contains("fresh.pbn board 2 repeats past/2025/june.PBN board 1\n")
    expect run.stdout.contains("2 archived boards.\nPassed over 1 file not named *.pbn.\n")
    planned = run_command("past -a fresh.pbn")
    expect planned.exit_code == 1 and planned.stdout.contains("Passed over 1 file")

    empty = run_command("fresh.pbn -a past/notes")
    expect (empty.exit_code, empty.stderr)
      == (2, "repeats: past/notes: no .pbn files in this folder\n")
  })
}

test "a folder's files are taken in order of name, around its folders" with scenarios {
  with_tool(() => {
    names = List.filled_by(
      40,
      at => "{at.zero_pad(2)}{if at % 19 == 1 { "/deep.pbn/a" } else { "" }}.pbn",
    )

    // A large file's parts are read after the others, but its problem still comes in its place.
    for at in 0..40 {
      write_file("past/{names[7 * at % 40]}", if at == 1 { "; -\n".repeat(70_000) } else { "" })
    }

    expect run_command("fresh.pbn -a past").stderr.lines()
      == names.map(name => "repeats: past/{name}: no PBN deals in this file").map(line => line[..])
  })
}

test "a file's name can't add a line to the report" with scenarios {
  with_tool(() => {
    write_file("past/a\nNo repeats.\n.pbn", pbn_text([shuffled_deal(4)]))
    run = run_command("fresh.pbn -a past")
    expect run.exit_code == 1 and not run.stdout.lines().has("No repeats.")
  })
}

test "a folder that can't be read makes the check incomplete" with scenarios {
  with_tool(() => {
    write_file("past/locked/june.pbn", pbn_text([shuffled_deal(5)]))
    write_file("past/may.pbn", pbn_text([shuffled_deal(6)]))
    scenarios.main_host().edit_disk((edit disk) => { disk.denied = ["past/locked"] })
    run = run_command("fresh.pbn -a past")
    expect run.exit_code == 2 and run.stdout.contains("1 archived board.\nTHE CHECK IS INCOMPLETE")
    expect run.stderr == "repeats: past/locked: access is denied\n"
  })
}

test "a wrong command line is refused" with scenarios {
  with_tool(() => {
    for arguments in ["", "-a old.pbn", "fresh.pbn -l A", "fresh.pbn -l 1", "fresh.pbn -l 22"] {
      run = run_command(arguments)
      expect run.exit_code == 2 and run.stdout == ""
    }
  })
}

test "a reader that goes away ends the tool with 141" with scenarios {
  with_tool(() => {
    process = start_command("fresh.pbn")
    process.close_output()
    expect process.wait_for_exit(1m) == 141
  })
}
