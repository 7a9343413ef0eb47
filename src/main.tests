// The tests of the command line. These and the ones in behavior/, which has a file for each other
// subject, run the real main on a simulated machine.
import random
import server/scenarios { CommandResult, run_command, start_command, write_file }
import ./behavior/deal_files { pbn_text, shuffles, tonight, write_deals }
import ./model { PlainChange, PlainDeal, shuffled_deal }

// Runs a test's commands on a machine where old.pbn has deals 1 to 3, and fresh.pbn has 4 and 5.
pub fn with_tool(scene: fn()) {
  scenarios.run(main, autostart: false, scene: () => {
    write_deals("old.pbn", shuffles([1, 2, 3]))
    write_deals("fresh.pbn", shuffles([4, 5]))
    scene()
  })
}

test "each option turns just its own equivalence on or off" with scenarios {
  with_tool(() => {
    write_deals("turned", [
      shuffled_deal(1).changed(PlainChange { turns: 2, new_suits: [0, 1, 2, 3] }),
    ])
    write_deals("exchanged", [
      shuffled_deal(1).changed(PlainChange { turns: 0, new_suits: [1, 0, 2, 3] }),
    ])
    expect run_command("turned -a old.pbn --fixed-suits").exit_code == 1
    expect run_command("turned -a old.pbn --fixed-seats").exit_code == 0
    expect run_command("exchanged -a old.pbn --fixed-seats").exit_code == 1
    expect run_command("exchanged -a old.pbn --fixed-suits").exit_code == 0

    // The ten and the three of spades change hands.
    var deal = PlainDeal { owners: List.filled_by(52, card => card % 4) }
    write_deals("freak", [deal])
    deal.owners.swap(8, 1)
    write_deals("near", [deal])
    for options in ["", " -l 2", " -l 9"] {
      expect run_command("near -a freak{options}").exit_code == 0
    }

    for rank in ["T", "t", "10", "K"] {
      run = run_command("near -a freak --ignore-low {rank}")
      expect run.exit_code == 1 and run.stdout.starts_with("NEAR REPEATS")
    }
  })
}

fn write_matching_old_files() {
  write_file("tonight.pbn", pbn_text(1, [tonight[2]]))
  write_file("next.pbn", pbn_text(1, [tonight[1]]))
  for name in ["old/a.pbn", "old/b.pbn"] { write_file(name, pbn_text(1, [tonight[0]])) }
}

const not_together = CommandResult {
  exit_code: 2,
  stderr: "repeats: the planned names must stand together, and -a takes one file or folder (see --help)\n",
}

test "past deals after one -a aren't taken for planned ones" with scenarios {
  with_tool(() => {
    write_matching_old_files()
    expect run_command("tonight.pbn -a old/a.pbn old/b.pbn") == not_together
  })
}

test "other options may part the planned names, and archives may be on both sides" with scenarios {
  with_tool(() => {
    write_matching_old_files()
    expect run_command("-a old/a.pbn tonight.pbn --fixed-suits next.pbn -a old/b.pbn")
      == CommandResult { stdout: "Checked 2 planned boards and 2 archived boards.\nNo repeats.\n" }
  })
}

test "a command is refused just if an archive option comes between planned names" (seed: u64)
    with scenarios {
  with_tool(() => {
    var rng = random.new(seed), words = List<Text>()

    // This has a P for each planned name, and an A for each archive option.
    var order = ""
    for at in 0..=rng.below(6) {
      name = "{at}.pbn"
      write_deals(name, [shuffled_deal(u64(at))])
      if rng.below(3) == 0 {
        words.push(["--fixed-seats", "-l 9", "--ignore-low=5"][rng.below(3)])
      }

      if rng.below(2) == 0 {
        words.push(name)
        order.add("P")
      } else {
        words.push("{["-a ", "-a", "--archive ", "--archive="][rng.below(4)]}{name}")
        order.add("A")
      }
    }

    if order.ends_with("P") and rng.below(2) == 0 { words.insert(words.size - 1, "--") }
    run = run_command(words.join(" "))
    (planned, archived) = (order.count("P"), order.count("A"))
    if planned == 0 {
      expect run.exit_code == 2 and run.stdout == "" and run.stderr.contains("PLANNED")
    } else if not order.contains("P".repeat(planned)) {
      expect run == not_together
    } else {
      expect run == CommandResult {
        stdout: "Checked {planned.with_noun("planned board", "planned boards")}"
          + " and {archived.with_noun("archived board", "archived boards")}.\nNo repeats.\n",
      }
    }
  })
}

test "a wrong command line is refused" with scenarios {
  with_tool(() => {
    for arguments in ["", "-a old.pbn", "fresh.pbn -l A", "fresh.pbn -l 1", "fresh.pbn -l 22"] {
      run = run_command(arguments)
      expect run.exit_code == 2 and run.stdout == ""
    }
  })
}

test "a reader that goes away ends the tool with 141" with scenarios {
  with_tool(() => {
    process = start_command("fresh.pbn")
    process.close_output()
    expect process.wait_for_exit(1m) == 141
  })
}
