// Whatever can't be read rules out the all-clear.
import server/scenarios { CommandResult, run_command, write_file }
import ../main { with_tool }
import ../model { shuffled_deal }
import ../samples
import ./deal_files { DealFile, pbn_text, shuffles, write_deals }
import ./disk

test "what can't be read makes the check incomplete, and the rest is still checked" with scenarios {
  with_tool(() => {
    write_file("empty", "")
    write_file("bad", "[Deal \"N:... ... ... ...\"]\n" + pbn_text(1, [shuffled_deal(5).written()]))
    expect run_command("fresh.pbn -a gone") == CommandResult {
      exit_code: 2,
      stdout: "Checked 2 planned boards and 0 archived boards.\n"
        + "THE CHECK IS INCOMPLETE: 1 problem in reading the deals.\n",
      stderr: "repeats: gone: no such file or folder\n",
    }

    run = run_command("fresh.pbn empty -a bad")
    expect run.exit_code == 2
    expect run.stderr
      == "repeats: empty: no PBN deals in this file\nrepeats: bad:1: board 1: S2 is missing\n"
    expect run.stdout.contains("fresh.pbn board 2 repeats bad board")
  })
}

test "each empty file is a problem, and so is a folder with no deal files" with scenarios {
  with_tool(() => {
    write_file("tonight.pbn", pbn_text(1, [
      "N:Q42.KJT2.62.A874 976.753.A95.KQ93 JT853.AQ8.J8.JT5 AK.964.KQT743.62",
    ]))
    write_file("past/may.pbn", "")
    write_file("past/may.dup", "")
    write_file("past/may.lin", concat([
      "qx|o1|md|3S62HAKQ65D6CAQJ76,SAQ7H9DAJT9743CK4,S9843HJT43DK852CT,|rh||ah|Board 1|sv|o|pg||\n",
    ]))
    write_file("notes/tea.txt", "Milk\n")
    stdout = """
      Checked 1 planned board and 1 archived board.
      Passed over 1 file not named *.pbn, *.lin, *.dup or *.bri.
      THE CHECK IS INCOMPLETE: 3 problems in reading the deals.

      """
    stderr = "repeats: notes: no .pbn, .lin, .dup or .bri files in this folder\n"
      + "repeats: past/may.dup: no DUP deals in this file\n"
      + "repeats: past/may.pbn: no PBN deals in this file\n"
    expect run_command("tonight.pbn -a past -a notes")
      == CommandResult { exit_code: 2, stdout, stderr }
  })
}

test "each kind of problem rules out the all-clear, in the plan or in the archive" with scenarios {
  with_tool(() => {
    good = pbn_text(1, [shuffled_deal(6).written()])
    write_file("notes/tea.txt", "milk")
    write_file("mixed/good.pbn", good)
    write_file("mixed/locked/june.pbn", good)
    write_file("locked.pbn", good)
    write_file("empty.pbn", "")
    write_file("misdeal.pbn", good.replace_first("A", "K"))
    write_file("unknown_hand.pbn", good + "[Deal \"N:- - - -\"]")
    write_file("no_deal.pbn", good + "[Board \"2\"]")
    write_file("comment.pbn", good + "\{")
    write_file("large_no_deal.pbn", samples.large_export([6, 7]) + "[Board \"3\"]".bytes)
    write_file("large_cut.pbn", samples.large_export([6, 7]) + "[Event \"Mon".bytes)
    write_file("large_zeroed.pbn", samples.large_export([6, 7]).replace("-\n", [0, '\n']))
    write_file("large_empty.pbn", "; nothing\n".repeat(30_000))
    scenarios.main_host().edit_disk((edit disk) => { disk.denied = ["mixed/locked", "locked.pbn"] })

    name = each(
      "gone",
      "notes",
      "mixed",
      "locked.pbn",
      "empty.pbn",
      "misdeal.pbn",
      "unknown_hand.pbn",
      "no_deal.pbn",
      "comment.pbn",
      "large_no_deal.pbn",
      "large_cut.pbn",
      "large_zeroed.pbn",
      "large_empty.pbn",
    )
    for arguments in ["fresh.pbn {name} -a old.pbn", "fresh.pbn -a {name} -a old.pbn"] {
      run = run_command(arguments)
      expect run.exit_code == 2
      expect run.stdout.ends_with("THE CHECK IS INCOMPLETE: 1 problem in reading the deals.\n")
      expect run.stderr.starts_with("repeats: {name}") and run.stderr.lines().size == 1
    }
  })
}

test "a file of any format that can't all be read rules out the all-clear" with scenarios {
  with_tool(() => {
    ending = each("lin", "dup", "bri")
    name = "set/may.{ending}"
    good = DealFile { name, deals: shuffles([6, 7]) }.bytes()
    write_file(
      name,
      each(
        [],
        copy good[..good.size - 2],
        good + [0],
        pbn_text(1, [shuffled_deal(6).written()]).into_bytes(),
      ),
    )
    for arguments in ["{name} -a old.pbn", "set", "fresh.pbn -a {name}", "fresh.pbn -a set"] {
      run = run_command(arguments)
      expect run.exit_code == 2
      expect run.stdout.ends_with("THE CHECK IS INCOMPLETE: 1 problem in reading the deals.\n")
      expect run.stderr.starts_with("repeats: {name}") and run.stderr.lines().size == 1
    }

    write_file(name, "")
    expect run_command(name).stderr
      == "repeats: {name}: no {ending.upper_ascii()} deals in this file\n"
  })
}

test "whichever calls the disk fails, the report is whole or says that it isn't" with scenarios {
  set_time_limit(120s)
  with_tool(() => {
    write_deals("new/small.pbn", shuffles([1, 7]))
    write_file("new/more/large.pbn", samples.large_export([8, 9]))
    write_file("past/large.pbn", samples.large_export([7, 10]))
    write_deals("past/small.pbn", shuffles([9]))
    arguments = "new -a past -a old.pbn"
    whole = run_command(arguments)
    expect whole.stdout.ends_with("Planned boards that repeat exactly: 3\n")

    // After some calls, one fails, or a few in a row, or all the rest.
    more_than_all = 100
    (passing, failing) = (each(0..=more_than_all), each(1, 3, 1000))
    scenarios.main_host()
      .edit_disk((edit disk) => { disk.failing_calls = [passing] + List.filled(failing - 1, 0) })

    run = run_command(arguments)
    if run != whole {
      expect run.exit_code == 2 and run.stderr != "" and passing < more_than_all
      expect run.stdout.contains("THE CHECK IS INCOMPLETE")
    }
  })
}
