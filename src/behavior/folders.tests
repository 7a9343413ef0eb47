// Searching folders, and reading each archived file once, however it's named.
import random
import server/scenarios { CommandResult, run_command, write_file }
import ../main { with_tool }
import ../model { shuffled_deal }
import ../samples
import ./deal_files { pbn_text, shuffles, tonight, write_deals }
import ./disk { make_link, respelled, set_mode }

test "folders are searched for deal files at any depth" with scenarios {
  with_tool(() => {
    write_deals("past/2025/june.PBN", shuffles([5]))
    write_deals("past/2026/may.pbn", shuffles([6]))
    write_file("past/notes/tea.txt", "milk")
    run = run_command("fresh.pbn -a past/")
    expect run.exit_code == 1
    expect run.stdout.contains("fresh.pbn board 2 repeats past/2025/june.PBN board 1\n")
    expect run.stdout.contains(
      "2 archived boards.\nPassed over 1 file not named *.pbn, *.lin, *.dup or *.bri.\n"
    )
    planned = run_command("past -a fresh.pbn")
    expect planned.exit_code == 1 and planned.stdout.contains("Passed over 1 file")

    empty = run_command("fresh.pbn -a past/notes")
    expect (empty.exit_code, empty.stderr)
      == (2, "repeats: past/notes: no .pbn, .lin, .dup or .bri files in this folder\n")
  })
}

test "a folder's files are taken in order of name, around its folders" with scenarios {
  with_tool(() => {
    names = List.filled_by(
      40,
      at => "{at.zero_pad(2)}{if at % 19 == 1 { "/deep.pbn/a" } else { "" }}.pbn",
    )

    // A large file's parts are read after the others, but its problem still comes in its place.
    for at in 0..40 {
      write_file("past/{names[7 * at % 40]}", if at == 1 { "; -\n".repeat(70_000) } else { "" })
    }

    expect run_command("fresh.pbn -a past").stderr.lines()
      == names.map(name => "repeats: past/{name}: no PBN deals in this file").map(line => line[..])
  })
}

test "a folder with no deal files is a problem, unless all its files were reached before"
    with scenarios {
  with_tool(() => {
    write_deals("notes/old.txt", shuffles([6]))
    write_deals("notes/more/old.txt", shuffles([7]))
    problem = "repeats: notes: no .pbn, .lin, .dup or .bri files in this folder\n"
    expect run_command("fresh.pbn -a notes/old.txt -a notes/more/old.txt -a notes")
      == CommandResult { stdout: "Checked 2 planned boards and 2 archived boards.\nNo repeats.\n" }
    expect run_command("fresh.pbn -a notes/old.txt -a notes").stderr == problem
    expect run_command("fresh.pbn -a notes -a notes/old.txt -a notes/more").stderr == problem
  })
}

test "a folder that can't be read makes the check incomplete" with scenarios {
  with_tool(() => {
    write_deals("past/locked/june.pbn", shuffles([5]))
    write_deals("past/may.pbn", shuffles([6]))
    scenarios.main_host().edit_disk((edit disk) => { disk.denied = ["past/locked"] })
    run = run_command("fresh.pbn -a past")
    expect run.exit_code == 2 and run.stdout.contains("1 archived board.\nTHE CHECK IS INCOMPLETE")
    expect run.stderr == "repeats: past/locked: access is denied\n"
  })
}

test "a file is read by its own name if its folder can't be listed" with scenarios {
  with_tool(() => {
    write_deals("past/locked/june.pbn", shuffles([5]))
    write_deals("past/may.pbn", shuffles([6]))
    set_mode("past/locked", 0o100)
    run = run_command("fresh.pbn -a past -a past/locked/june.pbn")
    expect run.stderr == "repeats: past/locked: access is denied\n"
    expect run.stdout.contains("fresh.pbn board 2 repeats past/locked/june.pbn board 1\n")
  })
}

test "a folder that's in the archive twice is read once" with scenarios {
  with_tool(() => {
    write_file("tonight.pbn", pbn_text(1, tonight))
    write_file("past/2024/may.pbn", pbn_text(1, [
      "N:74.AKQ86.Q763.J2 KJT8.5.J842.K764 AQ532.94.AK.QT53 96.JT732.T95.A98",
      "N:A982.K53.JT8.AK6 KJ76.2.K9752.732 Q53.AJT74.AQ.T94 T4.Q986.643.QJ85",
    ]))
    write_file("past/2025/june.pbn", pbn_text(7, tonight[..2]))
    stdout = """
      EXACT REPEATS: all 52 cards match

      tonight.pbn boards 1-2 repeat past/2025/june.pbn boards 7-8, a run of 2
        exact: board 1 (line 2) is board 7 (line 2) unchanged
        exact: board 2 (line 5) is board 8 (line 5) unchanged

      Checked 3 planned boards and 4 archived boards.
      Planned boards that repeat exactly: 2

      """
    expect run_command("tonight.pbn -a past -a ./past/2025")
      == CommandResult { exit_code: 1, stdout }
  })
}

test "a file keeps its first name and has its problems once, but a copy is another" with scenarios {
  with_tool(() => {
    misdeal = "N:74.KKQ86.Q763.J2 KJT8.5.J842.K764 AQ532.94.AK.QT53 96.JT732.T95.A98"
    write_file("tonight.pbn", pbn_text(1, tonight))
    write_file("past/june.pbn", pbn_text(7, tonight[..2]) + pbn_text(9, [misdeal]))
    write_file("past/copy.pbn", pbn_text(7, tonight[..2]))
    stdout = """
      EXACT REPEATS: all 52 cards match

      tonight.pbn boards 1-2 repeat ./past/june.pbn boards 7-8, a run of 2
        exact: board 1 (line 2) is board 7 (line 2) unchanged
        exact: board 2 (line 5) is board 8 (line 5) unchanged

      tonight.pbn boards 1-2 repeat past/copy.pbn boards 7-8, a run of 2
        exact: board 1 (line 2) is board 7 (line 2) unchanged
        exact: board 2 (line 5) is board 8 (line 5) unchanged

      Checked 3 planned boards and 4 archived boards.
      Planned boards that repeat exactly: 2
      THE CHECK IS INCOMPLETE: 1 problem in reading the deals.

      """
    stderr = "repeats: ./past/june.pbn:8: board 9: HK is dealt twice\n"
    expect run_command("tonight.pbn -a ./past/june.pbn -a past")
      == CommandResult { exit_code: 2, stdout, stderr }
  })
}

test "a file that's planned and archived, or planned twice, repeats itself once" with scenarios {
  with_tool(() => {
    write_file("past/june.pbn", pbn_text(7, tonight[..2]))
    stdout = """
      EXACT REPEATS: all 52 cards match

      past/june.pbn boards 7-8 repeat past/june.pbn boards 7-8, a run of 2
        exact: board 7 (line 2) is board 7 (line 2) unchanged
        exact: board 8 (line 5) is board 8 (line 5) unchanged

      Checked 2 planned boards and 2 archived boards.
      Planned boards that repeat exactly: 2

      """
    expect run_command("past/june.pbn -a past -a past") == CommandResult { exit_code: 1, stdout }
    expect run_command("past/june.pbn past").stdout
      == stdout.replace("2 planned boards and 2", "4 planned boards and 0")
  })
}

// These are in the order that they're listed in. Some have another's name, or begin as it does.
const archive_files: List<Text> = [
  "club/a.pbn",
  "club/b/a.pbn",
  "club/b/c/a.pbn",
  "club/b/c/old.txt",
  "club/b/c/z.pbn",
  "club/b/old.txt",
  "club/b.pbn",
  "club/b2/a.pbn",
  "club2/b/a.pbn",
]

const archive_folders: List<Text> = ["club", "club/b", "club/b/c", "club/b2", "club2", "club2/b"]

test "each archived file counts once, under the name and in the place where it's first reached" (
  seed: u64,
) with scenarios {
  with_tool(() => {
    // Every file has the same text, which leaves a line in the report and one among the problems.
    for file in archive_files {
      write_file(file, pbn_text(1, [shuffled_deal(4).written()]) + "[Board \"2\"]")
    }

    var rng = random.new(seed), arguments = "fresh.pbn"
    var first_names = Map<Text, Text>(), named = Set<Text>()
    for at in 0..=rng.below(5) {
      paths = if rng.below(2) == 0 { archive_files } else { archive_folders }
      path = paths[rng.below(paths.size)]
      name = respelled(path, "link{at}", edit rng)
      arguments.add(" -a {name}")
      named.add(path)
      for file in archive_files {
        if "{file}/".starts_with("{path}/") and not first_names.has(file) {
          first_names[file] = name + file.trim_prefix(path)
        }
      }
    }

    names = first_names.filter_map((file, name) => if file.ends_with(".pbn") or named.has(file) {
      name
    } else {
      none
    })

    passed_over = first_names.size - names.size
    run = run_command(arguments)
    expect run.stdout.lines()
        .filter_map(line => line.strip_prefix("fresh.pbn board 1 repeats "))
        .map(rest => "{rest}")
      == names.map(name => "{name} board 1")
    expect run.stderr == names.map(name => "repeats: {name}:4: board 2 has no Deal tag\n").join("")
    expect run.stdout.contains(" and {names.size} archived board")
    expect run.stdout.contains("Passed over") == (passed_over > 0)
    expect passed_over == 0 or run.stdout.contains("Passed over {passed_over} file")
  })
}

test "naming part of the archive again changes nothing, whatever is wrong with it" with scenarios {
  with_tool(() => {
    write_deals("past/june.pbn", shuffles([5]))
    write_file("past/empty.pbn", "")
    write_file("past/large.pbn", samples.large_export([4, 6]))
    write_deals("past/locked.pbn", shuffles([4]))
    write_deals("past/locked/may.pbn", shuffles([4]))
    write_deals("past/shut/may.pbn", shuffles([4]))
    write_file("past/notes/tea.txt", "milk")
    write_file("notes/tea.txt", "milk")
    make_link("june.pbn", "past/latest.pbn")
    set_mode("past/locked.pbn", 0)
    set_mode("past/locked", 0)
    set_mode("past/shut", 0o400)

    arguments = "fresh.pbn -a past -a notes -a gone"
    once = run_command(arguments)
    expect once.stderr.lines().size == 7
    again = each(
      "past",
      "past/june.pbn",
      "past/empty.pbn",
      "past/large.pbn",
      "past/locked.pbn",
      "past/locked",
      "past/shut/may.pbn",
      "past/notes",
      "past/latest.pbn",
      "notes",
      "gone",
    )
    expect run_command("{arguments} -a {each("", "./")}{again}") == once
  })
}
