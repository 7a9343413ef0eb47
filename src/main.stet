import cli
import io
import system
import ./board_range { BoardRange, is_chosen }
import ./cards { Rank, rank_letters }
import ./changes { Equivalence }
import ./findings
import ./repeats { Plan }
import ./report { Report }
import ./screening
import ./sources

// Checks planned bridge deals against an archive and against each other. Reads PBN, LIN, DUP and
// BRI files. Exits with 0 if there are no repeats, 1 if there are some, and 2 if the check is
// incomplete.
data Options {
  names: List<Name>,
  boards: BoardRange?,  // check only the planned boards with these numbers, as in 25-48, or just 7
  fixed_seats: Bool,    // don't look for rotated seats
  fixed_suits: Bool,    // don't look for exchanged suits
  // also find near repeats, ignoring cards up to RANK (2-9, T, J, Q or K)
  ignore_low: HighestIgnored?,
}
  where planned_groups(names) >= 1, "too few arguments for PLANNED...: expected at least 1",
    planned_groups(names) <= 1,
    "the planned names must stand together, and -a takes one file or folder"

Options is cli.Cli {
  boards as "--boards FROM-TO", ignore_low as "-l --ignore-low RANK"
}

type Name =
  | planned(cli.File)  // a file or a folder of upcoming deals (one or more, together)
  | archive(cli.File)  // a file or a folder of past deals

Name is cli.Cli { planned as "PLANNED", archive as "-a --archive PATH" }

// In `tonight.pbn -a old/*.pbn`, the shell's second group of names was meant for the archive.
fn planned_groups(names: [Name]) -> Int {
  names.chunks_by(name => name is :planned(_)).count(group => group[0] is :planned(_))
}

data HighestIgnored { rank: Rank } where rank < 12

HighestIgnored is Shown {
  fn text(self) -> Text { "{Char(rank_letters[@rank])}" }
}

HighestIgnored is FromText {
  misfit = "must be 2 to 9, T, J, Q or K"

  fn read(text: Str) -> HighestIgnored? {
    [letter] = (if text == "10" { "T" } else { text }).bytes else return none
    rank = try rank_letters.bytes[..12].find(letter.upper_ascii())
    HighestIgnored { rank }
  }
}

fn Options.planned(self) -> List<cli.File> {
  @names.filter_map(name => if name is :planned(file) { file } else { none })
}

fn Options.archive(self) -> List<cli.File> {
  @names.filter_map(name => if name is :archive(file) { file } else { none })
}

fn Options.equivalence(self) -> Equivalence {
  Equivalence {
    rotates_seats: not @fixed_seats,
    exchanges_suits: not @fixed_suits,
    low_ranks: @ignore_low.map(highest => highest.rank + 1) else 0,
  }
}

// Listing the files and screening them have turned up nothing that couldn't be read.
spec fn has_met_no_problem() -> Bool {
  (every sources.list(_, _) returned listing { listing.problems.is_empty() })
    and every screening.screen(_, _, _, _) returned both {
      both.0.problems.is_empty() and both.1.problems.is_empty()
    }
}

fn check(options: Options) -> u8 {
  claim if succeeds { (result != 2) == has_met_no_problem() }
  claim if succeeds and result != 2 {
    last findings.find_all returned found and result == if found.is_empty() { 0 } else { 1 }
  }

  // All the boards that the screening kept are compared, by the same equivalence.
  claim before findings.find_all(plan, past) {
    plan.equivalence == options.equivalence()
      and any screening.screen(_, _, used, _) returned both {
        used == plan.equivalence and plan.sets == both.0.sets and past == both.1.sets
      }
  }

  claim before Report.write(outcome, _) {
    (outcome.problems <= 0) == has_met_no_problem()
      and last findings.find_all returned found
      and outcome.findings == found
  }

  // A skipped board is never listed as a repeat, or as what another board repeats.
  claim before Report.write(outcome, _) {
    last screening.screen returned both and every finding in outcome.findings {
      every repeat in finding.run.repeats {
        is_chosen(repeat.planned.board.number, options.boards)
          and (is_chosen(repeat.earlier.board.number, options.boards)
            or findings.has_board(both.1.sets, repeat.earlier))
      }
    }
  }

  planned_files = sources.list(options.planned(), :read_each_time)
  archive_files = sources.list(options.archive(), :read_once)
  equivalence = options.equivalence()
  (planned, archived) = screening.screen(planned_files, archive_files, equivalence, options.boards)
  problems = planned_files.problems + archive_files.problems + planned.problems + archived.problems

  plan = Plan(planned.sets, equivalence)
  found = findings.find_all(plan, archived.sets)

  for problem in problems { Log.line("repeats: {system.unquoted_line(problem)}") }
  outcome = Report {
    planned: plan.sets,
    low_ranks: equivalence.low_ranks,
    findings: found,
    planned_boards: planned.boards,
    archived_boards: archived.boards,
    skipped: planned.skipped,
    passed_over: planned_files.passed_over + archive_files.passed_over,
    left_out: planned.left_out + archived.left_out,
    problems: problems.size,
  }

  io.with_stdout(add => outcome.write(add))
  outcome.verdict().exit_code
}

fn main() -> u8 {
  claim every check(_) returned code { result == code }
  claim if check failed _ { result == 2 }

  options = cli.read<Options>("repeats") catch e { return cli.report(e) }
  check(options) catch e { io.report(2, "repeats: the report is incomplete: {e}") }
}
