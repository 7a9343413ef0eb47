import cli
import cores
import io
import system
import ./cards { Rank, rank_letters }
import ./changes { Equivalence }
import ./reading
import ./repeats { Plan }
import ./report { Finding, Report }
import ./runs
import ./sources { Batch }

// Checks planned bridge deals against an archive and against each other. Exits with 0 if there are
// no repeats, 1 if there are some, and 2 if the check is incomplete.
data Options {
  planned: Planned,         // a PBN file or a folder of upcoming deals
  archive: List<cli.File>,  // a PBN file or a folder of past deals
  fixed_seats: Bool,        // don't look for rotated seats
  fixed_suits: Bool,        // don't look for exchanged suits
  // also find near repeats, ignoring cards up to RANK (2-9, T, J, Q or K)
  ignore_low: HighestIgnored?,
}

Options is cli.Cli {
  planned as "PLANNED", archive as "-a --archive PATH", ignore_low as "-l --ignore-low RANK"
}

type Planned = List<cli.File> where it.size > 0

data HighestIgnored { rank: Rank } where rank < 12

HighestIgnored is Shown {
  fn text(self) -> Text { "{Char(rank_letters[@rank])}" }
}

HighestIgnored is FromText {
  misfit = "must be 2 to 9, T, J, Q or K"

  fn read(text: Str) -> HighestIgnored? {
    [letter] = (if text == "10" { "T" } else { text }).bytes else return none
    rank = try rank_letters.bytes[..12].find(letter.upper_ascii())
    HighestIgnored { rank }
  }
}

fn Options.equivalence(self) -> Equivalence {
  Equivalence {
    rotates_seats: not @fixed_seats,
    exchanges_suits: not @fixed_suits,
    low_ranks: @ignore_low.map(highest => highest.rank + 1) else 0,
  }
}

// All that's kept of a batch of archived files.
data Searched { boards: Int = 0, findings: List<Finding> = [], problems: List<Text> = [] }

fn search(plan: Plan, batch: Batch) -> Searched {
  var searched = Searched {}
  for loaded in reading.load(batch) {
    searched.boards += loaded.set.boards.size
    searched.findings.append(
      findings_in(loaded.set.name, plan.repeats_of_archived(loaded.set.boards))
    )
    searched.problems.append(loaded.problems)
  }

  searched
}

fn findings_in(earlier_name: Str, take found: List<repeats.Repeat>) -> List<Finding> {
  runs.find_runs(found).map(run => Finding { earlier_name, run })
}

fn check(options: Options) -> u8 {
  (planned, archive) = (sources.list(options.planned), sources.list(options.archive))
  var problems = planned.problems + archive.problems, sets = List<repeats.BoardSet>()
  loaded_batches = cores.map(planned.batches, batch => reading.load(batch))
  for batch in take loaded_batches {
    for loaded in take batch {
      problems.append(loaded.problems)
      sets.push(loaded.set)
    }
  }

  equivalence = options.equivalence()
  plan = Plan(sets, equivalence)
  var findings = List<Finding>(), archived_boards = 0
  for searched in cores.map(archive.batches, batch => search(plan, batch)) {
    archived_boards += searched.boards
    findings.append(searched.findings)
    problems.append(searched.problems)
  }

  for at, set in plan.sets {
    findings.append(findings_in(set.name, plan.repeats_of_planned(at)))
  }

  for problem in problems { Log.line("repeats: {system.unquoted_line(problem)}") }
  exit_code: u8 = if not problems.is_empty() { 2 } else if findings.is_empty() { 0 } else { 1 }
  outcome = Report {
    planned: plan.sets,
    low_ranks: equivalence.low_ranks,
    findings,
    archived_boards,
    passed_over: planned.passed_over + archive.passed_over,
    problems: problems.size,
  }

  io.with_stdout(add => outcome.write(add))
  exit_code
}

fn main() -> u8 {
  options = cli.read<Options>("repeats") catch e { return cli.report(e) }
  check(options) catch e { io.report(2, "repeats: the report is incomplete: {e}") }
}
