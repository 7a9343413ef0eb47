// Words the findings for the director.
import ./cards { Seat, Suit, rank_letters }
import ./changes { LowRanks }
import ./contents { Unit }
import ./findings { Finding }
import ./links { Closeness }
import ./repeats { BoardSet, Repeat }

pub data Report {
  planned: [BoardSet],
  low_ranks: LowRanks,
  findings: List<Finding>,
  planned_boards: Int,
  archived_boards: Int,
  skipped: Int = 0,
  passed_over: Int = 0,
  left_out: Int = 0,
  problems: Int,
}

pub table Verdict | exit_code: u8 {
  all_clear       | 0
  repeats         | 1
  incomplete      | 2
}

// Both the last line and the exit code come from this.
pub fn Report.verdict(self) -> Verdict {
  if @problems > 0 { :incomplete } else if @findings.is_empty() { :all_clear } else { :repeats }
}

pub fn Report.write<E>(self, add: fn([u8]) fails E) {
  for closeness in Closeness.all {
    section = @findings
      .filter(finding => finding.run.closeness() == closeness)
      .sorted_by(finding => planned_place(finding.run.first()))
    if section.is_empty() { continue }
    add("{@heading(closeness)}\n\n")
    for finding in section { add("{@describe(finding)}\n") }
  }

  add(@summary())
}

fn planned_place(repeat: Repeat) -> (Int, Int) { (repeat.planned_set, repeat.planned.position) }

fn Report.heading(self, closeness: Closeness) -> Text {
  match closeness {
    :exact => "EXACT REPEATS: all 52 cards match"
    :near => "NEAR REPEATS: these match only if {@ignored_cards()} are ignored"
  }
}

fn Report.ignored_cards(self) -> Text {
  if @low_ranks == 1 { "twos" } else { "cards from 2 to {Char(rank_letters[@low_ranks - 1])}" }
}

fn Report.describe(self, finding: Finding) -> Text {
  (first, last) = (finding.run.first(), finding.run.last())
  (planned_file, earlier_file) = (@planned[first.planned_set].file, finding.earlier_file)
  planned = "{planned_file.name} {boards(first.planned.board.number, last.planned.board.number)}"
  earlier = "{earlier_file.name} {boards(first.earlier.board.number, last.earlier.board.number)}"
  size = finding.run.repeats.size
  var text = if size == 1 {
    "{planned} repeats {earlier}\n"
  } else {
    "{planned} repeat {earlier}, a run of {size}\n"
  }

  for repeat in finding.run.repeats {
    text.add(describe_pair(repeat, planned_file.unit, earlier_file.unit))
  }

  text
}

fn boards(first: Int, last: Int) -> Text {
  if first == last { "board {first}" } else { "boards {first}-{last}" }
}

// Each pair has its own label, so that a line that's quoted by itself can't mislead.
fn describe_pair(repeat: Repeat, planned_unit: Unit, earlier_unit: Unit) -> Text {
  (planned, earlier) = (repeat.planned.board, repeat.earlier.board)
  steps = connecting_steps(repeat)
  ending = if steps.is_empty() { "unchanged" } else { "with these changes" }
  var text = "  {repeat.link.closeness.name}: board {planned.number} ({planned_unit.name} {planned.location})"
    + " is board {earlier.number} ({earlier_unit.name} {earlier.location}) {ending}\n"
  for step in steps { text.add("    {step}\n") }
  text
}

// Lists what to do to the earlier deal, in order, to get the planned one.
fn connecting_steps(repeat: Repeat) -> List<Text> {
  change = repeat.link.change
  var steps = List<Text>()
  if change.turns != 0 {
    moves = Seat.all.map(seat => "{seat.title} to {seat.turned(change.turns).title}")
    steps.push("seats: {moves.join(", ")}")
  }

  if change.suits_moved() != 0 {
    moves = Suit.all
      .map(suit => (Suit.all[change.sources[Int(suit)]], suit))
      .filter(((from, to)) => from != to)
      .sorted_by(((from, _)) => Int(from))
      .map(((from, to)) => "{from.name} to {to.name}")
    steps.push("suits: {moves.join(", ")}")
  }

  if repeat.link.closeness is :near {
    (before, after) =
      (change.apply(repeat.earlier.board.deal.layout), repeat.planned.board.deal.layout)
    moves = links.moved_cards(before, after)
      .map(card => "{card} {before.owner(card).title} to {after.owner(card).title}")
    steps.push("low cards: {moves.join(", ")}")
  }

  steps
}

fn Report.summary(self) -> Text {
  var text = "Checked {counted(@planned_boards, "planned board")} and {counted(@archived_boards, "archived board")}.\n"

  if @skipped > 0 {
    text.add("Skipped {counted(@skipped, "planned board")} not chosen by --boards.\n")
  }

  if @passed_over > 0 {
    text.add(
      "Passed over {counted(@passed_over, "file")} not named *.pbn, *.lin, *.dup or *.bri.\n"
    )
  }

  if @left_out > 0 {
    text.add("Left out {counted(@left_out, "file")} with the same name and deals as another.\n")
  }

  exact = @repeated_boards(:exact)
  near = @repeated_boards(:near).difference(exact)
  if not @findings.is_empty() {
    text.add("Planned boards that repeat exactly: {exact.size.with_commas()}\n")
    if @low_ranks > 0 {
      text.add(
        "Planned boards that repeat only if {@ignored_cards()} are ignored: {near.size.with_commas()}\n"
      )
    }
  }

  text + @last_line()
}

fn Report.last_line(self) -> Text {
  claim (result == "No repeats.\n") == (@problems <= 0 and @findings.is_empty())

  match @verdict() {
    :all_clear => "No repeats.\n"
    :repeats => ""
    :incomplete =>
      "THE CHECK IS INCOMPLETE: {counted(@problems, "problem")} in reading the deals.\n"
  }
}

fn Report.repeated_boards(self, closeness: Closeness) -> Set<(Int, Int)> {
  var places = Set<(Int, Int)>()
  for finding in @findings {
    if finding.run.closeness() != closeness { continue }
    for repeat in finding.run.repeats { places.add(planned_place(repeat)) }
  }

  places
}

fn counted(count: Int, noun: Str) -> Text {
  "{count.with_commas()} {noun}{if count == 1 { "" } else { "s" }}"
}
