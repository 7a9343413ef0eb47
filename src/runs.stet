// Groups repeats into runs: boards in a row that repeat earlier boards in a row.
import ./links { Closeness }
import ./repeats { Placed, Repeat }

// A lone repeat is a run of one.
pub type Run { pub readonly repeats: List<Repeat> }
  claim @repeats.size > 0
  claim every repeat in @repeats { repeat.link.closeness == @repeats[0].link.closeness }

pub fn Run.first(self) -> Repeat { @repeats[0] }
pub fn Run.last(self) -> Repeat { @repeats[@repeats.size - 1] }
pub fn Run.closeness(self) -> Closeness { @repeats[0].link.closeness }

// Takes the repeats of one earlier set.
pub fn find_runs(take repeats: List<Repeat>) -> List<Run> {
  claim result.sum(run => run.repeats.size) == old repeats.size

  // The boards of a run are all the same distance from their earlier ones, so this lines them up.
  repeats.sort_by(
    repeat => (
      repeat.planned_set,
      repeat.planned.position - repeat.earlier.position,
      repeat.planned.position,
    )
  )

  var runs = List<Run>()
  for repeat in repeats {
    if edit runs.last() is some(run) and continues(run.last(), repeat) {
      run.repeats.push(repeat)
    } else {
      runs.push(Run { repeats: [repeat] })
    }
  }

  runs
}

fn continues(previous: Repeat, next: Repeat) -> Bool {
  next.planned_set == previous.planned_set
    and next.link.closeness == previous.link.closeness
    and is_next_board(previous.planned, next.planned)
    and is_next_board(previous.earlier, next.earlier)
}

// The numbers have to follow on too, so that "boards 5-8" never covers a board that's not there.
fn is_next_board(previous: Placed, next: Placed) -> Bool {
  next.position == previous.position + 1 and next.board.number == previous.board.number + 1
}
