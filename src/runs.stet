// Groups repeats into runs: boards in a row that repeat earlier boards in a row.
import ./links { Closeness }
import ./repeats { Placed, Repeat }

// A lone repeat is a run of one.
pub type Run { pub readonly repeats: List<Repeat> }
  claim @repeats.size > 0
  claim every repeat in @repeats { repeat.link.closeness == @repeats[0].link.closeness }

  // In both files, a run's boards are next to each other and numbered one after another.
  claim every step, repeat in @repeats { is_steps_after(repeat, @repeats[0], step) }

spec fn is_steps_after(later: Repeat, first: Repeat, steps: Int) -> Bool {
  later.planned_set == first.planned_set
    and later.planned.position == first.planned.position + steps
    and later.earlier.position == first.earlier.position + steps
    and later.planned.board.number == first.planned.board.number + steps
    and later.earlier.board.number == first.earlier.board.number + steps
}

spec fn could_join(run: Run, next: Run) -> Bool {
  is_steps_after(next.first(), run.last(), 1) and next.closeness() == run.closeness()
}

spec fn has_no_pair_twice(repeats: [Repeat]) -> Bool {
  every j in 0..repeats.size {
    every i in 0..j { not is_same_pair(repeats[i], repeats[j]) }
  }
}

spec fn is_same_pair(a: Repeat, b: Repeat) -> Bool {
  a.planned_set == b.planned_set
    and a.planned.position == b.planned.position
    and a.earlier.position == b.earlier.position
}

pub fn Run.first(self) -> Repeat { @repeats[0] }
pub fn Run.last(self) -> Repeat { @repeats[@repeats.size - 1] }
pub fn Run.closeness(self) -> Closeness { @repeats[0].link.closeness }

// Takes the repeats of one earlier set.
pub fn find_runs(take repeats: List<Repeat>) -> List<Run> {
  claim result.sum(run => run.repeats.size) == old repeats.size
  claim is_permutation(result.flat_map(run => run.repeats), old repeats)

  // No run is cut short.
  claim if has_no_pair_twice(old repeats) {
    every run in result {
      every next in result { not could_join(run, next) }
    }
  }

  repeats.sort_by(line_up)

  // With no ties, a repeat that could continue a run comes right after that run's last.
  prove if has_no_pair_twice(old repeats) { is_lined_up(repeats) }
  split_into_runs(repeats)
}

// The boards of a run are all the same distance from their earlier ones, so this lines them up.
fn line_up(repeat: Repeat) -> (Int, Int, Int) {
  (repeat.planned_set, repeat.planned.position - repeat.earlier.position, repeat.planned.position)
}

spec fn comes_before(a: Repeat, b: Repeat) -> Bool {
  (a.planned_set, a.planned.position - a.earlier.position, a.planned.position)
    < (b.planned_set, b.planned.position - b.earlier.position, b.planned.position)
}

spec fn is_lined_up(repeats: [Repeat]) -> Bool {
  every at in 1..repeats.size { comes_before(repeats[at - 1], repeats[at]) }
}

fn split_into_runs(repeats: [Repeat]) -> List<Run> {
  claim result.sum(run => run.repeats.size) == repeats.size
  claim result.flat_map(run => run.repeats) == repeats
  claim if is_lined_up(repeats) {
    every run in result {
      every next in result { not could_join(run, next) }
    }
  }

  var runs = List<Run>()
  for at, repeat in repeats {
    invariant runs.flat_map(run => run.repeats) == repeats[..at]
    invariant runs.sum(run => run.repeats.size) == at
    invariant if at == 0 {
      runs.size == 0
    } else {
      runs.size > 0 and runs[runs.size - 1].last() == repeats[at - 1]
    }

    invariant if is_lined_up(repeats) {
      every j in 0..runs.size {
        every i in 0..j { comes_before(runs[i].last(), runs[j].first()) }
      }
    }

    invariant if is_lined_up(repeats) {
      every j in 0..runs.size {
        every i in 0..j { not could_join(runs[i], runs[j]) }
      }
    }

    if edit runs.last() is some(run) and continues(run.last(), repeat) {
      run.repeats.push(repeat)
    } else {
      runs.push(Run { repeats: [repeat] })
    }
  }

  runs
}

fn continues(previous: Repeat, next: Repeat) -> Bool {
  next.planned_set == previous.planned_set
    and next.link.closeness == previous.link.closeness
    and is_next_board(previous.planned, next.planned)
    and is_next_board(previous.earlier, next.earlier)
}

// The numbers have to follow on too, so that "boards 5-8" never covers a board that's not there.
fn is_next_board(previous: Placed, next: Placed) -> Bool {
  next.position == previous.position + 1 and next.board.number == previous.board.number + 1
}
