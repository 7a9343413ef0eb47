import random
import ./changes { Equivalence }
import ./model
import ./repeats { Plan }
import ./samples

const loosest = Equivalence { rotates_seats: true, exchanges_suits: true, low_ranks: 8 }

fn boards_of(seeds: [u64]) -> List<Placed> { samples.boards(seeds.map(model.shuffled_deal)) }

fn runs_between(planned: [List<Placed>], earlier: [Placed]) -> List<Run> {
  find_runs(
    Plan(planned.map(boards => samples.board_set("", boards)), loosest).repeats_of_archived(earlier)
  )
}

// Returns each run's first planned board, first earlier board and length.
fn outline(planned: [List<Placed>], earlier: [Placed]) -> List<(Int, Int, Int)> {
  runs_between(planned, earlier)
    .map(
      run => (run.first().planned.board.number, run.first().earlier.board.number, run.repeats.size)
    )
    .sorted()
}

test "a run may have been renumbered, and ends at a fresh board" {
  expect outline([boards_of([3, 4, 5, 9, 7])], boards_of([1, 2, 3, 4, 5, 6, 7]))
    == [(1, 3, 3), (5, 7, 1)]
}

test "boards in another order are lone repeats" {
  expect outline([boards_of([2, 1])], boards_of([1, 2])) == [(1, 2, 1), (2, 1, 1)]
}

test "a set that was played twice gives two runs" {
  expect outline([boards_of([1, 2])], boards_of([1, 2, 1, 2])) == [(1, 1, 2), (1, 3, 2)]
}

test "a run ends at a gap in either set's numbers" {
  var gapped = boards_of([1, 2, 3])
  gapped[2].board.number = 4
  expect outline([gapped], boards_of([1, 2, 3])) == [(1, 1, 2), (4, 3, 1)]
  expect outline([boards_of([1, 2, 3])], gapped) == [(1, 1, 2), (3, 4, 1)]
}

test "a run stays in one planned set" {
  expect outline([boards_of([1, 8]), boards_of([9, 2])], boards_of([1, 2]))
    == [(1, 1, 1), (2, 2, 1)]
}

test "every repeat is in one run, which is in order and as long as it can be" (seed: u64) {
  var rng = random.new(seed)
  planned = samples.boards(samples.related_deals(seed, edit rng))
  earlier = samples.boards(samples.related_deals(seed, edit rng))
  expected = Plan([samples.board_set("", planned)], loosest)
    .repeats_of_archived(earlier)
    .map(
      repeat => (repeat.planned.position, repeat.earlier.position, repeat.link.closeness is :exact)
    )

  var covered = List<(Int, Int, Bool)>()
  for run in runs_between([planned], earlier) {
    (at, earlier_at, is_exact) =
      (run.first().planned.position, run.first().earlier.position, run.closeness() is :exact)
    expect not expected.has((at - 1, earlier_at - 1, is_exact))
    for step, repeat in run.repeats {
      expect (repeat.planned.position, repeat.earlier.position) == (at + step, earlier_at + step)
      covered.push((at + step, earlier_at + step, is_exact))
    }
  }

  expect covered.sorted() == expected.sorted()
}
