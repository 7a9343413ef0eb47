import random
import ./changes { Equivalence }
import ./model
import ./samples

test "the link is as close and as simple as the plain version's" (
  seed: u64,
  equivalence: Equivalence,
) {
  var rng = random.new(seed)
  earlier = samples.base_deal(seed)
  planned = samples.disguised(earlier, edit rng)
  (first, second) = (samples.packed(earlier), samples.packed(planned))
  link = connect(first, second, equivalence.changes(), equivalence.low_ranks)
  expected = model.simplest_match(earlier, planned, samples.plain_rules(equivalence))

  expect link.map(
    found => (
      moved_cards(found.change.apply(first), second).size,
      found.change.suits_moved(),
      found.change.turns,
    )
  ) == expected
  expect link?.closeness
    == expected.map(((moved, _, _)) => if moved == 0 { Closeness.exact } else { :near })
}

test "an exact match isn't hidden by a simpler change that only fits the high cards" {
  // North has every card from the three up in these layouts, so only the twos tell suits apart.
  (earlier, planned) = (Layout { suits: [1, 2, 0, 0] }, Layout { suits: [2, 1, 0, 0] })
  allowed = Equivalence { rotates_seats: true, exchanges_suits: true, low_ranks: 1 }.changes()
  expect connect(earlier, planned, allowed, 1)
    == Link { change: Change { turns: 0, sources: [1, 0, 2, 3] }, closeness: :exact }
}
