import ./model
import ./samples

test "the allowed changes make the same deals as the plain version's" (
  seed: u64,
  equivalence: Equivalence,
) {
  deal = model.shuffled_deal(seed)
  layout = samples.packed(deal)
  expected = model.plain_changes(equivalence.rotates_seats, equivalence.exchanges_suits)
    .map(change => copy samples.packed(deal.changed(change)).suits[..])
  expect equivalence.changes().map(change => copy change.apply(layout).suits[..]).sorted()
    == expected.sorted()
}

test "the simplest changes come first" {
  changes = Equivalence { rotates_seats: true, exchanges_suits: true, low_ranks: 0 }.changes()
  expect changes.size == 96
  expect changes[0] == Change { turns: 0, sources: [0, 1, 2, 3] }
  expect changes[3] == Change { turns: 3, sources: [0, 1, 2, 3] }
  expect changes[4].suits_moved() == 2
  expect changes.map(change => (change.suits_moved(), change.turns)).is_sorted()
}
