import random
import ./model
import ./samples

test "two deals share a form just when the plain version finds a repeat" (
  seed: u64,
  equivalence: Equivalence,
) {
  var rng = random.new(seed)
  earlier = samples.base_deal(seed)
  planned = samples.disguised(earlier, edit rng)
  is_repeat = model.fewest_moved(earlier, planned, samples.plain_rules(equivalence)) is not none
  expect (standard_form(samples.packed(earlier), equivalence)
      == standard_form(samples.packed(planned), equivalence))
    == is_repeat
}

test "all 96 disguises of a deal have one form" {
  equivalence = Equivalence { rotates_seats: true, exchanges_suits: true, low_ranks: each(0, 8) }
  deal = samples.base_deal(each(u64(0), 1))
  form = standard_form(samples.packed(deal), equivalence)
  for change in model.plain_changes(true, true) {
    expect standard_form(samples.packed(deal.changed(change)), equivalence) == form
  }
}

test "a mirror image isn't a repeat" {
  equivalence = Equivalence { rotates_seats: true, exchanges_suits: true, low_ranks: 0 }
  deal = model.shuffled_deal(1)
  mirrored = model.PlainDeal { owners: deal.owners.map(seat => (4 - seat) % 4) }
  expect standard_form(samples.packed(deal), equivalence)
    != standard_form(samples.packed(mirrored), equivalence)
}
