import random
import ./model
import ./samples

test "boards share a fingerprint just when the plain version finds a repeat" (
  seed: u64,
  equivalence: Equivalence,
) {
  var rng = random.new(seed)
  deals = samples.related_deals(seed, edit rng) + samples.related_deals(seed, edit rng)
  prints = fingerprints_of(samples.boards(deals).map(placed => placed.board), equivalence)
  expect prints.size == deals.size
  for at in 1..deals.size {
    other = rng.below(at)
    moved = model.fewest_moved(deals[other], deals[at], samples.plain_rules(equivalence))
    expect (prints[other] == prints[at]) == (moved is not none)
  }
}

test "packed fingerprints come back, and a range of top bytes picks out its own" (
  seed: u64,
  size: u8,
  lowest: u8,
  highest: u8,
) {
  var rng = random.new(seed)
  var packed = Fingerprints()
  var visited = List<Fingerprint>()
  var picked: List<Fingerprint> = [1]
  prints: List<Fingerprint> = List.filled_by(size, _ => u64(rng.below(1 << 40)))
  packed.extend(prints)
  expect packed.list() == prints

  packed.pick_between(lowest, highest, edit picked, print => visited.push(print))
  expect visited == prints.filter(print => lowest <= print >> 32 <= highest)
  expect picked == visited
}
