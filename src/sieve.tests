import random

fn packed(prints: [Fingerprint]) -> Fingerprints {
  var set = Fingerprints()
  set.extend(prints)
  set
}

fn random_prints(count: Int, edit rng: random.Rng) -> List<Fingerprint> {
  List.filled_by(count, _ => u64(rng.below(1 << 40)))
}

test "nothing is forgotten, and whatever comes twice is an echo" (
  first: List<Fingerprint>,
  second: List<Fingerprint>,
) {
  (sieve, echoes) = Sieve.of([packed(first), packed(second)], 8)
  echoed = echoes.list()
  all = first + second
  for print in all {
    expect sieve.may_have(print)
    if all.count(other => other == print) > 1 { expect echoed.has(print) }
  }
}

test "a large set is shared among cores, and still holds back most strangers" {
  var rng = random.new(1)
  prints = random_prints(3 * few, edit rng) + [0, (1 << 40) - 1]
  twice = prints.last_items(1000)
  (sieve, echoes) = Sieve.of([packed(prints), packed(twice)], 8)
  echoed = Set.of(echoes.list())
  expect prints.all(print => sieve.may_have(print)) and twice.all(print => echoed.has(print))
  expect echoes.size() < prints.size / 50
  expect random_prints(10_000, edit rng).count(print => sieve.may_have(print)) < 500
}
