fn packed(prints: [u8]) -> Fingerprints {
  var set = Fingerprints()
  set.extend(prints.map(print => (u64(print) *% 0x9e37_79b9_7f4a_7c15) >> 24))
  set
}

test "the suspects are the fingerprints that are planned twice or archived" (
  first: List<u8>,
  second: List<u8>,
  archived: List<u8>,
) {
  (first_set, second_set) = (packed(first), packed(second))
  (_, echoes) = Sieve.of([first_set, second_set], 8)
  expected = [first, second].map(
    prints => List
      .filled_by(prints.size, place => place)
      .filter(
        place => archived.has(prints[place])
          or (first + second).count(other => other == prints[place]) > 1
      )
  )
  expect find([first_set, second_set], echoes, packed(archived)) == expected
}
