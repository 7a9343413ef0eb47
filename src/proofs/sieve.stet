// Terms for how far a share of the sieve has been filled.
part of sieve

spec fn is_in_share(print: Fingerprint, share: Int, shares: Int) -> Bool {
  if shares == 1 { true } else { print >> 38 == share }
}

// What's true of a share's words and echoes once a fingerprint has been added this many times.
spec fn has_taken_in(
  words: [u64],
  share: Int,
  shares: Int,
  echoes: [Fingerprint],
  print: Fingerprint,
  copies: Int,
) -> Bool {
  size = if shares == 1 { words.size } else { 4 * words.size }
  (copies < 1 or has_bits(words, spec_word_of(print, size) - words.size * share, print))
    and (copies < 2 or echoes.has(print))
}

spec fn spec_word_of(print: Fingerprint, size: Int) -> Int {
  opaque

  if 0 <= size <= 1 << 56 { word_of(print, size) } else { 0 }
}

spec fn has_bits(words: [u64], at: Int, print: Fingerprint) -> Bool {
  0 <= at < words.size and has_bits_of(words[at], print)
}

spec fn has_bits_of(word: u64, print: Fingerprint) -> Bool {
  opaque

  (bits_of(print) & ~word) == 0
}

proof fn bits_stay_set(word: u64, added: u64, bits: u64) {
  claim if (bits & ~word) == 0 { (bits & ~(word | added)) == 0 }
}
