// A Bloom filter: a set of fingerprints that never forgets one, but may claim a few that it wasn't
// given. Each sets four bits of one word, so a lookup is a single read.
import parallel
import random
import ./fingerprints { Fingerprint, Fingerprints, copies_in, is_between }

part proofs/sieve

// Each top byte has an equal share of the words.
pub type Sieve { words: List<u64> }

// A sieve of this many words stays in a core's cache, so a small set gets a roomy one for nothing.
const cheap_words = 1 << 14

// Up to this many fingerprints are quicker to add than other cores are to wake.
const few = 1 << 16

// Also returns the echoes, which are the fingerprints that seemed to be there already as they were
// added. Any that comes twice is among them.
pub fn Sieve.of(sets: [read Fingerprints], bits_each: Size) -> (Sieve, Fingerprints) {
  claim every print: Fingerprint {
    if copies_in(sets, print) >= 1 { result.0.passes(print) }
  }

  claim every print: Fingerprint {
    if copies_in(sets, print) >= 2 { result.1.items().has(print) }
  }

  count = sets.sum(set => set.size())
  size = max(count * bits_each / 64, count.clamp(1, cheap_words)).round_up(256)
  shares = if count <= few { 1 } else { 4 }
  var words = List.filled(size, u64(0)), echoes = Fingerprints()
  bounds = List.filled_by(shares + 1, share => share * size / shares)
  found = parallel.map_parts(
    edit words,
    bounds,
    (share, edit part) => fill_share(edit part, share, shares, sets),
  )
  for prints in found { echoes.extend(prints) }
  (Sieve { words }, echoes)
}

// Returns this share's echoes.
simd fn fill_share(
  edit words: [u64],
  share: Int,
  shares: Int,
  sets: [read Fingerprints],
) -> List<Fingerprint> {
  require shares is 1 | 4, 0 <= share < shares
  claim words.size == old words.size
  claim every print: Fingerprint {
    if is_in_share(print, share, shares) {
      has_taken_in(words, share, shares, result, print, copies_in(sets, print))
    }
  }

  (size, start) = (words.size * shares, words.size * share)
  (lowest, highest) = (u8(256 * share / shares), u8(256 * (share + 1) / shares - 1))

  // A fresh page that's read before it's written is faulted in twice.
  words.fill(0)

  // The words are fetched as a set's share is picked out, so they're at hand when it's added.
  var own = List<Fingerprint>(), echoes = List<Fingerprint>()
  for done, set in sets {
    invariant every print: Fingerprint {
      if is_in_share(print, share, shares) {
        has_taken_in(words, share, shares, echoes, print, copies_in(sets[..done], print))
      }
    }

    set.pick_between(
      lowest,
      highest,
      edit own,
      print => words.prefetch(word_of(print, size) - start),
    )
    prove every print: Fingerprint {
      if is_in_share(print, share, shares) { own.count_of(print) == set.items().count_of(print) }
    }

    for added, print in own {
      invariant every other: Fingerprint {
        if is_in_share(other, share, shares) {
          has_taken_in(
            words,
            share,
            shares,
            echoes,
            other,
            copies_in(sets[..done], other) + own[..added].count_of(other),
          )
        }
      }

      if set_bits(edit words, word_of(print, size) - start, print) { echoes.push(print) }
    }
  }

  echoes
}

// Returns whether they were all set already.
inline fn set_bits(edit words: [u64], at: Int, print: Fingerprint) -> Bool {
  require 0 <= at < words.size
  claim result == has_bits(old words, at, print) and has_bits(words, at, print)
  claim every place in 0..words.size {
    every other: Fingerprint {
      if has_bits(old words, place, other) { has_bits(words, place, other) }
    }
  }

  prove every other: Fingerprint {
    if has_bits_of(words[at], other) { has_bits_of(words[at] | bits_of(print), other) }
  } by {
    bits_stay_set(words[at], bits_of(print), bits_of(other))
  }

  edit word = words[at]
  was_set = (bits_of(print) & ~word) == 0
  word |= bits_of(print)
  was_set
}

pub spec fn Sieve.passes(self, print: Fingerprint) -> Bool {
  has_bits(@words, spec_word_of(print, @words.size), print)
}

pub inline fn Sieve.may_have(self, print: Fingerprint) -> Bool {
  claim result == @passes(print)

  (bits_of(print) & ~@words[word_of(print, @words.size)]) == 0
}

inline fn word_of(print: Fingerprint, size: Size) -> Int { Int((print << 24).mul_high(u64(size))) }

// The word is chosen by a fingerprint's top bits, and these by its lowest 14.
inline fn bits_of(print: Fingerprint) -> u64 {
  patterns[u8.wrap(print >> 6)].rotate_left(Int(print & 63))
}

const patterns: [u64; 256] = pattern_table()

fn pattern_table() -> [u64; 256] {
  var entries = [u64(0); 256], rng = random.new(1)
  for edit pattern in entries {
    while pattern.count_ones() < 4 { pattern |= u64(1) << rng.below(64) }
  }

  entries
}
