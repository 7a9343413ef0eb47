// A Bloom filter: a set of fingerprints that never forgets one, but may claim a few that it wasn't
// given. Each sets four bits of one word, so a lookup is a single read.
import parallel
import random
import ./fingerprints { Fingerprint, Fingerprints }

// Each top byte has an equal share of the words.
pub type Sieve { words: List<u64> }

// A sieve of this many words stays in a core's cache, so a small set gets a roomy one for nothing.
const cheap_words = 1 << 14

// Up to this many fingerprints are quicker to add than other cores are to wake.
const few = 1 << 16

// Also returns the echoes, which are the fingerprints that seemed to be there already as they were
// added. Any that comes twice is among them.
pub fn Sieve.of(sets: [read Fingerprints], bits_each: Size) -> (Sieve, Fingerprints) {
  count = sets.sum(set => set.size())
  size = max(count * bits_each / 64, count.clamp(1, cheap_words)).round_up(256)
  shares = if count <= few { 1 } else { 4 }
  var words = List.filled(size, u64(0)), echoes = Fingerprints()
  bounds = List.filled_by(shares + 1, share => share * size / shares)
  found = parallel.map_parts(
    edit words,
    bounds,
    (share, edit part) => fill_share(edit part, share, shares, sets),
  )
  for prints in found { echoes.extend(prints) }
  (Sieve { words }, echoes)
}

// Returns this share's echoes.
simd fn fill_share(
  edit words: [u64],
  share: Int,
  shares: Int,
  sets: [read Fingerprints],
) -> List<Fingerprint> {
  (size, start) = (words.size * shares, words.size * share)
  (lowest, highest) = (u8(256 * share / shares), u8(256 * (share + 1) / shares - 1))

  // A fresh page that's read before it's written is faulted in twice.
  words.fill(0)

  // The words are fetched as a set's share is picked out, so they're at hand when it's added.
  var own = List<Fingerprint>(), echoes = List<Fingerprint>()
  for set in sets {
    own.clear()
    set.each_between(lowest, highest, print => {
      words.prefetch(word_of(print, size) - start)
      own.push(print)
    })

    for print in own {
      edit word = words[word_of(print, size) - start]
      if (bits_of(print) & ~word) == 0 { echoes.push(print) }
      word |= bits_of(print)
    }
  }

  echoes
}

pub inline fn Sieve.may_have(self, print: Fingerprint) -> Bool {
  (bits_of(print) & ~@words[word_of(print, @words.size)]) == 0
}

inline fn word_of(print: Fingerprint, size: Size) -> Int { Int((print << 24).mul_high(u64(size))) }

// The word is chosen by a fingerprint's top bits, and these by its lowest 14.
inline fn bits_of(print: Fingerprint) -> u64 {
  patterns[u8.wrap(print >> 6)].rotate_left(Int(print & 63))
}

const patterns: [u64; 256] = pattern_table()

fn pattern_table() -> [u64; 256] {
  var entries = [u64(0); 256], rng = random.new(1)
  for edit pattern in entries {
    while pattern.count_ones() < 4 { pattern |= u64(1) << rng.below(64) }
  }

  entries
}
