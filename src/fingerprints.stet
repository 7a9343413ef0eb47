// Boils a deal's standard form down to five bytes. Deals that repeat each other always share a
// fingerprint, and others seldom do, so few boards need a closer look.
import masks
import ./cards { Layout }
import ./changes { Equivalence }
import ./contents { Board }
import ./standard_form { StandardForm, eight_forms, form_of, same_form_means_repeat, standard_form }

// Among five million boards, about a dozen pairs share 40 bits by chance.
pub type Fingerprint = u64 where it < 1 << 40

// The top bytes are kept apart, so that a core can quickly pick out its share of the fingerprints.
pub type Fingerprints { tops: List<u8> = [], rests: List<u32> = [] } where tops.size == rests.size

pub simd fn fingerprints_of(boards: [Board], equivalence: Equivalence) -> List<Fingerprint> {
  claim result.size == boards.size
  claim every at, board in boards { result[at] == fingerprint_of(board.deal.layout, equivalence) }
  claim same as plain_fingerprints_of

  var prints = List<Fingerprint>.filled(boards.size.round_up(8), 0)
  for first in 0..boards.size by 8 {
    invariant every at in 0..min(first, boards.size) {
      prints[at] == fingerprint_of(boards[at].deal.layout, equivalence)
    }

    forms = eight_forms(k => boards[min(first + k, boards.size - 1)].deal.layout, equivalence)
    edit eight = prints[first..first + 8]
    for k in 0..8 { eight[k] = scramble((forms[0][k], forms[1][k])) }
  }

  prints.truncate(boards.size)
  prints
}

pub spec fn fingerprint_of(layout: Layout, equivalence: Equivalence) -> Fingerprint {
  opaque

  scramble(form_of(layout, equivalence))
}

// Sifting by fingerprints can't part a deal from its repeat.
pub proof fn repeats_share_a_fingerprint(
  earlier: Layout,
  planned: Layout,
  equivalence: Equivalence,
) {
  require equivalence.is_repeat(earlier, planned)
  claim fingerprint_of(earlier, equivalence) == fingerprint_of(planned, equivalence)

  same_form_means_repeat(earlier, planned, equivalence)
}

fn plain_fingerprints_of(boards: [Board], equivalence: Equivalence) -> List<Fingerprint> {
  boards.map(board => scramble(standard_form(board.deal.layout, equivalence)))
}

// A product only carries upward, and a form may have just its top bits, so each step folds them
// down.
inline fn scramble(form: StandardForm) -> Fingerprint {
  first = form.0 *% 0x9e37_79b9_7f4a_7c15
  both = (first ^ (first >> 32) ^ form.1) *% 0xbf58_476d_1ce4_e5b9
  ((both ^ (both >> 32)) *% 0x94d0_49bb_1331_11eb) >> 24
}

pub spec fn Fingerprints.items(self) -> [Fingerprint] {
  opaque

  claim result.size == @tops.size
  claim every at in 0..@tops.size { result[at] == (u64(@tops[at]) << 32) | @rests[at] }

  range_list(0, @tops.size).map(at => (u64(@tops[at]) << 32) | @rests[at])
}

// How many times a fingerprint is in all of these sets.
pub spec fn copies_in(sets: [read Fingerprints], print: Fingerprint) -> Int {
  claim result >= 0

  sets.sum(set => set.items().count_of(print))
}

pub fn Fingerprints.new() -> Fingerprints { Fingerprints {} }

pub fn Fingerprints.size(self) -> Size { @tops.size }

pub inline fn Fingerprints.at(self, at: Int) -> Fingerprint {
  require 0 <= at < @tops.size
  claim result == @items()[at]

  (u64(@tops[at]) << 32) | @rests[at]
}

pub simd fn Fingerprints.extend(edit self, prints: [Fingerprint]) {
  claim @items() == (old self).items() + prints

  for print in prints { @tops.push(u8(print >> 32)) }
  for print in prints { @rests.push(u32.wrap(print)) }
}

pub fn Fingerprints.list(self) -> List<Fingerprint> {
  claim result == @items()

  List.filled_by(@size(), at => @at(at))
}

pub fn Fingerprints.shrink_to_fit(edit self) {
  claim @items() == (old self).items()

  @tops.shrink_to_fit()
  @rests.shrink_to_fit()
}

pub spec fn is_between(print: Fingerprint, lowest: u8, highest: u8) -> Bool {
  lowest <= print >> 32 <= highest
}

spec fn Fingerprints.between(self, lowest: u8, highest: u8, end: Int) -> [Fingerprint] {
  require 0 <= end <= @tops.size

  @items()[..end].filter(print => is_between(print, lowest, highest))
}

// Replaces `picked` with the fingerprints whose top byte is from `lowest` to `highest`, and shows
// each to `on_pick` as it's found.
pub inline fn Fingerprints.pick_between(
  self,
  lowest: u8,
  highest: u8,
  edit picked: List<Fingerprint>,
  on_pick: fn(Fingerprint),
) {
  claim picked == @items().filter(print => is_between(print, lowest, highest))

  prove every at in 0..@size() {
    is_between(@items()[at], lowest, highest) == (lowest <= @tops[at] <= highest)
  }

  picked.clear()
  blocks = @size() / 64
  for block in 0..blocks {
    invariant picked == @between(lowest, highest, 64 * block)

    first = 64 * block
    (tops, rests) = (@tops[first..first + 64], @rests[first..first + 64])
    var wanted = masks.bitmask_x64(k => (tops[k] >= lowest) & (tops[k] <= highest))
    spec var done = 0
    while wanted != 0 {
      invariant 0 <= done <= 64 and picked == @between(lowest, highest, first + done)
      invariant every k in 0..64 {
        has_bit(wanted, k) == (k >= done and lowest <= tops[k] <= highest)
      }

      k = masks.first_set_bit(wanted)
      prove every at in first + done..first + k + 1 { picked == @between(lowest, highest, at) }
      found = (u64(tops[k]) << 32) | rests[k]
      prove found == @items()[first + k]
      on_pick(found)
      picked.push(found)
      wanted = masks.clear_first_set_bit(wanted)
      spec done = k + 1
    }

    prove every k in done..64 {
      not has_bit(wanted, k) and not (lowest <= tops[k] <= highest)
    }

    prove every at in first + done..first + 65 { picked == @between(lowest, highest, at) }
  }

  for at in 64 * blocks..@size() {
    invariant picked == @between(lowest, highest, at)

    if lowest <= @tops[at] <= highest {
      on_pick(@at(at))
      picked.push(@at(at))
    }
  }
}
