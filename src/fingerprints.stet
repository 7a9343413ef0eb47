// Boils a deal's standard form down to five bytes. Deals that repeat each other always share a
// fingerprint, and others seldom do, so few boards need a closer look.
import masks
import ./cards { Layout }
import ./changes { Equivalence }
import ./pbn { Board }
import ./standard_form { StandardForm, eight_forms, form_of, same_form_means_repeat, standard_form }

// Among five million boards, about a dozen pairs share 40 bits by chance.
pub type Fingerprint = u64 where it < 1 << 40

// The top bytes are kept apart, so that a core can quickly pick out its share of the fingerprints.
pub type Fingerprints { tops: List<u8> = [], rests: List<u32> = [] } where tops.size == rests.size

pub simd fn fingerprints_of(boards: [Board], equivalence: Equivalence) -> List<Fingerprint> {
  claim result.size == boards.size
  claim every at, board in boards { result[at] == fingerprint_of(board.deal.layout, equivalence) }
  claim same as plain_fingerprints_of

  var prints = List<Fingerprint>.filled(boards.size.round_up(8), 0)
  for first in 0..boards.size by 8 {
    invariant prints.size == boards.size.round_up(8)
    invariant every at in 0..min(first, boards.size) {
      prints[at] == fingerprint_of(boards[at].deal.layout, equivalence)
    }

    forms = eight_forms(k => boards[min(first + k, boards.size - 1)].deal.layout, equivalence)
    edit eight = prints[first..first + 8]
    for k in 0..8 { eight[k] = scramble((forms[0][k], forms[1][k])) }
  }

  prints.truncate(boards.size)
  prints
}

pub spec fn fingerprint_of(layout: Layout, equivalence: Equivalence) -> Fingerprint {
  opaque

  scramble(form_of(layout, equivalence))
}

// Sifting by fingerprints can't part a deal from its repeat.
pub proof fn repeats_share_a_fingerprint(
  earlier: Layout,
  planned: Layout,
  equivalence: Equivalence,
) {
  require equivalence.is_repeat(earlier, planned)
  claim fingerprint_of(earlier, equivalence) == fingerprint_of(planned, equivalence)

  same_form_means_repeat(earlier, planned, equivalence)
}

fn plain_fingerprints_of(boards: [Board], equivalence: Equivalence) -> List<Fingerprint> {
  boards.map(board => scramble(standard_form(board.deal.layout, equivalence)))
}

// A product only carries upward, and a form may have just its top bits, so each step folds them
// down.
inline fn scramble(form: StandardForm) -> Fingerprint {
  first = form.0 *% 0x9e37_79b9_7f4a_7c15
  both = (first ^ (first >> 32) ^ form.1) *% 0xbf58_476d_1ce4_e5b9
  ((both ^ (both >> 32)) *% 0x94d0_49bb_1331_11eb) >> 24
}

pub fn Fingerprints.new() -> Fingerprints { Fingerprints {} }

pub fn Fingerprints.size(self) -> Size { @tops.size }

pub inline fn Fingerprints.at(self, at: Int) -> Fingerprint { (u64(@tops[at]) << 32) | @rests[at] }

pub simd fn Fingerprints.extend(edit self, prints: [Fingerprint]) {
  for print in prints { @tops.push(u8(print >> 32)) }
  for print in prints { @rests.push(u32.wrap(print)) }
}

pub fn Fingerprints.list(self) -> List<Fingerprint> { List.filled_by(@size(), at => @at(at)) }

pub fn Fingerprints.shrink_to_fit(edit self) {
  @tops.shrink_to_fit()
  @rests.shrink_to_fit()
}

// Visits the fingerprints whose top byte is from `lowest` to `highest`.
pub inline fn Fingerprints.each_between(self, lowest: u8, highest: u8, visit: fn(Fingerprint)) {
  whole_blocks = @size() - @size() % 64
  for first in 0..whole_blocks by 64 {
    (tops, rests) = (@tops[first..first + 64], @rests[first..first + 64])
    var wanted = masks.bitmask_x64(k => (tops[k] >= lowest) & (tops[k] <= highest))
    while wanted != 0 {
      k = masks.first_set_bit(wanted)
      visit((u64(tops[k]) << 32) | rests[k])
      wanted = masks.clear_first_set_bit(wanted)
    }
  }

  for at in whole_blocks..@size() {
    if lowest <= @tops[at] <= highest { visit(@at(at)) }
  }
}
