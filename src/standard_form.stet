// Reduces a deal to a standard form, which it shares with just the deals that repeat it.
//
// The form is the least of the up to 96 layouts that the allowed changes make, with each suit's low
// cards put in order of seat. Sorting a layout's suits gives the least of its 24 exchanges, so only
// the four rotations are compared. Eight deals are worked on side by side, in vector registers.
import ./cards { Layout, SuitOwners, Turns }
import ./changes {
  Change, Equivalence, LowRanks, hands_agree, suit_agrees, turned, with_spots_in_order,
}

part proofs/standard_form, proofs/shared_forms

// The owners of the first two suits, and of the last two.
pub type StandardForm = (u64, u64)

// The two halves of eight deals' forms.
pub type EightForms = [[u64; 8]; 2]

// Lane 4k + s is suit s of deal k.
type FourDeals = [u32; 16]

// Entry n of row t is the two owners in the nibble n, after t turns, as a byte's low or high half.
const turned_low_nibbles: [[u8; 16]; 4] = nibble_table(0)
const turned_high_nibbles: [[u8; 16]; 4] = nibble_table(4)

fn nibble_table(shift: Int) -> [[u8; 16]; 4] {
  var entries = [[u8(0); 16]; 4]
  for turns in 0..4 {
    for nibble in 0..16 {
      entries[turns][nibble] = u8((nibble + turns) % 4 + 4 * ((nibble / 4 + turns) % 4)) << shift
    }
  }

  entries
}

pub simd fn standard_form(layout: Layout, equivalence: Equivalence) -> StandardForm {
  claim result == form_of(layout, equivalence)
  claim same as plain_standard_form

  forms = eight_forms(_ => layout, equivalence)
  (forms[0][0], forms[1][0])
}

// Two deals have the same form just when one repeats the other.
pub proof fn same_form_means_repeat(earlier: Layout, planned: Layout, equivalence: Equivalence) {
  claim (form_of(earlier, equivalence) == form_of(planned, equivalence))
    == equivalence.is_repeat(earlier, planned)

  prove every change: Change {
    if equivalence.allows(change)
        and hands_agree(change.apply(earlier), planned, equivalence.low_ranks) {
      form_of(earlier, equivalence) == form_of(planned, equivalence)
    }
  } by {
    repeats_share_a_form(earlier, planned, change, equivalence)
  }

  if form_of(earlier, equivalence) == form_of(planned, equivalence) {
    shared_form_gives_a_change(earlier, planned, equivalence)
  }
}

pub inline fn eight_forms(layout_at: fn(Int) -> Layout, equivalence: Equivalence) -> EightForms {
  claim every k in 0..8 { form_at(result, k) == form_of(layout_at(k), equivalence) }

  var deals: [FourDeals; 2] = [[0; 16]; 2]
  for row in 0..2 {
    (a, b) = (layout_at(4 * row).suits, layout_at(4 * row + 1).suits)
    (c, d) = (layout_at(4 * row + 2).suits, layout_at(4 * row + 3).suits)
    for k in 0..16 {
      deals[row][k] = if k < 4 {
        a[k % 4]
      } else if k < 8 {
        b[k % 4]
      } else if k < 12 {
        c[k % 4]
      } else {
        d[k % 4]
      }
    }
  }

  prove every k in 0..8 { suits_at(deals[k / 4], k % 4) == suits_of(layout_at(k)) }
  var least = forms_after(deals, 0, equivalence)
  if equivalence.rotates_seats {
    keep_lesser(edit least, forms_after(deals, 1, equivalence))
    keep_lesser(edit least, forms_after(deals, 2, equivalence))
    keep_lesser(edit least, forms_after(deals, 3, equivalence))
  }

  least
}

// The least forms that exchanging suits can reach after this many turns.
inline fn forms_after(deals: [FourDeals; 2], turns: Turns, equivalence: Equivalence) -> EightForms {
  claim every k in 0..8 {
    form_at(result, k) == joined(arranged(suits_at(deals[k / 4], k % 4), turns, equivalence))
  }

  var rows = deals
  for row in 0..2 { arrange(edit rows[row], turns, equivalence) }
  forms_in(rows)
}

// Turns the seats, puts the low cards in order, and sorts the suits if they may be exchanged.
inline fn arrange(edit lanes: FourDeals, turns: Turns, equivalence: Equivalence) {
  claim every deal in 0..4 {
    suits_at(lanes, deal) == arranged(suits_at(old lanes, deal), turns, equivalence)
  }

  if turns != 0 { turn_seats(edit lanes, turns) }
  for k in 0..16 { lanes[k] &= 0x3ff_ffff }
  if equivalence.low_ranks > 0 {
    for k in 0..16 {
      lanes[k] = with_spots_in_order(lanes[k], equivalence.low_ranks)
    }
  }

  prove every k in 0..16 { lanes[k] == counted((old lanes)[k], turns, equivalence) }
  if equivalence.exchanges_suits { sort_suits(edit lanes) }
}

inline fn forms_in(rows: [FourDeals; 2]) -> EightForms {
  claim every k in 0..8 { form_at(result, k) == joined(suits_at(rows[k / 4], k % 4)) } by bits

  var forms: EightForms = [[0; 8]; 2]
  var words = [[u64(0); 8]; 2]
  for row in 0..2 {
    var swapped: FourDeals = [0; 16]
    for k in 0..16 { swapped[k] = rows[row][k ^ 1] }
    bytes = bytes_of(swapped)
    for k in 0..8 { words[row][k] = bytes.load_le64(8 * k) }
  }

  for half in 0..2 {
    for k in 0..8 { forms[half][k] = words[k / 4][2 * (k % 4) + half] }
  }

  forms
}

inline fn keep_lesser(edit least: EightForms, forms: EightForms) {
  claim every k in 0..8 {
    form_at(least, k) == lesser(form_at(old least, k), form_at(forms, k))
  }

  for k in 0..8 {
    is_less =
      (forms[0][k] < least[0][k]) | ((forms[0][k] == least[0][k]) & (forms[1][k] < least[1][k]))
    least[1][k] = if is_less { forms[1][k] } else { least[1][k] }
    least[0][k] = min(forms[0][k], least[0][k])
  }
}

// Turns the seats with two byte shuffles, one for each nibble. The unused top bits of a lane are
// turned too, so the caller has to blank them.
inline fn turn_seats(edit lanes: FourDeals, turns: Turns) {
  claim every k in 0..16 {
    (lanes[k] & 0x3ff_ffff) == turned((old lanes)[k] & 0x3ff_ffff, turns)
  } by bits

  (low, high) = (turned_low_nibbles[turns], turned_high_nibbles[turns])
  var bytes = bytes_of(lanes)
  for k in 0..64 { bytes[k] = low[bytes[k] & 15] | high[bytes[k] >> 4] }
  for k in 0..16 { lanes[k] = bytes.load_le32(4 * k) }
}

inline fn bytes_of(lanes: FourDeals) -> [u8; 64] {
  var bytes = [u8(0); 64]
  for k in 0..64 { bytes[k] = u8.wrap(lanes[k / 4] >> (8 * (k % 4))) }
  bytes
}

// A sorting network for each group of four lanes.
inline fn sort_suits(edit lanes: FourDeals) {
  claim every deal in 0..4 { suits_at(lanes, deal) == in_order(suits_at(old lanes, deal)) }

  exchange_suits(edit lanes, 1)
  exchange_suits(edit lanes, 2)
  exchange_suits(edit lanes, 3)
}

// Shuffles each lane k against lane k ^ partner, and leaves the lesser suit in the earlier lane.
inline fn exchange_suits(edit lanes: FourDeals, partner: Int) {
  require 0 <= partner < 4
  claim every k in 0..16 {
    lanes[k]
      == if k < (k ^ partner) {
        min((old lanes)[k], (old lanes)[k ^ partner])
      } else {
        max((old lanes)[k], (old lanes)[k ^ partner])
      }
  }

  var others: FourDeals = [0; 16]
  for k in 0..16 { others[k] = lanes[k ^ partner] }
  for k in 0..16 {
    lanes[k] = if k < (k ^ partner) { min(lanes[k], others[k]) } else { max(lanes[k], others[k]) }
  }
}

fn plain_standard_form(layout: Layout, equivalence: Equivalence) -> StandardForm {
  claim result == form_of(layout, equivalence)

  proof is_least(layout, equivalence)
  proof is_reached(layout, equivalence)
  forms = equivalence.changes().map(change => tidied(change.apply(layout), equivalence.low_ranks))
  forms.min() else panic("leaving a deal unchanged is always allowed")
}

fn tidied(layout: Layout, low_ranks: LowRanks) -> StandardForm {
  var suits = layout.suits
  for suit in 0..4 {
    suits[suit] = with_spots_in_order(layout.suits[suit], low_ranks)
  }

  [a, b, c, d] = suits
  ((u64(a) << 32) | b, (u64(c) << 32) | d)
}
