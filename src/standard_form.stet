// Reduces a deal to a standard form, which it shares with just the deals that repeat it.
//
// The form is the least of the up to 96 layouts that the allowed changes make, with the low cards
// blanked. Sorting a layout's suits gives the least of its 24 exchanges, so only the four rotations
// are compared. They're worked on side by side, in 64 bytes of vector registers.
import ./cards { Layout }
import ./changes { Equivalence, high_card_bits }

// The owners of the first two suits, and of the last two.
pub type StandardForm = (u64, u64)

// Lane 4t + s is suit s, after t turns.
type Rotations = [u32; 16]

// Entry 16t + n is the two owners in the nibble n, after t turns.
const turned_nibbles: [u8; 64] = nibble_table()

fn nibble_table() -> [u8; 64] {
  var entries = [u8(0); 64]
  for turns in 0..4 {
    for nibble in 0..16 {
      entries[16 * turns + nibble] = u8((nibble + turns) % 4 + 4 * ((nibble / 4 + turns) % 4))
    }
  }

  entries
}

pub simd fn standard_form(layout: Layout, equivalence: Equivalence) -> StandardForm {
  tested claim same as plain_standard_form

  var lanes = rotations(layout)
  kept = high_card_bits(equivalence.low_ranks)
  for k in 0..16 { lanes[k] &= kept }
  if equivalence.exchanges_suits { sort_suits(edit lanes) }

  unturned = form_at(lanes, 0)
  if not equivalence.rotates_seats { return unturned }
  min(min(unturned, form_at(lanes, 4)), min(form_at(lanes, 8), form_at(lanes, 12)))
}

// Turns the seats with two byte shuffles, one for each nibble. The unused top bits of a lane are
// turned too, so the caller has to blank them.
inline fn rotations(layout: Layout) -> Rotations {
  var lanes: Rotations = [0; 16], bytes = [u8(0); 64]
  for k in 0..16 { lanes[k] = layout.suits[k % 4] }
  for k in 0..64 { bytes[k] = u8.wrap(lanes[k / 4] >> (8 * (k % 4))) }
  for k in 0..64 {
    bytes[k] = turned_nibbles[(k & 48) + Int(bytes[k] & 15)]
      | (turned_nibbles[(k & 48) + Int(bytes[k] >> 4)] <<% 4)
  }

  for k in 0..16 { lanes[k] = bytes.load_le32(4 * k) }
  lanes
}

// A sorting network for each group of four lanes.
inline fn sort_suits(edit lanes: Rotations) {
  exchange_suits(edit lanes, 1)
  exchange_suits(edit lanes, 2)
  exchange_suits(edit lanes, 3)
}

// Shuffles each lane k against lane k ^ partner, and leaves the lesser suit in the earlier lane.
inline fn exchange_suits(edit lanes: Rotations, partner: Int) {
  require 0 <= partner < 4

  var others: Rotations = [0; 16]
  for k in 0..16 { others[k] = lanes[k ^ partner] }
  for k in 0..16 {
    lanes[k] = if k < (k ^ partner) { min(lanes[k], others[k]) } else { max(lanes[k], others[k]) }
  }
}

inline fn form_at(lanes: Rotations, first: Int) -> StandardForm {
  ((u64(lanes[first]) << 32) | lanes[first + 1], (u64(lanes[first + 2]) << 32) | lanes[first + 3])
}

fn plain_standard_form(layout: Layout, equivalence: Equivalence) -> StandardForm {
  forms = equivalence.changes().map(change => {
    kept = change.apply(layout).suits.map(suit => u64(suit & high_card_bits(equivalence.low_ranks)))
    ((kept[0] << 32) | kept[1], (kept[2] << 32) | kept[3])
  })

  forms.min() else panic("leaving a deal unchanged is always allowed")
}
