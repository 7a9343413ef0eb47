// Says what one deal's lanes hold at each stage, and shows that the outcome is the least layout
// that an allowed change makes.
part of standard_form

type Suits = (u32, u32, u32, u32)

spec fn suits_of(layout: Layout) -> Suits {
  (layout.suits[0], layout.suits[1], layout.suits[2], layout.suits[3])
}

spec fn suits_at(lanes: FourDeals, deal: Int) -> Suits {
  require 0 <= deal < 4

  (lanes[4 * deal], lanes[4 * deal + 1], lanes[4 * deal + 2], lanes[4 * deal + 3])
}

pub spec fn form_at(forms: EightForms, k: Int) -> StandardForm {
  require 0 <= k < 8

  (forms[0][k], forms[1][k])
}

spec fn joined(suits: Suits) -> StandardForm {
  opaque

  ((u64(suits.0) << 32) | suits.1, (u64(suits.2) << 32) | suits.3)
}

spec fn lesser(a: StandardForm, b: StandardForm) -> StandardForm {
  opaque

  if b.0 < a.0 or (b.0 == a.0 and b.1 < a.1) { b } else { a }
}

spec fn in_order(suits: Suits) -> Suits {
  opaque

  (a, b) = (min(suits.0, suits.1), max(suits.0, suits.1))
  (c, d) = (min(suits.2, suits.3), max(suits.2, suits.3))
  (min(a, c), min(max(a, c), min(b, d)), max(max(a, c), min(b, d)), max(b, d))
}

// A suit's owners after the seats have turned, with the low cards in order.
spec fn counted(owners: u32, turns: Turns, equivalence: Equivalence) -> u32 {
  opaque

  with_spots_in_order(turned(owners & 0x3ff_ffff, turns), equivalence.low_ranks)
}

spec fn counted_suits(suits: Suits, turns: Turns, equivalence: Equivalence) -> Suits {
  (
    counted(suits.0, turns, equivalence),
    counted(suits.1, turns, equivalence),
    counted(suits.2, turns, equivalence),
    counted(suits.3, turns, equivalence),
  )
}

spec fn arranged(suits: Suits, turns: Turns, equivalence: Equivalence) -> Suits {
  opaque

  kept = counted_suits(suits, turns, equivalence)
  if equivalence.exchanges_suits { in_order(kept) } else { kept }
}

spec fn form_after(layout: Layout, turns: Turns, equivalence: Equivalence) -> StandardForm {
  joined(arranged(suits_of(layout), turns, equivalence))
}

// The vector code's steps, for one deal.
pub spec fn form_of(layout: Layout, equivalence: Equivalence) -> StandardForm {
  opaque

  unturned = form_after(layout, 0, equivalence)
  if not equivalence.rotates_seats { return unturned }
  lesser(
    lesser(
      lesser(unturned, form_after(layout, 1, equivalence)),
      form_after(layout, 2, equivalence),
    ),
    form_after(layout, 3, equivalence),
  )
}

proof fn joining_keeps_order(a: Suits, b: Suits) { claim (joined(a) <= joined(b)) == (a <= b) }

spec fn picked(suits: Suits, suit: Int) -> u32 {
  match suit {
    0 => suits.0
    1 => suits.1
    2 => suits.2
    else => suits.3
  }
}

spec fn exchanged(suits: Suits, change: Change) -> Suits {
  (
    picked(suits, change.sources[0]),
    picked(suits, change.sources[1]),
    picked(suits, change.sources[2]),
    picked(suits, change.sources[3]),
  )
}

proof fn sorted_is_least(suits: Suits, change: Change) {
  claim in_order(suits) <= exchanged(suits, change)
}

// The change with these turns that sorts the suits, found by the network that the code uses.
spec fn sorting_change(suits: Suits, turns: Turns) -> Change {
  opaque

  claim result.turns == turns and exchanged(suits, result) == in_order(suits)

  (a, b) = pair_in_order(suits, 0, 1)
  (c, d) = pair_in_order(suits, 2, 3)
  (first, middle) = pair_in_order(suits, a, c)
  (other_middle, last) = pair_in_order(suits, b, d)
  (second, third) = pair_in_order(suits, middle, other_middle)
  Change { turns, sources: [first, second, third, last] }
}

spec fn pair_in_order(suits: Suits, a: Int, b: Int) -> (Int, Int) {
  if picked(suits, a) <= picked(suits, b) { (a, b) } else { (b, a) }
}

proof fn tidied_is_joined(layout: Layout, change: Change, equivalence: Equivalence) {
  claim tidied(change.apply(layout), equivalence.low_ranks)
    == joined(exchanged(counted_suits(suits_of(layout), change.turns, equivalence), change))
}

proof fn is_least(layout: Layout, equivalence: Equivalence) {
  claim every change: Change {
    if equivalence.allows(change) {
      form_of(layout, equivalence) <= tidied(change.apply(layout), equivalence.low_ranks)
    }
  } by {
    is_no_more(layout, change, equivalence)
  }
}

proof fn is_no_more(layout: Layout, change: Change, equivalence: Equivalence) {
  require equivalence.allows(change)
  claim form_of(layout, equivalence) <= tidied(change.apply(layout), equivalence.low_ranks)

  suits = counted_suits(suits_of(layout), change.turns, equivalence)
  tidied_is_joined(layout, change, equivalence)

  // This is why only the four rotations have to be compared.
  sorted_is_least(suits, change)
  joining_keeps_order(in_order(suits), exchanged(suits, change))
  prove form_of(layout, equivalence) <= form_after(layout, change.turns, equivalence)
}

// An allowed change that takes a layout to its standard form.
spec fn standard_change(layout: Layout, equivalence: Equivalence) -> Change {
  opaque

  form = form_of(layout, equivalence)
  turns: Turns = if form == form_after(layout, 0, equivalence) {
    0
  } else if form == form_after(layout, 1, equivalence) {
    1
  } else if form == form_after(layout, 2, equivalence) {
    2
  } else {
    3
  }

  if not equivalence.exchanges_suits { return Change { turns, sources: [0, 1, 2, 3] } }
  sorting_change(counted_suits(suits_of(layout), turns, equivalence), turns)
}

proof fn is_reached(layout: Layout, equivalence: Equivalence) {
  spec change = standard_change(layout, equivalence)
  claim equivalence.allows(change)
  claim form_of(layout, equivalence) == tidied(change.apply(layout), equivalence.low_ranks)

  tidied_is_joined(layout, change, equivalence)
}
