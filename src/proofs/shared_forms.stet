// The allowed changes can be combined and undone. So a deal and its repeat can be made into the
// same layouts, and the least of those is the same too.
part of standard_form

spec fn combined(first: Change, then: Change) -> Change {
  from = first.sources
  Change {
    turns: (first.turns + then.turns) % 4,
    sources: [
      from[then.sources[0]],
      from[then.sources[1]],
      from[then.sources[2]],
      from[then.sources[3]],
    ],
  }
}

spec fn destination(change: Change, suit: Int) -> Int {
  if change.sources[0] == suit {
    0
  } else if change.sources[1] == suit {
    1
  } else if change.sources[2] == suit {
    2
  } else {
    3
  }
}

spec fn undone(change: Change) -> Change {
  Change {
    turns: (4 - change.turns) % 4,
    sources: [
      destination(change, 0),
      destination(change, 1),
      destination(change, 2),
      destination(change, 3),
    ],
  }
}

proof fn turns_add_up(owners: SuitOwners, first: Turns, then: Turns) {
  claim turned(turned(owners, first), then) == turned(owners, (first + then) % 4)
  claim turned(owners, 0) == owners
}

proof fn changes_combine(layout: Layout, first: Change, then: Change) {
  claim then.apply(first.apply(layout)) == combined(first, then).apply(layout)

  prove every suit in 0..4 {
    then.apply(first.apply(layout)).suits[suit] == combined(first, then).apply(layout).suits[suit]
  } by {
    turns_add_up(layout.suits[first.sources[then.sources[suit]]], first.turns, then.turns)
  }
}

proof fn undoing_restores(layout: Layout, change: Change) {
  claim undone(change).apply(change.apply(layout)) == layout

  prove every suit in 0..4 {
    undone(change).apply(change.apply(layout)).suits[suit] == layout.suits[suit]
  } by {
    turns_add_up(layout.suits[suit], change.turns, undone(change).turns)
  }
}

proof fn tidied_layouts_agree(a: Layout, b: Layout, low_ranks: LowRanks) {
  claim (tidied(a, low_ranks) == tidied(b, low_ranks)) == hands_agree(a, b, low_ranks)

  changes.same_spots_mean_agreement(a.suits[0], b.suits[0], low_ranks)
  changes.same_spots_mean_agreement(a.suits[1], b.suits[1], low_ranks)
  changes.same_spots_mean_agreement(a.suits[2], b.suits[2], low_ranks)
  changes.same_spots_mean_agreement(a.suits[3], b.suits[3], low_ranks)
}

proof fn changed_layouts_agree(a: Layout, b: Layout, change: Change, low_ranks: LowRanks) {
  require hands_agree(a, b, low_ranks)
  claim hands_agree(change.apply(a), change.apply(b), low_ranks)

  prove every suit in 0..4 {
    suit_agrees(change.apply(a).suits[suit], change.apply(b).suits[suit], low_ranks)
  } by {
    changes.turned_suits_agree(
      a.suits[change.sources[suit]],
      b.suits[change.sources[suit]],
      change.turns,
      low_ranks,
    )
  }
}

proof fn form_is_no_more(a: Layout, b: Layout, change: Change, equivalence: Equivalence) {
  require equivalence.allows(change), hands_agree(change.apply(a), b, equivalence.low_ranks)
  claim form_of(a, equivalence) <= form_of(b, equivalence)

  then = standard_change(b, equivalence)
  is_reached(b, equivalence)
  changed_layouts_agree(change.apply(a), b, then, equivalence.low_ranks)
  tidied_layouts_agree(then.apply(change.apply(a)), then.apply(b), equivalence.low_ranks)
  changes_combine(a, change, then)
  is_no_more(a, combined(change, then), equivalence)
}

proof fn repeats_share_a_form(
  earlier: Layout,
  planned: Layout,
  change: Change,
  equivalence: Equivalence,
) {
  require equivalence.allows(change),
    hands_agree(change.apply(earlier), planned, equivalence.low_ranks)
  claim form_of(earlier, equivalence) == form_of(planned, equivalence)

  changed_layouts_agree(planned, change.apply(earlier), undone(change), equivalence.low_ranks)
  undoing_restores(earlier, change)
  form_is_no_more(planned, earlier, undone(change), equivalence)
}

proof fn shared_form_gives_a_change(earlier: Layout, planned: Layout, equivalence: Equivalence) {
  require form_of(earlier, equivalence) == form_of(planned, equivalence)
  claim equivalence.is_repeat(earlier, planned)

  (first, second) = (standard_change(earlier, equivalence), standard_change(planned, equivalence))
  is_reached(earlier, equivalence)
  is_reached(planned, equivalence)
  tidied_layouts_agree(first.apply(earlier), second.apply(planned), equivalence.low_ranks)
  changed_layouts_agree(
    first.apply(earlier),
    second.apply(planned),
    undone(second),
    equivalence.low_ranks,
  )
  undoing_restores(planned, second)
  changes_combine(earlier, first, undone(second))
}
