// Indexes the planned boards by their standard forms, and looks earlier boards up among them.
import ./cards { Layout }
import ./changes { Change, Equivalence }
import ./contents { Board, Unit }
import ./links { Link }
import ./standard_form { StandardForm, form_of, same_form_means_repeat, standard_form }

// A board, and its position among all those of its file.
pub data Placed { position: Int, board: Board }

// A file as the report shows it. Its name has been made safe for printing.
pub data ShownFile { name: Text, unit: Unit }

// Some of a file's boards, in order.
pub data BoardSet { file: ShownFile, boards: List<Placed> }

// `planned_set` is a position in the plan's sets.
pub data Repeat { planned_set: Int, planned: Placed, earlier: Placed, link: Link }

// Which of the plan's sets has a board, and where among that set's boards it is.
data Slot { set: Int, index: Int }

type Index = Map<StandardForm, List<Slot>>

pub type Plan {
  pub readonly sets: List<BoardSet>,
  pub readonly equivalence: Equivalence,
  allowed: List<Change>,
  slots: Index,
}
  claim every change: Change { @allowed.has(change) == @equivalence.allows(change) }
  claim every set, board_set in @sets {
    every index, placed in board_set.boards {
      is_filed(@slots, placed.form(@equivalence), Slot { set, index })
    }
  }
  claim has_no_strays(@slots, @sets, @equivalence)

pub spec fn Placed.layout(self) -> Layout { @board.deal.layout }

spec fn Placed.form(self, equivalence: Equivalence) -> StandardForm {
  form_of(@layout(), equivalence)
}

spec fn is_filed(slots: Index, form: StandardForm, slot: Slot) -> Bool {
  slots.get(form) is some(list) and list.has(slot)
}

spec fn has_no_strays(slots: Index, sets: [BoardSet], equivalence: Equivalence) -> Bool {
  every form, list in slots {
    every slot in list {
      0 <= slot.set < sets.size
        and 0 <= slot.index < sets[slot.set].boards.size
        and sets[slot.set].boards[slot.index].form(equivalence) == form
    }
  }
}

pub spec fn has_pair(repeats: [Repeat], earlier: Placed, set: Int, planned: Placed) -> Bool {
  any repeat in repeats {
    repeat.earlier == earlier and repeat.planned_set == set and repeat.planned == planned
  }
}

// The repeat is of one of these boards by one in the plan, and its link is true of their deals.
pub spec fn Plan.bears_out(self, repeat: Repeat, boards: [Placed]) -> Bool {
  boards.has(repeat.earlier)
    and 0 <= repeat.planned_set < @sets.size
    and @sets[repeat.planned_set].boards.has(repeat.planned)
    and repeat.link.is_true_of(repeat.earlier.layout(), repeat.planned.layout(), @equivalence)
}

pub fn Plan.new(take sets: List<BoardSet>, equivalence: Equivalence) -> Plan {
  claim result.sets == old sets and result.equivalence == equivalence

  var slots = Index()
  for set, board_set in sets {
    invariant has_no_strays(slots, sets, equivalence)
    invariant every done in 0..set {
      every index, placed in sets[done].boards {
        is_filed(slots, placed.form(equivalence), Slot { set: done, index })
      }
    }

    for index, placed in board_set.boards {
      invariant has_no_strays(slots, sets, equivalence)
      invariant every done in 0..set {
        every at, other in sets[done].boards {
          is_filed(slots, other.form(equivalence), Slot { set: done, index: at })
        }
      }

      invariant every at in 0..index {
        is_filed(slots, board_set.boards[at].form(equivalence), Slot { set, index: at })
      }

      form = standard_form(placed.board.deal.layout, equivalence)
      slots.get_or_insert(form, []).push(Slot { set, index })
    }
  }

  Plan { sets, equivalence, allowed: equivalence.changes(), slots }
}

// Finds the planned boards that repeat any of these archived ones.
pub fn Plan.repeats_of_archived(self, boards: [Placed]) -> List<Repeat> {
  claim every repeat in result { @bears_out(repeat, boards) }
  claim every earlier in boards {
    every set, board_set in @sets {
      every planned in board_set.boards {
        if @equivalence.is_repeat(earlier.layout(), planned.layout()) {
          has_pair(result, earlier, set, planned)
        }
      }
    }
  }

  @repeats_of(boards, none)
}

// Finds the planned boards that repeat one in this set of the plan, and come after it.
pub fn Plan.repeats_of_planned(self, set: Int) -> List<Repeat> {
  require 0 <= set < @sets.size
  claim every repeat in result { @bears_out(repeat, @sets[set].boards) }
  claim every index, earlier in @sets[set].boards {
    every later_set, board_set in @sets {
      every later_index, planned in board_set.boards {
        if (set, index) < (later_set, later_index)
            and @equivalence.is_repeat(earlier.layout(), planned.layout()) {
          has_pair(result, earlier, later_set, planned)
        }
      }
    }
  }

  @repeats_of(@sets[set].boards, set)
}

// If the boards are one of the plan's own sets, each is only paired with those after it.
fn is_wanted(own_set: Int?, index: Int, slot: Slot) -> Bool {
  set = own_set else return true
  (set, index) < (slot.set, slot.index)
}

spec fn Plan.has_pairs_of(
  self,
  repeats: [Repeat],
  earlier: Placed,
  own_set: Int?,
  index: Int,
) -> Bool {
  every set, board_set in @sets {
    every at, planned in board_set.boards {
      if is_wanted(own_set, index, Slot { set, index: at })
          and @equivalence.is_repeat(earlier.layout(), planned.layout()) {
        has_pair(repeats, earlier, set, planned)
      }
    }
  }
}

fn Plan.repeats_of(self, boards: [Placed], own_set: Int?) -> List<Repeat> {
  claim every repeat in result { @bears_out(repeat, boards) }
  claim every index, earlier in boards { @has_pairs_of(result, earlier, own_set, index) }

  var repeats = List<Repeat>()
  for index, earlier in boards { @add_repeats(edit repeats, earlier, own_set, index) }

  repeats
}

fn Plan.add_repeats(self, edit repeats: List<Repeat>, earlier: Placed, own_set: Int?, index: Int) {
  claim (old repeats).is_prefix_of(repeats)
  claim every at in old repeats.size..repeats.size { @bears_out(repeats[at], [earlier]) }
  claim @has_pairs_of(repeats, earlier, own_set, index)

  prove every board_set in @sets {
    every planned in board_set.boards {
      @equivalence.is_repeat(earlier.layout(), planned.layout())
        == (earlier.form(@equivalence) == planned.form(@equivalence))
    }
  } by {
    same_form_means_repeat(earlier.layout(), planned.layout(), @equivalence)
  }

  slots = @slots.get(standard_form(earlier.board.deal.layout, @equivalence)) else return
  for done, slot in slots {
    invariant every seen in slots[..done] {
      if is_wanted(own_set, index, seen) {
        has_pair(repeats, earlier, seen.set, @sets[seen.set].boards[seen.index])
      }
    }

    if not is_wanted(own_set, index, slot) { continue }
    planned = @sets[slot.set].boards[slot.index]
    repeats.push(Repeat { planned_set: slot.set, planned, earlier, link: @link(earlier, planned) })
  }
}

fn Plan.link(self, earlier: Placed, planned: Placed) -> Link {
  proved require @equivalence.is_repeat(earlier.layout(), planned.layout())
  claim result.is_true_of(earlier.layout(), planned.layout(), @equivalence)

  found = links.connect(
    earlier.board.deal.layout, planned.board.deal.layout, @allowed, @equivalence.low_ranks,
  )

  // So the panic is never reached.
  prove found is not none
  found else panic("deals with one standard form are connected by an allowed change")
}
