// Indexes the planned boards by their standard forms, and looks earlier boards up among them.
import ./changes { Change, Equivalence }
import ./links { Link }
import ./pbn { Board }
import ./standard_form { StandardForm, standard_form }

// A board, and its position among all those of its file.
pub data Placed { position: Int, board: Board }

// Some of a file's boards, in order.
pub data BoardSet { name: Text, boards: List<Placed> }

// `planned_set` is a position in the plan's sets.
pub data Repeat { planned_set: Int, planned: Placed, earlier: Placed, link: Link }

data Place { set: Int, index: Int }

pub type Plan {
  pub readonly sets: List<BoardSet>,
  equivalence: Equivalence,
  allowed: List<Change>,
  places: Map<StandardForm, List<Place>>,
}

pub fn Plan.new(take sets: List<BoardSet>, equivalence: Equivalence) -> Plan {
  var places = Map<StandardForm, List<Place>>()
  for set, board_set in sets {
    for index, placed in board_set.boards {
      form = standard_form(placed.board.deal.layout, equivalence)
      places.get_or_insert(form, []).push(Place { set, index })
    }
  }

  Plan { sets, equivalence, allowed: equivalence.changes(), places }
}

// Finds the planned boards that repeat any of these archived ones.
pub fn Plan.repeats_of_archived(self, boards: [Placed]) -> List<Repeat> {
  @repeats_of(boards, (_, _) => true)
}

// Finds the planned boards that repeat one in this set of the plan, and come after it.
pub fn Plan.repeats_of_planned(self, set: Int) -> List<Repeat> {
  @repeats_of(@sets[set].boards, (index, later) => (set, index) < (later.set, later.index))
}

fn Plan.repeats_of(self, boards: [Placed], is_wanted: fn(Int, Place) -> Bool) -> List<Repeat> {
  var repeats = List<Repeat>()
  for index, earlier in boards {
    places = @places.get(standard_form(earlier.board.deal.layout, @equivalence)) else continue
    for place in places {
      if not is_wanted(index, place) { continue }
      planned = @sets[place.set].boards[place.index]
      link = links.connect(
        earlier.board.deal.layout, planned.board.deal.layout, @allowed, @equivalence.low_ranks,
      ) else panic("deals with one standard form are connected by an allowed change")
      repeats.push(Repeat { planned_set: place.set, planned, earlier, link })
    }
  }

  repeats
}
