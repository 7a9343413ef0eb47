// Indexes the planned boards by their standard forms, and looks earlier boards up among them. So an
// archive is searched a file at a time, and only its repeats are kept.
import ./changes { Change, Equivalence }
import ./fingerprints { Fingerprints, fingerprints_of }
import ./links { Link }
import ./pbn { Board }
import ./sieve { Sieve }
import ./standard_form { StandardForm, standard_form }

pub data BoardSet { name: Text, boards: List<Board> }

// A board, and its position among those of its set.
pub data Placed { position: Int, board: Board }

// `planned_set` is a position in the plan's sets.
pub data Repeat { planned_set: Int, planned: Placed, earlier: Placed, link: Link }

data Place { set: Int, position: Int }

pub type Plan {
  pub readonly sets: List<BoardSet>,
  equivalence: Equivalence,
  allowed: List<Change>,
  places: Map<StandardForm, List<Place>>,
  sieve: Sieve,
}

pub fn Plan.new(take sets: List<BoardSet>, equivalence: Equivalence) -> Plan {
  var places = Map<StandardForm, List<Place>>(), prints = Fingerprints()
  for set, board_set in sets {
    prints.extend(fingerprints_of(board_set.boards, equivalence))
    for position, board in board_set.boards {
      form = standard_form(board.deal.layout, equivalence)
      places.get_or_insert(form, []).push(Place { set, position })
    }
  }

  (sieve, _) = Sieve.of([prints], 8)
  Plan { sets, equivalence, allowed: equivalence.changes(), places, sieve }
}

// Finds the planned boards that repeat any of these archived ones.
pub fn Plan.repeats_of_archived(self, boards: [Board]) -> List<Repeat> {
  @repeats_of(boards, (_, _) => true)
}

// Finds the planned boards that repeat one in this set of the plan, and come after it.
pub fn Plan.repeats_of_planned(self, set: Int) -> List<Repeat> {
  @repeats_of(@sets[set].boards, (position, later) => (set, position) < (later.set, later.position))
}

fn Plan.repeats_of(self, boards: [Board], is_wanted: fn(Int, Place) -> Bool) -> List<Repeat> {
  var repeats = List<Repeat>()
  for position, print in fingerprints_of(boards, @equivalence) {
    if not @sieve.may_have(print) { continue }
    earlier = boards[position]
    places = @places.get(standard_form(earlier.deal.layout, @equivalence)) else continue
    for place in places {
      if not is_wanted(position, place) { continue }
      planned = @sets[place.set].boards[place.position]
      link = links.connect(
        earlier.deal.layout, planned.deal.layout, @allowed, @equivalence.low_ranks,
      ) else panic("deals with one standard form are connected by an allowed change")
      repeats.push(Repeat {
        planned_set: place.set,
        planned: Placed { position: place.position, board: planned },
        earlier: Placed { position, board: earlier },
        link,
      })
    }
  }

  repeats
}
