// What's kept of the boards as they're read, which is far less than all of them.
import ./board_range { BoardRange }
import ./changes { Equivalence }
import ./choices { Choice, Counts }
import ./contents { Board }
import ./fingerprints { Fingerprint, Fingerprints, fingerprint_of, fingerprints_of }
import ./repeats { Placed }
import ./sieve { Sieve }
import ./sources { FileId }

// What to keep of the boards.
pub type Goal = fingerprints | fingerprints_and_boards | boards_through(read Sieve)

// How to read a listing. Only the plan's request can have a range.
pub data Request { goal: Goal, equivalence: Equivalence, range: BoardRange? = none }

pub data Picked { file: FileId, placed: Placed, print: Fingerprint }

// Boards come in stretches, each of which can be read again by itself. If fingerprints are kept,
// `ends` counts those up to each stretch's end. Boards that aren't checked are kept like the
// others, so that every board has its place.
pub data Kept {
  counts: Counts = Counts {},
  prints: Fingerprints = Fingerprints(),
  ends: List<u32> = [],
  picked: List<Picked> = [],
}

pub fn Kept.add_stretch(
  edit self,
  file: FileId,
  first_position: Int,
  boards: [Board],
  choice: Choice,
  request: Request,
) {
  proved require choice.range == request.range

  // Each board leaves its fingerprint, unless it's being sifted.
  claim @prints.items()
    == (old self).prints.items()
      + if request.goal is :boards_through(_) {
        []
      } else {
        boards.map(board => fingerprint_of(board.deal.layout, request.equivalence))
      }

  // Each board that the goal wants is kept, with its file, its position and its fingerprint.
  claim (old @picked).is_prefix_of(@picked)
  claim every at, board in boards {
    if request.goal.wants(fingerprint_of(board.deal.layout, request.equivalence)) {
      has_pick(
        @picked,
        file,
        first_position + at,
        board,
        fingerprint_of(board.deal.layout, request.equivalence),
      )
    }
  }

  claim @counts.checked == old @counts.checked + choice.count_of(:checked, first_position, boards)
  claim @counts.skipped == old @counts.skipped + choice.count_of(:skipped, first_position, boards)

  prints = fingerprints_of(boards, request.equivalence)
  @counts.add(choice.count(first_position, boards))
  match request.goal {
    :boards_through(sieve) => for at, print in prints {
      if sieve.may_have(print) { @pick(file, first_position + at, boards[at], print) }
    }
    :fingerprints => @add_prints(prints)
    :fingerprints_and_boards => {
      @add_prints(prints)
      for at, print in prints { @pick(file, first_position + at, boards[at], print) }
    }
  }
}

spec fn Goal.wants(self, print: Fingerprint) -> Bool {
  match self {
    :fingerprints => false
    :fingerprints_and_boards => true
    :boards_through(sieve) => sieve.passes(print)
  }
}

spec fn has_pick(
  picks: [Picked],
  file: FileId,
  position: Int,
  board: Board,
  print: Fingerprint,
) -> Bool {
  any pick in picks {
    pick.file == file
      and pick.placed.position == position
      and pick.placed.board == board
      and pick.print == print
  }
}

fn Kept.pick(edit self, file: FileId, position: Int, board: Board, print: Fingerprint) {
  @picked.push(Picked { file, placed: Placed { position, board }, print })
}

fn Kept.add_prints(edit self, prints: [Fingerprint]) {
  @prints.extend(prints)
  @ends.push(u32(@prints.size()))
}

// Gives back the lists' spare room, since there may be thousands of parts.
pub fn Kept.shrink_to_fit(edit self) {
  @prints.shrink_to_fit()
  @ends.shrink_to_fit()
}

// Keeps the place of a stretch whose boards are read elsewhere.
pub fn Kept.skip_stretch(edit self) { @ends.push(u32(@prints.size())) }

// Moves the boards down by the lines and the boards that have turned out to come before them.
pub fn Kept.shift(edit self, lines: Int, boards: Int) {
  for edit pick in @picked {
    pick.placed.position += boards
    pick.placed.board.location += lines
  }
}

// The stretch that has the board with this place among the fingerprints.
pub fn Kept.stretch_of(self, board: Int) -> Int { @ends.partition_point(end => end <= board) }

pub fn Kept.start_of(self, stretch: Int) -> Int {
  if stretch == 0 { 0 } else { @ends[stretch - 1] }
}

// Whether these are still the boards of a stretch, as far as their fingerprints can tell.
pub fn Kept.has_stretch(self, stretch: Int, boards: [Board], equivalence: Equivalence) -> Bool {
  start = @start_of(stretch)
  fingerprints_of(boards, equivalence)
    == List.filled_by(@ends[stretch] - start, at => @prints.at(start + at))
}
