// What's kept from one core's turn at reading, which is far less than the boards that it read.
import ./board_range { BoardRange }
import ./changes { Equivalence }
import ./choices { Choice, Counts }
import ./fingerprints { Fingerprint, Fingerprints, fingerprint_of, fingerprints_of }
import ./pbn { Board, Contents, Mark }
import ./repeats { Placed }
import ./sieve { Sieve }
import ./sources { FileId }

// What to keep of the boards.
pub type Goal = fingerprints | fingerprints_and_boards | boards_through(read Sieve)

// How to read a listing. Only the plan's request can have a range.
pub data Request { goal: Goal, equivalence: Equivalence, range: BoardRange? = none }

pub data Picked { file: FileId, placed: Placed, print: Fingerprint }

pub type Flaw = unreadable(Text) | no_deals | at_line(pbn.Problem)

// All that was read of some files. `left_out` counts the twins that aren't in any part.
pub data Haul { parts: List<Part> = [], flaws: List<(FileId, Flaw)> = [], left_out: Int = 0 }

// A part is read in stretches, which are either the files from `first_file` on, or else the pieces
// of that file between `marks`. If it keeps fingerprints, `ends` counts those up to each stretch's
// end. `ceded` flags the boards that a twin answers for. Boards that aren't checked are kept like
// the others, so that every board has its place.
pub data Part {
  first_file: FileId,
  first_position: Int = 0,
  marks: List<Mark> = [],
  boards: Int = 0,
  counts: Counts = Counts {},
  ceded: List<Bool> = [],
  prints: Fingerprints = Fingerprints(),
  ends: List<u32> = [],
  picked: List<Picked> = [],
}

pub fn Haul.append(edit self, take more: Haul) {
  @parts.append(take more.parts)
  @flaws.append(take more.flaws)
  @left_out += more.left_out
}

// Takes in a file that was read whole, as the next stretch of a part that's being filled.
pub fn Haul.add_file(
  edit self,
  edit part: Part,
  file: FileId,
  contents: Contents,
  request: Request,
) {
  // A file with a problem, or with no boards, leaves a flaw.
  claim if contents.problems.size > 0 or contents.boards.is_empty() {
    @flaws.size > old @flaws.size
  }

  claim (old @flaws).is_prefix_of(@flaws)

  if contents.boards.is_empty() and contents.problems.is_empty() { @flaws.push((file, :no_deals)) }
  for problem in contents.problems { @flaws.push((file, :at_line(problem))) }
  part.add_boards(file, 0, contents.boards, request)
}

pub fn Haul.add_part(edit self, take part: Part) {
  part.finish()
  @parts.push(part)
}

pub fn Part.add_stretch(edit self, start: Mark, boards: [Board], request: Request) {
  if request.goal is :fingerprints { @marks.push(start) }
  @add_boards(@first_file, @boards, boards, request)
}

pub fn Part.choice(self, range: BoardRange?) -> Choice { Choice { range, ceded: @ceded } }

// Keeps the place of a file whose boards aren't in this part.
pub fn Part.skip_file(edit self) { @ends.push(u32(@prints.size())) }

fn Part.add_boards(
  edit self,
  file: FileId,
  first_position: Int,
  boards: [Board],
  request: Request,
) {
  // Each board leaves its fingerprint, unless it's being sifted.
  claim @prints.items()
    == (old self).prints.items()
      + if request.goal is :boards_through(_) {
        []
      } else {
        boards.map(board => fingerprint_of(board.deal.layout, request.equivalence))
      }

  // Each board that the goal wants is kept, with its file, its position and its fingerprint.
  claim (old @picked).is_prefix_of(@picked)
  claim every at, board in boards {
    if request.goal.wants(fingerprint_of(board.deal.layout, request.equivalence)) {
      has_pick(
        @picked,
        file,
        first_position + at,
        board,
        fingerprint_of(board.deal.layout, request.equivalence),
      )
    }
  }

  claim @boards == old @boards + boards.size
  claim @counts.skipped
    == old @counts.skipped + @choice(request.range).count_of(:skipped, first_position, boards)

  prints = fingerprints_of(boards, request.equivalence)
  @boards += boards.size
  @counts.add(@choice(request.range).count(first_position, boards))
  match request.goal {
    :boards_through(sieve) => for at, print in prints {
      if sieve.may_have(print) { @pick(file, first_position + at, boards[at], print) }
    }
    :fingerprints => @add_prints(prints)
    :fingerprints_and_boards => {
      @add_prints(prints)
      for at, print in prints { @pick(file, first_position + at, boards[at], print) }
    }
  }
}

spec fn Goal.wants(self, print: Fingerprint) -> Bool {
  match self {
    :fingerprints => false
    :fingerprints_and_boards => true
    :boards_through(sieve) => sieve.passes(print)
  }
}

spec fn has_pick(
  picks: [Picked],
  file: FileId,
  position: Int,
  board: Board,
  print: Fingerprint,
) -> Bool {
  any pick in picks {
    pick.file == file
      and pick.placed.position == position
      and pick.placed.board == board
      and pick.print == print
  }
}

fn Part.pick(edit self, file: FileId, position: Int, board: Board, print: Fingerprint) {
  @picked.push(Picked { file, placed: Placed { position, board }, print })
}

fn Part.add_prints(edit self, prints: [Fingerprint]) {
  @prints.extend(prints)
  @ends.push(u32(@prints.size()))
}

// Gives back the lists' spare room, since there may be thousands of parts.
fn Part.finish(edit self) {
  @prints.shrink_to_fit()
  @ends.shrink_to_fit()
}

pub fn Part.finish_at(edit self, end: Mark) {
  if not @marks.is_empty() { @marks.push(end) }
  @marks.shrink_to_fit()
  @finish()
}

// Moves a piece of a file down by the lines and the boards that have turned out to come before it.
pub fn Part.shift(edit self, lines: Int, boards: Int) {
  @first_position += boards
  for edit mark in @marks { mark.line += lines }
  for edit pick in @picked {
    pick.placed.position += boards
    pick.placed.board.line += lines
  }
}

// The stretch that has the board with this place among the part's fingerprints.
pub fn Part.stretch_of(self, board: Int) -> Int { @ends.partition_point(end => end <= board) }

pub fn Part.start_of(self, stretch: Int) -> Int {
  if stretch == 0 { 0 } else { @ends[stretch - 1] }
}

// Whether these are still the boards of a stretch, as far as their fingerprints can tell.
pub fn Part.has_stretch(self, stretch: Int, boards: [Board], equivalence: Equivalence) -> Bool {
  start = @start_of(stretch)
  fingerprints_of(boards, equivalence)
    == List.filled_by(@ends[stretch] - start, at => @prints.at(start + at))
}
