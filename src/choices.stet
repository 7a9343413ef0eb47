// Decides which of a file's boards are checked. Both the counts and the boards that go on to the
// search follow `Choice.role`.
import ./board_range { BoardRange, is_chosen }
import ./contents { Board }

// A board is ceded if its deal is checked, or counted as skipped, in a twin.
pub type Role = checked | skipped | ceded

// `ceded` has a flag for each board, or is empty if the file wasn't compared with any other.
pub data Choice { range: BoardRange?, ceded: [Bool] = [] }

pub data Counts { checked: Int = 0, skipped: Int = 0 }

pub spec fn Choice.gives(self, role: Role, position: Int, board: Board) -> Bool {
  is_ceded = 0 <= position < @ceded.size and @ceded[position]
  match role {
    :checked => not is_ceded and is_chosen(board.number, @range)
    :skipped => not is_ceded and not is_chosen(board.number, @range)
    :ceded => is_ceded
  }
}

pub spec fn Choice.count_of(self, role: Role, first_position: Int, boards: [Board]) -> Int {
  range_list(0, boards.size).count(at => @gives(role, first_position + at, boards[at]))
}

pub fn Choice.role(self, position: Int, board: Board) -> Role {
  claim @gives(result, position, board)

  if @cedes(position) { return :ceded }
  if @range is some(numbers) and not numbers.has(board.number) { :skipped } else { :checked }
}

// This much of a board's role is known before the board is read.
pub fn Choice.cedes(self, position: Int) -> Bool { @ceded.get(position) == true }

pub fn Choice.count(self, first_position: Int, boards: [Board]) -> Counts {
  claim result.checked == @count_of(:checked, first_position, boards)
  claim result.skipped == @count_of(:skipped, first_position, boards)

  // This spares the archive a pass over its boards.
  if @range is none and @ceded.is_empty() { return Counts { checked: boards.size } }

  var checked = 0, skipped = 0
  for at, board in boards {
    invariant checked + skipped <= at  // This spares both sums their overflow guards.

    match @role(first_position + at, board) {
      :checked => checked += 1
      :skipped => skipped += 1
      :ceded => {}
    }
  }

  Counts { checked, skipped }
}

pub fn Counts.add(edit self, more: Counts) {
  @checked += more.checked
  @skipped += more.skipped
}
