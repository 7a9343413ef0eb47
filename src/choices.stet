// Decides which of a file's boards are checked. Both the counts and the boards that go on to the
// search follow `Choice.role`.
import ./board_range { BoardRange, is_chosen }
import ./contents { Board }

// A board is ceded if its deal is checked, or counted as skipped, in a twin.
pub type Role = checked | skipped | ceded

// `ceded` has a flag for each board, or is empty if the file wasn't compared with any other.
pub data Choice { range: BoardRange?, ceded: [Bool] = [] }

pub data Counts { checked: Int = 0, skipped: Int = 0 }

pub fn Choice.role(self, position: Int, board: Board) -> Role {
  claim (result is :ceded) == (@ceded.get(position) == true)
  claim result is :ceded or (result is :checked) == is_chosen(board.number, @range)

  if @cedes(position) { return :ceded }
  if @range is some(numbers) and not numbers.has(board.number) { :skipped } else { :checked }
}

// This much of a board's role is known before the board is read.
pub fn Choice.cedes(self, position: Int) -> Bool { @ceded.get(position) == true }

pub fn Choice.count(self, first_position: Int, boards: [Board]) -> Counts {
  claim result.checked == @count_of(:checked, first_position, boards)
  claim result.skipped == @count_of(:skipped, first_position, boards)

  // This spares the archive a pass over its boards.
  if @range is none and @ceded.is_empty() { return Counts { checked: boards.size } }

  var checked = 0, skipped = 0
  for at, board in boards {
    invariant checked + skipped <= at

    match @role(first_position + at, board) {
      :checked => checked += 1
      :skipped => skipped += 1
      :ceded => {}
    }
  }

  Counts { checked, skipped }
}

pub spec fn Choice.count_of(self, role: Role, first_position: Int, boards: [Board]) -> Int {
  range_list(0, boards.size).count(at => @role(first_position + at, boards[at]) == role)
}

pub fn Counts.add(edit self, more: Counts) {
  @checked += more.checked
  @skipped += more.skipped
}
