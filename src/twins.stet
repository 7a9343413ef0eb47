// Decides which files of one name and folder are only another's deals, saved in a later format, and
// in which of those each deal is checked.
import ./board_range { BoardRange, is_chosen }
import ./choices { Choice, Role }
import ./contents { Board }
import ./flaws { WholeFile }
import ./formats { Format }
import ./sources { FileId }

pub data Namesake { id: FileId, format: Format, whole: WholeFile }

// A file that isn't left out, and whether it cedes each of its boards to a twin.
pub data Share { file: Namesake, ceded: List<Bool> }

spec fn Share.gives(self, role: Role, at: Int, range: BoardRange?) -> Bool {
  board = @file.whole.boards.get(at) else return false
  Choice { range, ceded: @ceded }.gives(role, at, board)
}

pub spec fn has_problem(whole: WholeFile) -> Bool { whole.flaws.size > 0 or whole.boards.size == 0 }

pub spec fn have_same_deals(a: WholeFile, b: WholeFile) -> Bool {
  a.boards.size == b.boards.size
    and every at, board in a.boards { board.deal.layout == b.boards[at].deal.layout }
}

spec fn is_earlier_twin(first: Namesake, later: Namesake) -> Bool {
  (first.format, later.format) is (:pbn, :lin | :dup | :bri) | (:lin, :dup | :bri) | (:dup, :bri)
    and not has_problem(first.whole)
    and not has_problem(later.whole)
    and have_same_deals(first.whole, later.whole)
}

spec fn chooses(file: Namesake, at: Int, range: BoardRange?) -> Bool {
  file.whole.boards.get(at) is some(board) and is_chosen(board.number, range)
}

spec fn has_earlier_twin(file: Namesake, files: [Namesake]) -> Bool {
  any other in files { is_earlier_twin(other, file) }
}

spec fn is_first_to_choose(file: Namesake, at: Int, files: [Namesake], range: BoardRange?) -> Bool {
  chooses(file, at, range) and every other in files {
    not (is_earlier_twin(other, file) and chooses(other, at, range))
  }
}

// A deal is checked in the first twin that chooses it. If none does, it's skipped in the first.
spec fn Share.is_right(self, files: [Namesake], range: BoardRange?) -> Bool {
  every at in 0..@file.whole.boards.size {
    @gives(:checked, at, range) == is_first_to_choose(@file, at, files, range)
      and @gives(:skipped, at, range)
        == (not chooses(@file, at, range)
          and not has_earlier_twin(@file, files)
          and every other in files {
            not (is_earlier_twin(@file, other) and chooses(other, at, range))
          })
  }
}

// A later twin is left out just when it has no deal to check.
spec fn is_needed(file: Namesake, files: [Namesake], range: BoardRange?) -> Bool {
  not has_earlier_twin(file, files)
    or any at in 0..file.whole.boards.size { is_first_to_choose(file, at, files, range) }
}

pub fn share_out(files: [Namesake], range: BoardRange?) -> List<Share> {
  claim every share in result { files.has(share.file) and share.is_right(files, range) }
  claim result.map(share => share.file) == files.filter(file => is_needed(file, files, range))

  // Leaving out a twin hides no problem and no deal.
  claim every file in files {
    if has_problem(file.whole) {
      any share in result { share.file == file }
    }
  }

  claim every file in files {
    any share in result { have_same_deals(share.file.whole, file.whole) }
  }

  // A deal that's chosen in any file is checked, whatever twins that has.
  claim every file in files {
    every at, board in file.whole.boards {
      if is_chosen(board.number, range) {
        any share in result {
          have_same_deals(share.file.whole, file.whole) and share.gives(:checked, at, range)
        }
      }
    }
  }

  var shares = List<Share>()
  for file in files {
    if share_of(file, files, range) is some(share) { shares.push(share) }
  }

  prove every file in files {
    any first in files {
      have_same_deals(first.whole, file.whole) and not has_earlier_twin(first, files)
    }
  } by {
    some_twin_is_first(file, files)
  }

  prove every file in files {
    every at, board in file.whole.boards {
      if is_chosen(board.number, range) {
        any first in files {
          have_same_deals(first.whole, file.whole) and is_first_to_choose(first, at, files, range)
        }
      }
    }
  } by {
    some_twin_chooses_first(file, at, files, range)
  }

  prove every first in files {
    every at in 0..first.whole.boards.size {
      if is_first_to_choose(first, at, files, range) {
        any share in shares { share.file == first and share.gives(:checked, at, range) }
      }
    }
  }

  shares
}

proof fn some_twin_is_first(file: Namesake, files: [Namesake]) {
  require files.has(file)
  decreases Int(file.format)
  claim any first in files {
    have_same_deals(first.whole, file.whole) and not has_earlier_twin(first, files)
  }

  if files.first_where(other => is_earlier_twin(other, file)) is some(earlier) {
    some_twin_is_first(earlier, files)
  }
}

proof fn some_twin_chooses_first(file: Namesake, at: Int, files: [Namesake], range: BoardRange?) {
  require files.has(file), chooses(file, at, range)
  decreases Int(file.format)
  claim any first in files {
    have_same_deals(first.whole, file.whole) and is_first_to_choose(first, at, files, range)
  }

  if files.first_where(other => is_earlier_twin(other, file) and chooses(other, at, range))
      is some(earlier) {
    some_twin_chooses_first(earlier, at, files, range)
  }
}

fn share_of(file: Namesake, files: [Namesake], range: BoardRange?) -> Share? {
  claim (result is not none) == is_needed(file, files, range)
  claim if result is some(share) { share.file == file and share.is_right(files, range) }

  earlier = numbers_where(files, other => other.stands_for(file))
  later = numbers_where(files, other => file.stands_for(other))
  ceded = List.filled_by(
    file.whole.boards.size,
    at => is_ceded(
      is_first: earlier.is_empty(),
      is_chosen_earlier: earlier.any(twin => files[twin].has_chosen(at, range)),
      is_chosen_here: file.has_chosen(at, range),
      is_chosen_later: later.any(twin => files[twin].has_chosen(at, range)),
    ),
  )

  if earlier.is_empty() or ceded.has(false) { Share { file, ceded } } else { none }
}

// A board that isn't ceded is checked if it's chosen here, and otherwise skipped.
table is_ceded(
  is_first: Bool,
  is_chosen_earlier: Bool,
  is_chosen_here: Bool,
  is_chosen_later: Bool,
) -> Bool {
  _    | false | true  | _     => false
  true | _     | false | false => false
  _    | _     | _     | _     => true
}

fn numbers_where(files: [Namesake], is_wanted: fn(Namesake) -> Bool) -> List<Int> {
  List.filled_by(files.size, number => number).filter(number => is_wanted(files[number]))
}

fn Namesake.has_chosen(self, at: Int, range: BoardRange?) -> Bool {
  if range is some(numbers) { numbers.has(@whole.boards[at].number) } else { true }
}

fn Namesake.stands_for(self, other: Namesake) -> Bool {
  claim result == is_earlier_twin(self, other)

  Int(@format) < Int(other.format)
    and @whole.flaws.is_empty()
    and other.whole.flaws.is_empty()
    and are_same_deals(@whole.boards, other.whole.boards)
}

fn are_same_deals(first: [Board], second: [Board]) -> Bool {
  if first.size != second.size { return false }
  for at, board in first {
    if board.deal != second[at].deal { return false }
  }

  true
}
