// Reads the files of a listing on all cores.
import cores
import io
import ./changes { Equivalence }
import ./parts { Goal, Part, Picked }
import ./repeats { Placed }
import ./sources { Batch, FileId, Listing, Source }
import ./pbn

// A file no longer has the boards that it had when it was first read.
pub data Changed {}

pub fn read_all(listing: Listing, goal: Goal, equivalence: Equivalence) -> List<Part> {
  numbers = List.filled_by(listing.batches.size, number => number)
  cores.map(numbers, number => read_batch(listing.batches[number], number, goal, equivalence))
}

fn read_batch(batch: Batch, number: Int, goal: Goal, equivalence: Equivalence) -> Part {
  var part = Part { first_file: FileId { batch: number, index: 0 } }
  match batch {
    :lone(source) => read_file(edit part, part.first_file, source, goal, equivalence)
    :in_folder(folder, names) => {
      // A name is quicker to find in an open folder, but its whole path gives the right message.
      opened = some(io.Folder.open_to_read(folder.path)) catch _ { none }
      for index, name in names.split('/').list() {
        file = FileId { batch: number, index }
        if opened is some(open) and (some(open.read(name)) catch _ { none }) is some(bytes) {
          part.add_file(file, bytes, goal, equivalence)
        } else {
          read_file(edit part, file, folder.below(name), goal, equivalence)
        }
      }
    }
  }

  part.finish()
  part
}

fn read_file(edit part: Part, file: FileId, source: Source, goal: Goal, equivalence: Equivalence) {
  bytes = io.read(source.path) catch e {
    part.flaws.push((file, :unreadable(e.unquoted())))
    return part.skip_file()
  }

  part.add_file(file, bytes, goal, equivalence)
}

// Returns some of the boards whose fingerprints a part has, given their places among those in
// rising order. Unless the part has kept its boards, their stretches are read again.
pub fn recall(listing: Listing, part: Part, wanted: [Int], equivalence: Equivalence) -> List<Picked>
    fails Changed {
  if not part.picked.is_empty() { return wanted.map(board => part.picked[board]) }

  var picked = List<Picked>()
  for group in wanted.chunks_by(board => part.stretch_of(board)) {
    stretch = part.stretch_of(group[0])
    file = FileId { ..part.first_file, index: part.first_file.index + stretch }
    bytes = io.read(listing.source(file).path) catch _ { fail Changed {} }
    boards = pbn.parse_file(bytes).boards
    if not part.has_stretch(stretch, boards, equivalence) { fail Changed {} }
    for board in group {
      position = board - part.start_of(stretch)
      placed = Placed { position, board: boards[position] }
      picked.push(Picked { file, placed, print: part.prints.at(board) })
    }
  }

  picked
}
