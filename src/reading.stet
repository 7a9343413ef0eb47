// Reads the files of a listing on all cores.
import cores
import io
import ./changes { Equivalence }
import ./contents { Board }
import ./flaws { WholeFile }
import ./formats { Format }
import ./kept { Kept, Picked, Request }
import ./large_files { LargeFile }
import ./namesakes
import ./parts { Haul, Part }
import ./repeats { Placed }
import ./sources { FileId, Files, Listing }
import ./twins { Namesake }

// A file no longer has the boards that it had when it was first read.
pub data Changed {}

// A PBN file of more bytes than this isn't held whole.
const largest_small_file = 256 << 10

// A file's parts are in order, but those of large files and of namesakes come after the others.
pub fn read_all(listing: Listing, request: Request) -> Haul {
  groups = namesakes.find(listing)
  in_groups = Set.of(groups.flatten())
  numbers = List.filled_by(listing.batches.size, number => number)
  batches = cores.map(numbers, number => read_batch(listing, number, in_groups, request))
  var all = Haul {}, large = List<LargeFile>()
  all.parts.reserve(batches.size)
  for (haul, left) in take batches {
    all.append(haul)
    large.append(left)
  }

  for at, outcome in take large_files.read_all(large, request) {
    match take outcome {
      some(haul) => all.append(haul)

      // A whole read says what's wrong, and copes with a file that's being written.
      none => {
        var part = Part { span: :files(large[at].id) }
        read_whole(edit all, edit part, listing, large[at].id, request)
        all.add_part(part)
      }
    }
  }

  grouped = cores.map(groups, group => read_namesakes(listing, group, request))
  for haul in take grouped { all.append(haul) }
  all
}

// The boards that are kept come from the reading that's compared, since a file could change before
// a second one, and a pipe would be empty.
fn read_namesakes(listing: Listing, group: [FileId], request: Request) -> Haul {
  // A file that can't be read, or that has a problem, leaves a flaw.
  claim load.calls.size == group.size
  claim if result.flaws.is_empty() {
    every load(_, _) returned whole { not twins.has_problem(whole) }
  }

  // All that was read is compared, and all that's kept is checked.
  claim before twins.share_out(compared, range) {
    range == request.range and every load(_, _) returned whole {
      any file in compared { file.whole == whole }
    }
  }

  claim last twins.share_out returned shares and every share in shares {
    Haul.add_file(_, _, share.file.id, share.file.whole, request) called
  }

  var files = List<Namesake>()
  for id in group {
    invariant every load(_, _) returned whole {
      any file in files { file.whole == whole }
    }

    files.push(Namesake { id, format: listing.format(id), whole: load(listing, id) })
  }

  shares = twins.share_out(files, request.range)
  var haul = Haul { left_out: files.size - shares.size }
  for done, share in shares {
    invariant if haul.flaws.is_empty() {
      every added in shares[..done] { not twins.has_problem(added.file.whole) }
    }

    invariant every added in shares[..done] {
      Haul.add_file(_, _, added.file.id, added.file.whole, request) called
    }

    var part = Part { span: :namesake(share.file.id, share.ceded) }
    haul.add_file(edit part, share.file.id, share.file.whole, request)
    haul.add_part(part)
  }

  haul
}

// Leaves unread the files that are `in_groups`, and the large ones, which it also returns.
fn read_batch(
  listing: Listing,
  number: Int,
  in_groups: Set<FileId>,
  request: Request,
) -> (Haul, List<LargeFile>) {
  batch = listing.batches[number]
  var haul = Haul {}, large = List<LargeFile>()
  var part = Part { span: :files(FileId { batch: number, index: 0 }) }

  // A name is quicker to find in an open folder, but its whole path gives the right message.
  opened = open_folder(batch.files)
  for index, format in batch.formats {
    id = FileId { batch: number, index }
    if in_groups.has(id) {
      part.kept.skip_stretch()
    } else if opened is some(folder) and folder.read_small(index) is some(bytes) {
      haul.add_file(edit part, id, format.parse_file(bytes), request)
    } else if as_large(listing, id) is some(file) {
      large.push(file)
      part.kept.skip_stretch()
    } else {
      read_whole(edit haul, edit part, listing, id, request)
    }
  }

  haul.add_part(part)
  (haul, large)
}

type OpenFolder { folder: io.Folder, names: List<Str> }

fn open_folder(files: Files) -> OpenFolder? {
  :in_folder(source, names) = files else return none
  folder = io.Folder.open_to_read(source.path) catch _ { return none }
  OpenFolder { folder, names: names.split('/').list() }
}

fn OpenFolder.read_small(self, index: Int) -> List<u8>? {
  some(@folder.read(@names[index], largest_small_file)) catch _ { none }
}

fn as_large(listing: Listing, id: FileId) -> LargeFile? {
  if listing.format(id) is not :pbn { return none }
  path = listing.source(id).path
  details = try (io.stat(path) catch _ { none })
  if details.kind is not :file or details.size <= largest_small_file { return none }
  LargeFile { id, path, details }
}

fn read_whole(edit haul: Haul, edit part: Part, listing: Listing, id: FileId, request: Request) {
  claim if io.read failed _ { haul.flaws.size > old haul.flaws.size }
  claim last load(_, id) returned whole and Haul.add_file(_, _, id, whole, _) called

  haul.add_file(edit part, id, load(listing, id), request)
}

fn load(listing: Listing, id: FileId) -> WholeFile {
  claim if io.read failed _ {
    not result.flaws.is_empty()
  } else {
    last io.read returned bytes
      and last Format.parse_file(listing.format(id), bytes) returned parsed
      and result == parsed
  }

  bytes = io.read(listing.source(id).path) catch e { return WholeFile.unreadable(e.unquoted()) }
  listing.format(id).parse_file(bytes)
}

// Returns some of the boards whose fingerprints a part has, given their places among those in
// rising order. Unless the request had its boards kept, their stretches are read again.
pub fn recall(listing: Listing, part: Part, wanted: [Int], request: Request) -> List<Picked>
    fails Changed {
  kept = part.kept
  if request.goal is :fingerprints_and_boards { return wanted.map(board => kept.picked[board]) }

  {
    match part.span {
      :files(first) | :namesake(first, _) => recall_by(
        kept,
        wanted,
        request.equivalence,
        stretch => {
          file = FileId { ..first, index: first.index + stretch }
          source = listing.source(file)
          (file, 0, listing.format(file).parse_file(io.read(source.path)).boards)
        },
      )
      :piece(file, first_position, marks) => {
        reader = large_files.Reader.open(listing.source(file).path)
        recall_by(kept, wanted, request.equivalence, stretch => {
          boards = reader.boards_between(marks[stretch], marks[stretch + 1])
          (file, first_position + kept.start_of(stretch), boards)
        })
      }
    }
  } catch _ {
    fail Changed {}
  }
}

// `read_stretch` returns a stretch's file, the position there of its first board, and its boards.
fn recall_by(
  kept: Kept,
  wanted: [Int],
  equivalence: Equivalence,
  read_stretch: fn(Int) -> (FileId, Int, List<Board>) fails io.Error,
) -> List<Picked> {
  var picked = List<Picked>()
  for group in wanted.chunks_by(board => kept.stretch_of(board)) {
    stretch = kept.stretch_of(group[0])
    (file, first_position, boards) = read_stretch(stretch)
    if not kept.has_stretch(stretch, boards, equivalence) { fail Changed {} }
    for board in group {
      at = board - kept.start_of(stretch)
      placed = Placed { position: first_position + at, board: boards[at] }
      picked.push(Picked { file, placed, print: kept.prints.at(board) })
    }
  }

  picked
}
