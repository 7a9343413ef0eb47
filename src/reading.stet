// Reads the files of a listing on all cores.
import cores
import io
import ./changes { Equivalence }
import ./contents { Board }
import ./formats { Format }
import ./kept { Kept, Picked, Request }
import ./large_files { LargeFile }
import ./namesakes
import ./parts { Haul, Part }
import ./repeats { Placed }
import ./sources { Batch, FileId, Listing, Source }
import ./twins { Namesake }

// A file no longer has the boards that it had when it was first read.
pub data Changed {}

// A PBN file of more bytes than this isn't held whole.
const largest_small_file = 256 << 10

// A file's parts are in order, but those of large files and of namesakes come after the others.
pub fn read_all(listing: Listing, request: Request) -> Haul {
  groups = namesakes.find(listing)
  in_groups = Set.of(groups.flatten())
  numbers = List.filled_by(listing.batches.size, number => number)
  batches =
    cores.map(numbers, number => read_batch(listing.batches[number], number, in_groups, request))
  var all = Haul {}, large = List<LargeFile>()
  all.parts.reserve(batches.size)
  for (haul, left) in take batches {
    all.append(haul)
    large.append(left)
  }

  for at, outcome in take large_files.read_all(large, request) {
    match take outcome {
      some(haul) => all.append(haul)

      // A whole read says what's wrong, and copes with a file that's being written.
      none => {
        var part = Part { span: :files(large[at].id) }
        read_whole(edit all, edit part, large[at].id, large[at].path, :pbn, request)
        all.add_part(part)
      }
    }
  }

  grouped = cores.map(groups, group => read_namesakes(listing, group, request))
  for haul in take grouped { all.append(haul) }
  all
}

// The boards that are kept come from the reading that's compared, since a file could change before
// a second one, and a pipe would be empty.
fn read_namesakes(listing: Listing, group: [FileId], request: Request) -> Haul {
  // A file that can't be read, or that has a problem, leaves a flaw.
  claim if result.flaws.is_empty() {
    not io.read failed _
      and Format.parse_file.calls.size == group.size
      and every Format.parse_file(_, _) returned contents { not twins.has_problem(contents) }
  }

  // All that was read is compared, and all that's kept is checked.
  claim before twins.share_out(compared, range) {
    range == request.range
      and every Format.parse_file(_, _) returned contents {
        any file in compared { file.contents == contents }
      }
  }

  claim last twins.share_out returned kept and every share in kept {
    Haul.add_file(_, _, share.file.id, share.file.contents, request) called
  }

  var haul = Haul {}, files = List<Namesake>()
  for done, id in group {
    invariant io.read failed _ or Format.parse_file.calls.size == done
    invariant if io.read failed _ { not haul.flaws.is_empty() }
    invariant every Format.parse_file(_, _) returned contents {
      any file in files { file.contents == contents }
    }

    source = listing.source(id)
    bytes = io.read(source.path) catch e {
      haul.flaws.push((id, :unreadable(e.unquoted())))
      continue
    }

    format = listing.format(id)
    files.push(Namesake { id, format, contents: format.parse_file(bytes) })
  }

  shares = twins.share_out(files, request.range)
  for done, share in shares {
    invariant if haul.flaws.is_empty() {
      not io.read failed _
        and every added in shares[..done] { not twins.has_problem(added.file.contents) }
    }

    invariant every added in shares[..done] {
      Haul.add_file(_, _, added.file.id, added.file.contents, request) called
    }

    var part = Part { span: :namesake(share.file.id, share.ceded) }
    haul.add_file(edit part, share.file.id, share.file.contents, request)
    haul.add_part(part)
  }

  haul.left_out = files.size - shares.size
  haul
}

// Leaves unread the files that are `in_groups`, and the large ones, which it also returns.
fn read_batch(
  batch: Batch,
  number: Int,
  in_groups: Set<FileId>,
  request: Request,
) -> (Haul, List<LargeFile>) {
  first = FileId { batch: number, index: 0 }
  var haul = Haul {}, part = Part { span: :files(first) }, large = List<LargeFile>()
  match batch.files {
    :lone(_) if in_groups.has(first) => part.kept.skip_stretch()
    :lone(source) =>
      read_file(edit haul, edit part, edit large, first, source, batch.formats[0], request)
    :in_folder(folder, names) => {
      // A name is quicker to find in an open folder, but its whole path gives the right message.
      opened = some(io.Folder.open_to_read(folder.path)) catch _ { none }
      for index, name in names.split('/').list() {
        (file, format) = (FileId { batch: number, index }, batch.formats[index])
        if in_groups.has(file) {
          part.kept.skip_stretch()
        } else if opened is some(open)
            and (some(open.read(name, largest_small_file)) catch _ { none }) is some(bytes) {
          haul.add_file(edit part, file, format.parse_file(bytes), request)
        } else {
          read_file(edit haul, edit part, edit large, file, folder.below(name), format, request)
        }
      }
    }
  }

  haul.add_part(part)
  (haul, large)
}

fn read_file(
  edit haul: Haul,
  edit part: Part,
  edit large: List<LargeFile>,
  id: FileId,
  source: Source,
  format: Format,
  request: Request,
) {
  path = source.path
  if format is :pbn
      and (io.stat(path) catch _ { none }) is some(details)
      and details.kind is :file
      and details.size > largest_small_file {
    large.push(LargeFile { id, path, details })
    part.kept.skip_stretch()
  } else {
    read_whole(edit haul, edit part, id, path, format, request)
  }
}

fn read_whole(
  edit haul: Haul,
  edit part: Part,
  file: FileId,
  path: Path,
  format: Format,
  request: Request,
) {
  claim if io.read failed _ { haul.flaws.size > old haul.flaws.size } else { Haul.add_file called }
  claim before Haul.add_file(_, _, _, contents, _) {
    last io.read returned bytes
      and last Format.parse_file(format, bytes) returned parsed
      and contents == parsed
  }

  bytes = io.read(path) catch e {
    haul.flaws.push((file, :unreadable(e.unquoted())))
    return part.kept.skip_stretch()
  }

  haul.add_file(edit part, file, format.parse_file(bytes), request)
}

// Returns some of the boards whose fingerprints a part has, given their places among those in
// rising order. Unless the request had its boards kept, their stretches are read again.
pub fn recall(listing: Listing, part: Part, wanted: [Int], request: Request) -> List<Picked>
    fails Changed {
  kept = part.kept
  if request.goal is :fingerprints_and_boards { return wanted.map(board => kept.picked[board]) }

  {
    match part.span {
      :files(first) | :namesake(first, _) => recall_by(
        kept,
        wanted,
        request.equivalence,
        stretch => {
          file = FileId { ..first, index: first.index + stretch }
          source = listing.source(file)
          (file, 0, listing.format(file).parse_file(io.read(source.path)).boards)
        },
      )
      :piece(file, first_position, marks) => {
        reader = large_files.Reader.open(listing.source(file).path)
        recall_by(kept, wanted, request.equivalence, stretch => {
          boards = reader.boards_between(marks[stretch], marks[stretch + 1])
          (file, first_position + kept.start_of(stretch), boards)
        })
      }
    }
  } catch _ {
    fail Changed {}
  }
}

// `read_stretch` returns a stretch's file, the position there of its first board, and its boards.
fn recall_by(
  kept: Kept,
  wanted: [Int],
  equivalence: Equivalence,
  read_stretch: fn(Int) -> (FileId, Int, List<Board>) fails io.Error,
) -> List<Picked> {
  var picked = List<Picked>()
  for group in wanted.chunks_by(board => kept.stretch_of(board)) {
    stretch = kept.stretch_of(group[0])
    (file, first_position, boards) = read_stretch(stretch)
    if not kept.has_stretch(stretch, boards, equivalence) { fail Changed {} }
    for board in group {
      at = board - kept.start_of(stretch)
      placed = Placed { position: first_position + at, board: boards[at] }
      picked.push(Picked { file, placed, print: kept.prints.at(board) })
    }
  }

  picked
}
