import random
import system { FakeDisk }
import ./large_files { Sizes }
import ./plain_pbn
import ./samples { export_of, keeping }
import ./sources { Batch, Source }

with Fs, Disk, FileInfo, FileControl = FakeDisk.new()

fn saved(text: [u8]) -> Listing {
  Fs.files["deals"] = copy text
  Listing { batches: [Batch(:lone(Source { name: "deals", path: "deals" }))] }
}

fn plain_boards(text: [u8]) -> List<Placed> {
  boards = plain_pbn.plain_parse_file(text).boards
  List.filled_by(boards.size, position => Placed { position, board: boards[position] })
}

test "a large file is read whole if one of its windows can't be read" {
  text = samples.large_export([1, 2, 3])
  listing = saved(text)
  Disk.read_at_yielding.answer_next(each(:failed(:busy), :ok(0)))
  Disk.read_at_yielding.answer_next(each(:failed(:busy), :ok(0)))
  found = read_all(listing, keeping(:fingerprints_and_boards))
  expect found.parts.flat_map(part => part.kept.picked).map(pick => pick.placed)
    == plain_boards(text)
  expect found.flaws.is_empty()
}

test "a large file that can't be opened has a flaw" {
  listing = saved(samples.large_export([1, 2, 3]))
  Disk.open.answer_next(:failed(:denied))
  Disk.open.answer_next(:failed(:denied))
  Fs.read.answer_next(:failed(:denied))
  expect read_all(listing, keeping(:fingerprints)).flaws
    == [(FileId { batch: 0, index: 0 }, :unreadable("deals: access is denied"))]
}

test "boards that are recalled from a file's pieces have their places in the whole file" (
  seed: u64,
) {
  var rng = random.new(seed)
  text = samples.damaged_export(edit rng, 20) + ['\n']
  (listing, expected) = (saved(text), plain_boards(text))
  details = io.stat("deals") else panic("it was just saved")
  large = LargeFile { id: FileId { batch: 0, index: 0 }, path: "deals", details }
  sizes = Sizes { window: 1 + rng.below(1500), margin: 1000, job: 500 + rng.below(1500) }
  pieces = large_files.read_all([large], keeping(:fingerprints), sizes)[0] else panic("no parts")

  var before = 0
  for part in pieces.parts {
    wanted = List.filled_by(part.kept.counts.checked, at => at).filter(_ => rng.below(3) > 0)
    expect recall(listing, part, wanted, keeping(:fingerprints)).map(pick => pick.placed)
      == wanted.map(at => expected[before + at])
    before += part.kept.counts.checked
  }

  expect before == expected.size
}

test "a large file's boards aren't recalled once they have changed" {
  listing = saved(samples.large_export([1, 2, 3]))
  part = read_all(listing, keeping(:fingerprints)).parts[1]
  expect recall(listing, part, [0], keeping(:fingerprints)).size == 1

  Fs.files["deals"] = each(samples.large_export([4, 2, 3]), [])
  expect recall(listing, part, [0], keeping(:fingerprints)) fails Changed {}
}

test "boards are recalled from their own files, among large and missing ones in a folder" {
  contents = [
    export_of([1]),
    samples.large_export([2, 3]),
    [],
    samples.large_export([4]),
    export_of([5]),
  ]
  for index, text in contents {
    if not text.is_empty() { Fs.files["new/{index}"] = text }
  }

  listing = Listing {
    batches: [Batch(:in_folder(Source { name: "new", path: "new" }, "0/1/2/3/4"))],
  }

  // If their windows can't be read, both large files are read whole.
  for _ in 0..each(0, 4) { Disk.read_at_yielding.answer_next(:failed(:busy)) }
  var recalled = List<(Int, Placed)>(), expected = List<(Int, Placed)>()
  for part in read_all(listing, keeping(:fingerprints)).parts {
    picks = recall(
      listing,
      part,
      List.filled_by(part.kept.counts.checked, at => at),
      keeping(:fingerprints),
    )
    recalled.extend(picks.map(pick => (pick.file.index, pick.placed)))
  }

  for index, text in contents {
    expected.extend(plain_boards(text).map(placed => (index, placed)))
  }

  expect recalled.sorted_by(((index, _)) => index) == expected
}
