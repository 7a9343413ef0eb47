import random
import system { FakeDisk }
import ./flaws { Flaw }
import ./kept { Goal }
import ./plain_pbn
import ./samples { exact_only, export_of, keeping }

with Fs, Disk, FileInfo, FileControl = FakeDisk.new()

fn saved(text: [u8]) -> LargeFile {
  Fs.files["large"] = copy text
  details = io.stat("large") else panic("it was just saved")
  LargeFile { id: FileId { batch: 0, index: 0 }, path: "large", details }
}

fn haul_of(text: [u8], goal: Goal, sizes: Sizes) -> Haul {
  read_all([saved(text)], keeping(goal), sizes)[0] else panic("the file didn't change")
}

fn any_sizes(edit rng: random.Rng) -> Sizes {
  Sizes { window: 1 + rng.below(1500), margin: 1 + rng.below(1000), job: 100 + rng.below(2500) }
}

// One file in four has no Board tags, so that no job can guess its boards' numbers.
fn any_text(edit rng: random.Rng) -> List<u8> {
  text = samples.damaged_export(edit rng, 20) + ['\n']
  if rng.below(4) == 0 { text.replace("[Board ", "[Round ") } else { text }
}

test "a file's parts have what the plain reader finds, however it's divided" (seed: u64) {
  var rng = random.new(seed)
  text = any_text(edit rng)
  expected = plain_pbn.plain_parse_file(text)
  found = haul_of(text, :fingerprints_and_boards, any_sizes(edit rng))
  expect found.parts
      .flat_map(part => part.kept.picked)
      .map(pick => (pick.placed.position, pick.placed.board))
    == List.filled_by(expected.boards.size, at => (at, expected.boards[at]))

  flaws = found.flaws.map(((_, flaw)) => flaw)
  if expected == Contents {} {
    expect flaws == [:no_deals]
  } else {
    expect flaws == expected.problems.map(problem => Flaw.problem(problem))
  }
}

test "each stretch can be read again from its marks" (seed: u64) {
  var rng = random.new(seed), boards = List<Board>()
  text = any_text(edit rng)
  sizes = any_sizes(edit rng)
  for part in haul_of(text, :fingerprints, sizes).parts {
    :piece(_, first_position, marks) = part.span else panic("a large file's parts are pieces")
    expect first_position == boards.size
    for stretch in 0..part.kept.ends.size {
      again = Reader.open("large", sizes).boards_between(marks[stretch], marks[stretch + 1])
      expect part.kept.has_stretch(stretch, again, exact_only)
      boards.extend(again)
    }
  }

  expect boards == plain_pbn.plain_parse_file(text).boards
}

test "every job guesses right in a usual file, even of several tables' results" {
  text = export_of(List.filled_by(20, at => u64(at)), tables: 2).replace("\n", each("\n", "\r"))
  (large, sizes) = (saved(text), Sizes { window: 1500, margin: 1000, job: 2000 })
  attempts = List.filled_by(
    large.details.size.ceil_div(sizes.job),
    job => attempt(large, job * sizes.job, keeping(:fingerprints), sizes),
  )
  pieces = join(large, attempts, keeping(:fingerprints), sizes)
  expect pieces.size == attempts.size and pieces.all(piece => piece is :attempt(_, _))
}

test "a file that changes or goes missing has no parts" {
  text = export_of([1, 2, 3])
  large = saved(text)
  if each(true, false) { io.save("large", text + ['\n']) } else { io.remove("large") }
  expect read_all([large], keeping(:fingerprints))[0] is none
}
