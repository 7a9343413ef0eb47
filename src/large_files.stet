// Reads large files a window at a time, on all cores.
//
// What a place in a file means depends on all that comes before it, since it may be in a comment,
// or its board may take its number from the last. So each job guesses its first mark from the bytes
// just before its own. The jobs are then joined in order, and any that guessed wrong is done again.
import cores
import io
import ./choices { Choice }
import ./contents { Board, Contents }
import ./deal { Deal }
import ./flaws { Survey }
import ./kept { Kept, Request }
import ./parts { Haul, Part, Span }
import ./pbn { Mark }
import ./pbn_rules { begin }
import ./sources { FileId }
import ./zero_bytes

// `details` are from before the file was read.
pub data LargeFile { id: FileId, path: Path, details: io.Stat }

// These are in bytes, and only change the speed. A window stays in a core's cache, and a margin
// holds a few games.
pub data Sizes { window: Positive = 64 << 10, margin: Positive = 4 << 10, job: Positive = 2 << 20 }

type Positive = Size where it > 0

data Job { file: Int, start: Size }

// What was read between two marks, with the marks of its stretches if those are to be read again.
// The lines are counted from wherever the job's guess began.
data Attempt {
  start: Mark,
  end: Mark,
  marks: List<Mark> = [],
  kept: Kept = Kept {},
  survey: Survey = Survey {},
}

// A file's boards come from attempts, whose lines have to be shifted, and from what they missed.
type Piece = attempt(Int, line_shift: Int) | missed(Attempt)

// A mark, with its line counted from the file's start.
spec data Joint { at: Int, line: Int, last_number: Int, last_deal: Deal? }

spec fn joint_at(mark: Mark, line_shift: Int) -> Joint {
  Joint {
    at: mark.at,
    line: mark.line + line_shift,
    last_number: mark.last_number,
    last_deal: mark.last_deal,
  }
}

// Where a piece begins and ends.
spec fn Piece.joints(self, attempts: [Attempt?]) -> (Joint, Joint)? {
  match self {
    :missed(read) => (joint_at(read.start, 0), joint_at(read.end, 0))
    :attempt(number, shift) => if attempts.get(number) is some(some(tried)) {
      (joint_at(tried.start, shift), joint_at(tried.end, shift))
    } else {
      none
    }
  }
}

// Where the pieces end, if each begins just where the one before ends, and the first at the start.
spec fn end_of_chain(pieces: [Piece], attempts: [Attempt?]) -> Joint? {
  last = pieces.last() else return Joint { at: 0, line: 1, last_number: 0, last_deal: none }
  (start, end) = last.joints(attempts) else return none
  if end_of_chain(pieces[..pieces.size - 1], attempts) == start { end } else { none }
}

pub type Reader { file: io.File, size: Size, sizes: Sizes }

// Returns each file's parts in order, or none if it failed or changed while it was being read.
pub fn read_all(files: [LargeFile], request: Request, sizes: Sizes = Sizes {}) -> List<Haul?> {
  var jobs = List<Job>(), first_jobs = List<Int>()
  for file, large in files {
    first_jobs.push(jobs.size)
    for start in 0..large.details.size by sizes.job { jobs.push(Job { file, start }) }
  }

  first_jobs.push(jobs.size)
  var attempts =
    cores.map(jobs, job => attempt(files[job.file], job.start, request, sizes) catch _ { none })
  joined = cores.map(List.filled_by(files.size, file => file), file => {
    own = attempts[first_jobs[file]..first_jobs[file + 1]]
    some(join(files[file], own, request, sizes)) catch _ { none }
  })

  var results = List<Haul?>()
  for file, outcome in take joined {
    results.push(match take outcome {
      some(pieces) =>
        put_together(files[file].id, pieces, edit attempts[first_jobs[file]..first_jobs[file + 1]])
      none => none
    })
  }

  results
}

// A job gives up on a game or a comment that's longer than itself. Otherwise every job in a file of
// unclosed comments would read to the end.
fn attempt(large: LargeFile, from: Size, request: Request, sizes: Sizes) -> Attempt? {
  reader = Reader.open(large.path, sizes)

  // With no board to go by, the guess is unlikely to be right.
  var has_seen_board = false
  start = reader.read(
    Mark { at: max(from - sizes.margin, 0) },
    from,
    sizes.window,
    (_, _, contents) => {
      has_seen_board = has_seen_board or not contents.boards.is_empty()
    },
  )

  if from > 0 and (start.at < from or not has_seen_board) { return none }
  reader.read_part(large.id, start, from + sizes.job, sizes.job, request)
}

fn join(large: LargeFile, attempts: [Attempt?], request: Request, sizes: Sizes) -> List<Piece> {
  // However the jobs guessed, the pieces cover the file with no gap and no overlap.
  claim if succeeds {
    end_of_chain(result, attempts) is some(end)
      and any Reader.open(_, _) returned reader { end.at >= reader.size }
  }

  claim if succeeds { last io.stat returned details and details == large.details }

  var pieces = List<Piece>(), mark = Mark {}
  reader = Reader.open(large.path, sizes)
  for number, outcome in attempts {
    invariant end_of_chain(pieces, attempts) == joint_at(mark, 0)

    tried = outcome else continue
    catch_up(reader, large.id, edit mark, tried.start.at, request, edit pieces)
    if mark == Mark { ..tried.start, line: mark.line } {
      line_shift = mark.line - tried.start.line
      pieces.push(:attempt(number, line_shift))
      mark = Mark { ..tried.end, line: tried.end.line + line_shift }
    }
  }

  catch_up(reader, large.id, edit mark, reader.size, request, edit pieces)
  if io.stat(large.path) != large.details { fail reader.file.error(:changed) }
  pieces
}

fn catch_up(
  reader: Reader,
  id: FileId,
  edit mark: Mark,
  until: Size,
  request: Request,
  edit pieces: List<Piece>,
) {
  claim if succeeds and until >= reader.size { mark.at >= reader.size }
  claim if succeeds {
    every attempts: List<Attempt?> {
      if end_of_chain(old pieces, attempts) == joint_at(old mark, 0) {
        end_of_chain(pieces, attempts) == joint_at(mark, 0)
      }
    }
  }

  if mark.at >= until { return }
  missed = reader.read_part(id, mark, until, reader.size, request)
  mark = missed.end
  pieces.push(:missed(missed))
}

fn put_together(file: FileId, take pieces: List<Piece>, edit attempts: [Attempt?]) -> Haul {
  var haul = Haul {}, survey = Survey {}
  for piece in take pieces {
    var (read, line_shift) = match take piece {
      :missed(missed) => (missed, 0)
      :attempt(number, shift) =>
        (attempts[number].take() else panic("only a finished attempt is joined"), shift)
    }

    first_position = survey.boards
    read.kept.shift(line_shift, first_position)
    for edit mark in read.marks { mark.line += line_shift }
    span: Span = :piece(file, first_position, take read.marks)
    haul.parts.push(Part { span, kept: take read.kept })
    survey.append(take read.survey, line_shift)
  }

  haul.add_flaws(file, survey.flaws())
  haul
}

pub fn Reader.open(path: Path, sizes: Sizes = Sizes {}) -> Reader {
  file = io.open(path)
  Reader { size: file.size(), file, sizes }
}

// Returns the boards of the games between two marks.
pub fn Reader.boards_between(self, start: Mark, end: Mark) -> List<Board> {
  var boards = List<Board>()
  _ = @read(start, end.at, @size, (_, _, contents) => boards.extend(contents.boards))
  boards
}

fn Reader.read_part(
  self,
  id: FileId,
  start: Mark,
  until: Size,
  longest: Size,
  request: Request,
) -> Attempt {
  claim if succeeds and min(until, longest) >= @size { result.end.at >= @size }

  var read = Attempt { start, end: start }
  end = @read(start, until, longest, (mark, text, contents) => {
    read.add_stretch(id, mark, text, contents, request)
  })

  read.end = end
  if not read.marks.is_empty() { read.marks.push(end) }
  read.marks.shrink_to_fit()
  read.kept.shrink_to_fit()
  read
}

fn Attempt.add_stretch(
  edit self,
  file: FileId,
  start: Mark,
  text: [u8],
  contents: Contents,
  request: Request,
) {
  claim @survey.problems.size == old @survey.problems.size + contents.problems.size

  if request.goal is :fingerprints { @marks.push(start) }
  @kept.add_stretch(file, @survey.boards, contents.boards, Choice { range: request.range }, request)
  zero_line = @survey.zero_line else zero_bytes.find(text, start.line)
  @survey.append(Survey { boards: contents.boards.size, problems: contents.problems, zero_line })
}

// Visits the stretches that have the games from `start` up to the offset `until`, and returns the
// mark after them. Stops short if a window of `longest` bytes doesn't hold the next game.
fn Reader.read(
  self,
  start: Mark,
  until: Size,
  longest: Size,
  visit: fn(Mark, [u8], Contents),
) -> Mark {
  claim if succeeds and min(until, longest) >= @size { result.at >= @size }

  // Each window is what the file holds where the last stretch ended.
  claim before pbn.parse_stretch(window, from, _, ends_file) {
    every file: List<u8> {
      if io.holds(@file.name, file) and file.size == @size {
        from.at <= file.size and begin(window, file[from.at..], ends_file)
      }
    }
  }

  claim before pbn.parse_stretch(_, from, _, _) {
    if pbn.parse_stretch called {
      last pbn.parse_stretch returned stretch and stretch.1 == from
    } else {
      from == start
    }
  }

  claim never uses files except [files.read]

  var mark = start, buffer = List<u8>(), too_short = 0
  while mark.at < min(until, @size) and too_short < longest {
    invariant if pbn.parse_stretch called {
      last pbn.parse_stretch returned stretch and stretch.1 == mark
    } else {
      mark == start
    }

    usual = min(@sizes.window, until - mark.at + @sizes.margin)

    // A window that was too short is read again, so the next is much longer.
    size = min(max(usual, 8 * too_short), @size - mark.at)
    buffer.grow_to(size, 0)
    if @file.read_at(mark.at, edit buffer[..size]) < size { fail @file.error(:changed) }

    (contents, next) =
      pbn.parse_stretch(buffer[..size], mark, until, ends_file: mark.at + size == @size)
    too_short = if next.at == mark.at { size } else { 0 }
    if too_short == 0 { visit(mark, buffer[..next.at - mark.at], contents) }
    mark = next
  }

  mark
}
