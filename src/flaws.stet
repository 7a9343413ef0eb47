// Decides what's wrong with a file once all of it has been read, whether at once or in pieces.
import ./contents { Board, Contents, Problem }
import ./zero_bytes

pub type Flaw = unreadable(Text) | no_deals | problem(Problem)

// What reading has met in a file so far. `zero_line` has a PBN file's first zero byte.
pub data Survey { boards: Int = 0, problems: List<Problem> = [], zero_line: Int? = none }

// A file that was read at once.
pub type WholeFile { pub readonly boards: List<Board>, pub readonly flaws: List<Flaw> }
  claim @boards.size > 0 or @flaws.size > 0

// The file's flaws begin with these problems.
pub spec fn begin_with(flaws: [Flaw], problems: [Problem]) -> Bool {
  problems.size <= flaws.size and every at, problem in problems { flaws[at] == :problem(problem) }
}

// Adds what was met in the next piece, whose lines were counted `line_shift` too low.
pub fn Survey.append(edit self, take next: Survey, line_shift: Int = 0) {
  claim @problems.size == old @problems.size + old next.problems.size

  @boards += next.boards
  @zero_line = @zero_line else next.zero_line.map(line => line + line_shift)
  for edit problem in next.problems { problem.location += line_shift }
  @problems.append(take next.problems)
}

pub fn Survey.flaws(take self) -> List<Flaw> {
  // A problem, a zero byte or a lack of boards is a flaw, and nothing else is.
  claim begin_with(result, old @problems)
  claim if old @zero_line is not none { result.any(flaw => flaw is :problem(_)) }
  claim if old @zero_line is none {
    result.size == if old @boards == 0 { max(old @problems.size, 1) } else { old @problems.size }
  }

  var problems = take @problems
  if @zero_line is some(line) and zero_bytes.problem_at(line, problems) is some(problem) {
    problems.push(problem)
  }

  if @boards == 0 and problems.is_empty() { return [:no_deals] }
  var flaws = List<Flaw>()
  for problem in take problems { flaws.push(:problem(problem)) }
  flaws
}

pub fn WholeFile.new(take contents: Contents, zero_line: Int?) -> WholeFile {
  Contents { boards, problems } = take contents
  flaws = Survey { boards: boards.size, problems, zero_line }.flaws()
  WholeFile { boards, flaws }
}

pub fn WholeFile.unreadable(take message: Text) -> WholeFile {
  WholeFile { boards: [], flaws: [:unreadable(message)] }
}
