// What a PBN file says, as rules for claims to use. Nothing here is built. The plain reader and the
// fast one are both proved to follow them.
import ./cards { Layout }
import ./contents { Board, Contents }
import ./lone_crs
import ./notation
import ./syntax {
  blanks, digits, percent_line_size, label_in, has_overrun, hides_deal, is_wide_tag, line_ends,
  name_letters, past_deal_name, string_size, tag_ends, value_in_quotes,
}

// A Board tag's value is its label. A Deal tag's is none if it isn't in quotes.
pub spec data OpenTag { line: Int, value: List<u8>? }

// The tags of the game that hasn't ended yet.
pub spec data OpenGame { board: OpenTag?, deal: OpenTag? }

pub spec type Number = given(Int) | same | next

// A game's `deal` is none if it has none in quotes.
pub spec type Entry = game(Number, line: Int, deal: List<u8>?) | unread_rest(line: Int)

// One string, comment, tag name, line break or other byte, and how things stand after it.
pub spec data Step { size: Int, line: Int, open: OpenGame, ended: List<Entry> }

pub spec fn no_game() -> OpenGame { OpenGame { board: none, deal: none } }

pub spec fn number_in(value: [u8]) -> Number {
  opaque

  if value == "#" { return :same }
  start = value.find_in_or_end(digits)
  if value[start..value.skip(start, digits)].parse_digits(10) is some(number) and number < 1 << 32 {
    :given(number)
  } else {
    :next
  }
}

pub spec fn ending(open: OpenGame) -> [Entry] {
  tag = (if open.deal is none { open.board } else { open.deal }) else return []
  number: Number = if open.board?.value is some(value) { number_in(value) } else { :next }
  [:game(number, tag.line, open.deal?.value)]
}

// The entries if this Deal tag comes next, and ends its game.
pub spec fn ending_with(open: OpenGame, deal: OpenTag) -> [Entry] {
  if open.deal is none { return ending(OpenGame { ..open, deal }) }
  ending(open) + ending(OpenGame { board: none, deal })
}

pub spec fn breaks_in(text: [u8]) -> Int { text.count(byte => byte == '\n') }

// A blank line ends a game.
pub spec fn break_step(rest: [u8], line: Int, open: OpenGame) -> Step {
  require rest.size > 0

  first = rest.skip(1, blanks)
  size = first + percent_line_size(rest[first..])
  if rest.get(first) == '\n' {
    return Step { size, line: line + 1, open: no_game(), ended: ending(open) }
  }

  Step { size, line: line + 1, open, ended: [] }
}

pub spec fn last_step(rest: [u8], line: Int, open: OpenGame) -> Step {
  Step { size: rest.size, line, open: no_game(), ended: ending(open) + [:unread_rest(line)] }
}

pub spec fn comment_step(rest: [u8], line: Int, open: OpenGame) -> Step {
  require rest.size > 0

  size = 1 + rest[1..].find_or_end('}')
  if size < rest.size and not has_overrun(rest[1..size]) {
    return Step { size, line: line + breaks_in(rest[1..size]), open, ended: [] }
  }

  last_step(rest, line, open)
}

// A second Board tag, or a second Deal tag, ends the game that has the first.
pub spec fn tag_step(rest: [u8], line: Int, open: OpenGame) -> Step {
  require rest.size > 0

  name_start = rest.skip(1, blanks)
  size = rest.skip(name_start, name_letters)
  name = rest[name_start..size]
  is_board = name.equals_no_case_ascii("Board")
  if not is_board and not name.equals_no_case_ascii("Deal") {
    return Step { size, line, open, ended: [] }
  }

  value: List<u8>? = if is_board { label_in(rest[size..]) } else { value_in_quotes(rest[size..]) }
  tag = OpenTag { line, value }
  is_second = (if is_board { open.board } else { open.deal }) is not none
  kept = if is_second { no_game() } else { open }
  ended: [Entry] = if is_second { ending(open) } else { [] }
  Step {
    size,
    line,
    open: if is_board { OpenGame { ..kept, board: tag } } else { OpenGame { ..kept, deal: tag } },
    ended,
  }
}

// A deal that a string hides is a game with no deal in quotes. That game ends at once, since its
// Board tag may be hidden too, and it would otherwise take the next game's.
pub spec fn string_step(rest: [u8], line: Int, open: OpenGame) -> Step {
  require rest.size > 0

  size = 1 + string_size(rest[1..])
  if not hides_deal(rest[1..size], rest.get(size)) { return Step { size, line, open, ended: [] } }
  Step { size, line, open: no_game(), ended: ending_with(open, OpenTag { line, value: none }) }
}

// Whether the file ends inside the tag that `rest` begins with.
pub spec fn is_cut(rest: [u8]) -> Bool {
  every byte in rest { not tag_ends.has(byte) }
}

// A cut tag is one problem. It may still have a whole deal. `rest` begins just after its bracket.
pub spec fn cut_ending(rest: [u8], line: Int, open: OpenGame) -> [Entry] {
  name_end = past_deal_name(rest) else return ending(open) + [:unread_rest(line)]
  value = value_in_quotes(rest[name_end..])
  problem: [Entry] = if value is none { [] } else { [:unread_rest(line)] }
  ending_with(open, OpenTag { line, value }) + problem
}

pub spec fn step(rest: [u8], line: Int, open: OpenGame) -> Step {
  opaque

  require rest.size > 0
  claim 0 < result.size <= rest.size

  match rest[0] {
    '\n' => break_step(rest, line, open)
    '{' => comment_step(rest, line, open)
    '[' if is_wide_tag(rest[1..]) => last_step(rest, line, open)
    '[' if is_cut(rest) => Step {
      size: rest.size,
      line,
      open: no_game(),
      ended: cut_ending(rest[1..], line, open),
    }
    '[' => tag_step(rest, line, open)
    ';' => Step { size: 1 + rest[1..].find_in_or_end(line_ends), line, open, ended: [] }
    '"' => string_step(rest, line, open)
    else => Step { size: 1, line, open, ended: [] }
  }
}

// The entries in the rest of a file, whose lone CRs have been turned into LFs.
pub spec fn scan(rest: [u8], line: Int, open: OpenGame) -> [Entry] {
  opaque

  decreases rest.size

  if rest.size == 0 { return ending(open) }
  next = step(rest, line, open)
  next.ended + scan(rest[next.size..], next.line, next.open)
}

// A file may begin with a byte order mark, and then with a comment.
pub spec fn opening_size(file: [u8]) -> Int {
  claim 0 <= result <= file.size

  mark_size = if file.starts_with("\u{feff}") { 3 } else { 0 }
  mark_size + percent_line_size(file[mark_size..])
}

// The entries in the rest of a file, from a place between two games.
pub spec fn entries_from(rest: [u8], line: Int, starts_file: Bool) -> [Entry] {
  scan(if starts_file { rest[opening_size(rest)..] } else { rest }, line, no_game())
}

// `bytes` are the first of the rest of a file, or all of it if `ends_file`.
pub spec fn begin(bytes: [u8], rest: [u8], ends_file: Bool) -> Bool {
  if ends_file { bytes == rest } else { bytes.is_prefix_of(rest) }
}

pub spec data Seen { number: Int, line: Int, deal: Layout }

// The boards so far, the lines of what couldn't be read, and the last game's number and deal.
pub spec data Reading {
  boards: List<Seen>,
  problems: List<Int>,
  last_number: Int,
  last_deal: Layout?,
}

pub spec fn seen(board: Board) -> Seen {
  Seen { number: board.number, line: board.location, deal: board.deal.layout }
}

// These are the reading's boards, and there's a problem for each line that it couldn't read.
pub spec fn agree(contents: Contents, reading: Reading) -> Bool {
  contents.boards.map(board => seen(board)) == reading.boards
    and contents.problems.map(problem => problem.location) == reading.problems
}

pub spec fn fresh(last_number: Int, last_deal: Layout?) -> Reading {
  Reading { boards: [], problems: [], last_number, last_deal }
}

// Each entry is a board or a problem, unless it's the board before, played at another table.
pub spec fn after(before: Reading, entry: Entry) -> Reading {
  opaque

  match entry {
    :unread_rest(line) => Reading { ..before, problems: before.problems + [line] }
    :game(numbering, line, value) => {
      number = match numbering {
        :given(given) => given
        :same => before.last_number
        :next => before.last_number + 1
      }

      found: Layout? = if value is some(text) {
        if text == "#" { before.last_deal } else { notation.spelled_by(text) }
      } else {
        none
      }

      now = Reading { ..before, last_number: number, last_deal: found }
      deal = found else return Reading { ..now, problems: now.problems + [line] }
      if number == before.last_number and found == before.last_deal { return now }
      Reading { ..now, boards: now.boards + [Seen { number, line, deal }] }
    }
  }
}

pub spec fn after_all(start: Reading, entries: [Entry]) -> Reading {
  last = entries.last() else return start
  after(after_all(start, entries[..entries.size - 1]), last)
}

pub spec fn reading_of(file: [u8]) -> Reading {
  after_all(fresh(0, none), entries_from(lone_crs.as_lfs(file), 1, true))
}

// Whatever a line has, and however it ends, only a brace can hide a tag that begins a later line,
// unless the rest of the file is reported as unread.
pub proof fn only_braces_hide_a_line(rest: [u8], line: Int, open: OpenGame) {
  require rest.size > 0

  spec next = step(rest, line, open)
  claim every at in 1..next.size {
    if rest[at - 1] is '\r' | '\n' and rest[at] == '[' {
      rest[0] == '{' or next.ended.last() == :unread_rest(line)
    }
  }

  claim every at in 1..opening_size(rest) { rest[at] is not '\r' | '\n' }
}

// If reading comes to a tag that the file ends in, or to a string that closes on a Deal tag's first
// quote, the file has a problem on that line, whatever comes before and after.
pub proof fn damage_is_a_problem(before: Reading, rest: [u8], line: Int, open: OpenGame) {
  require rest.size > 0

  spec size = 1 + string_size(rest[1..])
  spec ends_in_tag = rest[0] == '[' and every byte in rest { byte is not ']' | '\r' | '\n' }
  spec has_stray_quote =
    rest[0] == '"' and rest[1..size].ends_with("[Deal \"") and rest.get(size) != ']'
  claim if ends_in_tag or has_stray_quote {
    after_all(before, scan(rest, line, open)).problems.has(line)
  }

  next = step(rest, line, open)
  later = scan(rest[next.size..], next.line, next.open)
  takes_a_step(rest, 0, line, open)
  reads_in_turn(before, next.ended, later)
  reading_adds_on(after_all(before, next.ended), later)
  prove if has_stray_quote { hides_deal(rest[1..size], rest.get(size)) } by {
    prove rest[1..size].find_last('[') == size - 8
    prove past_deal_name(rest[1..size][size - 7..]) == 4
  }
}

// A file reads the same if all its lines end with a CR, and not an LF.
pub proof fn crs_read_as_lfs(file: [u8], with_crs: [u8]) {
  require not file.has('\r'), with_crs == file.map(byte => if byte == '\n' { '\r' } else { byte })
  claim reading_of(with_crs) == reading_of(file)

  prove lone_crs.as_lfs(with_crs) == file and lone_crs.as_lfs(file) == file
}

pub proof fn takes_a_step(text: [u8], at: Int, line: Int, open: OpenGame) {
  require 0 <= at < text.size

  spec next = step(text[at..], line, open)
  claim scan(text[at..], line, open)
    == next.ended + scan(text[at + next.size..], next.line, next.open)
}

pub proof fn passes_unmarked_bytes(text: [u8], at: Int, end: Int, line: Int, open: OpenGame) {
  require 0 <= at <= end <= text.size, every i in at..end { not syntax.marks.has(text[i]) }
  decreases end - at
  claim scan(text[at..], line, open) == scan(text[end..], line, open)

  if at < end { passes_unmarked_bytes(text, at + 1, end, line, open) }
}

pub proof fn reads_in_turn(start: Reading, first: [Entry], then: [Entry]) {
  decreases then.size
  claim after_all(start, first + then) == after_all(after_all(start, first), then)

  if then.size > 0 { reads_in_turn(start, first, then[..then.size - 1]) }
}

// Only the last number and deal carry over from one entry to the next.
pub proof fn reading_adds_on(start: Reading, entries: [Entry]) {
  decreases entries.size

  spec more = after_all(fresh(start.last_number, start.last_deal), entries)
  claim after_all(start, entries) == Reading {
    ..more,
    boards: start.boards + more.boards,
    problems: start.problems + more.problems,
  }

  if entries.size > 0 { reading_adds_on(start, entries[..entries.size - 1]) }
}
