// Reads the boards in a file of Portable Bridge Notation. Only the Board and Deal tags matter here.
// The rest is passed over as bytes, so a file can be in UTF-8 or in Latin-1.
import masks
import ./deal { Deal }
import ./notation

// `line` is where the Deal tag is.
pub data Board { number: Int, line: Int, deal: Deal }

// Something that couldn't be read, and so wasn't checked.
pub data Problem { line: Int, message: Text }

pub data Contents { boards: List<Board> = [], problems: List<Problem> = [] }

// A tag's value is none if it isn't in quotes.
data Tag { line: Int, value: [u8]? }

// PBN calls a board's record a game. It ends at a blank line.
data Game { board: Tag? = none, deal: Tag? = none }

type Collector { contents: Contents = Contents {}, last_number: Int = 0, last_deal: Deal? = none }

const marks = ascii_set("[\{;\"\n")
const string_marks = ascii_set("\"\\\n")
const blanks = ascii_set(" \t\r")
const name_letters = ascii_set_where(c => c is 'a'..='z' | 'A'..='Z' | '0'..='9' | '_')

pub fn parse_file(bytes: [u8]) -> Contents {
  tested claim same as plain_parse_file

  scan(bytes, skips_lines: true)
}

fn plain_parse_file(bytes: [u8]) -> Contents { scan(bytes, skips_lines: false) }

fn scan(bytes: [u8], skips_lines: Bool) -> Contents {
  text = bytes.strip_prefix("\u{feff}") else bytes
  var collector = Collector {}, game = Game {}, line = 1, at = past_escape(text, 0)
  loop {
    at += text[at..].find_in(marks) else break
    mark = text[at]
    at += 1
    match mark {
      '\n' => {
        if skips_lines {
          (size, lines) = other_lines(text[at - 1..])
          at += size
          line += lines
        }

        line += 1
        at = text.skip(at, blanks)
        if text.get(at) == '\n' { collector.add(replace(edit game, Game {})) }
        at = past_escape(text, at)
      }
      ';' => at += text[at..].find_or_end('\n')
      '"' => at = past_string(text, at)
      '{' => {
        size = text[at..].find('}') else {
          collector.add(game)
          collector.refuse(line, "this comment is never closed, so the rest of the file is unread")
          return collector.contents
        }

        line += text[at..at + size].count(byte => byte == '\n')
        at += size
      }
      else => {
        name_start = text.skip(at, blanks)
        at = text.skip(name_start, name_letters)
        name = text[name_start..at]

        // A second tag of one kind also begins a game, for files that lack the blank lines.
        if name.equals_no_case_ascii("Board") {
          if game.board is not none { collector.add(replace(edit game, Game {})) }
          game.board = Tag { line, value: quoted_value(text, at) }
        } else if name.equals_no_case_ascii("Deal") {
          if game.deal is not none { collector.add(replace(edit game, Game {})) }
          game.deal = Tag { line, value: quoted_value(text, at) }
        }
      }
    }
  }

  collector.add(game)
  collector.contents
}

// Measures the whole lines that can be skipped, in bytes and in lines, after the line break that
// `text` begins with. Most of a file is such lines. Strings and comments end with their line, apart
// from those in braces, so a line only matters if it may be blank, or have a brace, a Board tag or
// a Deal tag.
simd fn other_lines(text: [u8]) -> (Int, Int) {
  var at: Size = 0, last_break = 0, breaks = 0
  while at + 32 + 5 <= text.size {
    block = text[at..at + 32 + 5]
    stops = masks.bitmask_x32(k => may_matter(block[k], block[k + 1], block[k + 3], block[k + 5]))

    // This keeps the line breaks up to and including the first stop.
    found = masks.bitmask_x32(k => block[k] == '\n') & (stops ^ (stops -% 1))
    if found != 0 { last_break = at + 31 - found.leading_zeros() }
    breaks += found.count_ones()
    if stops != 0 { break }
    at += 32
  }

  (last_break, max(breaks - 1, 0))
}

// Takes a byte and those 1, 3 and 5 places after it, which tell "[Deal " from "[Dealer", "[Date"
// and "[Declarer". A false alarm only costs time.
inline fn may_matter(byte: u8, next: u8, third: u8, fifth: u8) -> Bool {
  may_be_deal = ((next | 0x20) == 'd') & ((third | 0x20) == 'a') & ((fifth | 0x20) != 'e')
  may_be_tag = may_be_deal | ((next | 0x20) == 'b') | (next <= ' ')
  (byte == '{') | ((byte == '[') & may_be_tag) | ((byte == '\n') & (next <= ' '))
}

// A line that begins with % is a comment.
fn past_escape(text: [u8], at: Int) -> Int {
  if text.get(at) == '%' { at + text[at..].find_or_end('\n') } else { at }
}

// A string that isn't closed ends with its line, so that a stray quote can't hide later deals.
fn past_string(text: [u8], start: Int) -> Int {
  var at = start
  loop {
    at += text[at..].find_in(string_marks) else return text.size
    match text[at] {
      '\n' => return at
      '"' => return at + 1
      else => at += if text.get(at + 1) is some('"' | '\\') { 2 } else { 1 }
    }
  }
}

fn quoted_value(text: [u8], at: Int) -> [u8]? {
  rest = try text[text.skip(at, blanks)..].strip_prefix("\"")
  size = try rest.find_in(string_marks)
  if rest[size] == '"' { rest[..size] } else { none }
}

fn Collector.refuse(edit self, line: Int, take message: Text) {
  @contents.problems.push(Problem { line, message })
}

fn Collector.add(edit self, game: Game) {
  first_tag = game.board else game.deal else return
  number = @number_of(game)
  earlier_deal = @last_deal.take()
  is_same_board = number == replace(edit @last_number, number)

  tag = game.deal else return @refuse(first_tag.line, "board {number} has no Deal tag")
  value = tag.value else return @refuse(tag.line, "board {number}: the deal isn't in quotes")
  deal = if value == "#" and earlier_deal is some(same) {
    same
  } else {
    notation.parse_deal(value) catch e { return @refuse(tag.line, "board {number}: {e}") }
  }

  @last_deal = deal

  // A file of results can have a game for each table that played the board.
  if is_same_board and earlier_deal == deal { return }
  @contents.boards.push(Board { number, line: tag.line, deal })
}

// In PBN, "#" stands for the value in the game before.
fn Collector.number_of(self, game: Game) -> Int {
  if game.board?.value is some(value) {
    if value == "#" { return @last_number }
    if value.trim().parse_digits(10) is some(digits) and u32.of(digits) is some(number) {
      return number
    }
  }

  @last_number + 1
}
