// Reads the boards in a file of Portable Bridge Notation. Only the Board and Deal tags matter here.
// The rest is passed over as bytes, so a file can be in UTF-8 or in Latin-1.
import ./deal { Deal }
import ./notation

// `line` is where the Deal tag is.
pub data Board { number: Int, line: Int, deal: Deal }

// Something that couldn't be read, and so wasn't checked.
pub data Problem { line: Int, message: Text }

pub data Contents { boards: List<Board> = [], problems: List<Problem> = [] }

// A tag's value is none if it isn't in quotes.
data Tag { line: Int, value: [u8]? }

// PBN calls a board's record a game. It ends at a blank line.
data Game { board: Tag? = none, deal: Tag? = none }

type Collector { contents: Contents = Contents {}, last_number: Int = 0, last_deal: Deal? = none }

const marks = ascii_set("[\{;\"\n")
const string_marks = ascii_set("\"\\\n")
const blanks = ascii_set(" \t\r")
const name_letters = ascii_set_where(c => c is 'a'..='z' | 'A'..='Z' | '0'..='9' | '_')

pub fn parse_file(bytes: [u8]) -> Contents {
  text = bytes.strip_prefix("\u{feff}") else bytes
  var collector = Collector {}, game = Game {}, line = 1, at = past_escape(text, 0)
  loop {
    at += text[at..].find_in(marks) else break
    mark = text[at]
    at += 1
    match mark {
      '\n' => {
        line += 1
        at = text.skip(at, blanks)
        if text.get(at) == '\n' { collector.add(replace(edit game, Game {})) }
        at = past_escape(text, at)
      }
      ';' => at += text[at..].find_or_end('\n')
      '"' => at = past_string(text, at)
      '{' => {
        size = text[at..].find('}') else {
          collector.add(game)
          collector.refuse(line, "this comment is never closed, so the rest of the file is unread")
          return collector.contents
        }

        line += text[at..at + size].count(byte => byte == '\n')
        at += size
      }
      else => {
        name_start = text.skip(at, blanks)
        at = text.skip(name_start, name_letters)
        name = text[name_start..at]

        // A second tag of one kind also begins a game, for files that lack the blank lines.
        if name.equals_no_case_ascii("Board") {
          if game.board is not none { collector.add(replace(edit game, Game {})) }
          game.board = Tag { line, value: quoted_value(text, at) }
        } else if name.equals_no_case_ascii("Deal") {
          if game.deal is not none { collector.add(replace(edit game, Game {})) }
          game.deal = Tag { line, value: quoted_value(text, at) }
        }
      }
    }
  }

  collector.add(game)
  collector.contents
}

// A line that begins with % is a comment.
fn past_escape(text: [u8], at: Int) -> Int {
  if text.get(at) == '%' { at + text[at..].find_or_end('\n') } else { at }
}

// A string that isn't closed ends with its line, so that a stray quote can't hide later deals.
fn past_string(text: [u8], start: Int) -> Int {
  var at = start
  loop {
    at += text[at..].find_in(string_marks) else return text.size
    match text[at] {
      '\n' => return at
      '"' => return at + 1
      else => at += if text.get(at + 1) is some('"' | '\\') { 2 } else { 1 }
    }
  }
}

fn quoted_value(text: [u8], at: Int) -> [u8]? {
  rest = try text[text.skip(at, blanks)..].strip_prefix("\"")
  size = try rest.find_in(string_marks)
  if rest[size] == '"' { rest[..size] } else { none }
}

fn Collector.refuse(edit self, line: Int, take message: Text) {
  @contents.problems.push(Problem { line, message })
}

fn Collector.add(edit self, game: Game) {
  first_tag = game.board else game.deal else return
  number = @number_of(game)
  earlier_deal = @last_deal.take()
  is_same_board = number == replace(edit @last_number, number)

  tag = game.deal else return @refuse(first_tag.line, "board {number} has no Deal tag")
  value = tag.value else return @refuse(tag.line, "board {number}: the deal isn't in quotes")
  deal = if value == "#" and earlier_deal is some(same) {
    same
  } else {
    notation.parse_deal(value) catch e { return @refuse(tag.line, "board {number}: {e}") }
  }

  @last_deal = deal

  // A file of results can have a game for each table that played the board.
  if is_same_board and earlier_deal == deal { return }
  @contents.boards.push(Board { number, line: tag.line, deal })
}

// In PBN, "#" stands for the value in the game before.
fn Collector.number_of(self, game: Game) -> Int {
  if game.board?.value is some(value) {
    if value == "#" { return @last_number }
    if value.trim().parse_digits(10) is some(digits) and u32.of(digits) is some(number) {
      return number
    }
  }

  @last_number + 1
}
