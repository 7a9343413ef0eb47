// The plain reader of a file, which says what pbn.stet's has to return. It goes from one mark to
// the next, and parses each deal as it comes to it.
import ./deal { Deal }
import ./notation
import ./pbn { Board, Contents, Problem }
import ./syntax { blanks, marks, name_letters, past_escape, past_string, quoted_value }

// A tag's value is none if it isn't in quotes.
data Tag { line: Int, value: [u8]? }

// PBN calls a board's record a game. It ends at a blank line.
data Game { board: Tag? = none, deal: Tag? = none }

type Collector { contents: Contents = Contents {}, last_number: Int = 0, last_deal: Deal? = none }

pub fn plain_parse_file(bytes: [u8]) -> Contents {
  text = bytes.strip_prefix("\u{feff}") else bytes
  var collector = Collector {}, game = Game {}, line = 1, at = past_escape(text, 0)
  loop {
    at += text[at..].find_in(marks) else break
    mark = text[at]
    at += 1
    match mark {
      '\n' => {
        line += 1
        at = text.skip(at, blanks)
        if text.get(at) == '\n' { collector.add(replace(edit game, Game {})) }
        at = past_escape(text, at)
      }
      ';' => at += text[at..].find_or_end('\n')
      '"' => at = past_string(text, at)
      '{' => {
        size = text[at..].find('}') else {
          collector.add(game)
          collector.refuse(line, "this comment is never closed, so the rest of the file is unread")
          return collector.contents
        }

        line += text[at..at + size].count(byte => byte == '\n')
        at += size
      }
      else => {
        name_start = text.skip(at, blanks)
        at = text.skip(name_start, name_letters)
        name = text[name_start..at]

        // A second tag of one kind also begins a game, for files that lack the blank lines.
        if name.equals_no_case_ascii("Board") {
          if game.board is not none { collector.add(replace(edit game, Game {})) }
          game.board = Tag { line, value: quoted_value(text, at) }
        } else if name.equals_no_case_ascii("Deal") {
          if game.deal is not none { collector.add(replace(edit game, Game {})) }
          game.deal = Tag { line, value: quoted_value(text, at) }
        }
      }
    }
  }

  collector.add(game)
  collector.contents
}

fn Collector.refuse(edit self, line: Int, take message: Text) {
  @contents.problems.push(Problem { line, message })
}

fn Collector.add(edit self, game: Game) {
  first_tag = game.board else game.deal else return
  number = @number_of(game)
  earlier_deal = @last_deal.take()
  is_same_board = number == replace(edit @last_number, number)

  tag = game.deal else return @refuse(first_tag.line, "board {number} has no Deal tag")
  value = tag.value else return @refuse(tag.line, "board {number}: the deal isn't in quotes")
  deal = if value == "#" and earlier_deal is some(same) {
    same
  } else {
    notation.parse_deal(value) catch e { return @refuse(tag.line, "board {number}: {e}") }
  }

  @last_deal = deal

  // A file of results can have a game for each table that played the board.
  if is_same_board and earlier_deal == deal { return }
  @contents.boards.push(Board { number, line: tag.line, deal })
}

// In PBN, "#" stands for the value in the game before.
fn Collector.number_of(self, game: Game) -> Int {
  if game.board?.value is some(value) {
    if value == "#" { return @last_number }
    if value.trim().parse_digits(10) is some(digits) and u32.of(digits) is some(number) {
      return number
    }
  }

  @last_number + 1
}
