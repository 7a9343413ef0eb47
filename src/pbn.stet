// Reads the boards in a file of Portable Bridge Notation. Only the Board and Deal tags matter here.
// The rest is passed over as bytes, so a file can be in UTF-8 or in Latin-1.
import ./deal { Deal }
import ./games { Game }
import ./notation
import ./plain_pbn
import ./tidy_deals

// `line` is where the Deal tag is.
pub data Board { number: Int, line: Int, deal: Deal }

// Something that couldn't be read, and so wasn't checked.
pub data Problem { line: Int, message: Text }

pub data Contents { boards: List<Board> = [], problems: List<Problem> = [] }

type Collector { contents: Contents = Contents {}, last_number: Int = 0, last_deal: Deal? = none }

pub fn parse_file(bytes: [u8]) -> Contents {
  tested claim same as plain_pbn.plain_parse_file

  found = games.find_games(bytes)
  var collector = Collector {}
  collector.contents.boards.reserve(found.list.size)
  for first in 0..found.list.size by 8 {
    values = found.values[first..].first_items(8)
    deals = tidy_deals.parse_eight(values)
    for k, value in values { collector.add(found.list[first + k], value, deals.get(k)) }
  }

  if found.unclosed_comment is some(line) {
    collector.refuse(line, "this comment is never closed, so the rest of the file is unread")
  }

  collector.contents
}

fn Collector.refuse(edit self, line: Int, take message: Text) {
  @contents.problems.push(Problem { line, message })
}

inline fn Collector.add(edit self, game: Game, value: [u8], tidy: Deal?) {
  number = match game.numbering {
    :given(given) => Int(given)
    :same => @last_number
    :next => @last_number + 1
  }

  is_same_board = number == replace(edit @last_number, number)
  deal = tidy else @untidy_deal(game, value) else {
    @last_deal = none
    return
  }

  // A file of results can have a game for each table that played the board.
  if is_same_board and @last_deal == deal { return }
  @last_deal = deal
  @contents.boards.push(Board { number, line: game.line, deal })
}

// Returns the deal of the game that's being added, or else records what's wrong with it.
fn Collector.untidy_deal(edit self, game: Game, value: [u8]) -> Deal? {
  message = match game.deal {
    :absent => "board {@last_number} has no Deal tag"
    :unquoted => "board {@last_number}: the deal isn't in quotes"
    :quoted if value == "#" and @last_deal is not none => return @last_deal
    :quoted => { return notation.parse_deal(value) } catch e { "board {@last_number}: {e}" }
  }

  @refuse(game.line, message)
  none
}
