// Reads the boards in a file of Portable Bridge Notation. Only the Board and Deal tags matter here.
// The rest is passed over as bytes, so a file can be in UTF-8 or in Latin-1.
import ./deal { Deal }
import ./games { Game }
import ./notation
import ./pbn_rules { Reading, Seen }
import ./plain_pbn
import ./tidy_deals

// `line` is where the Deal tag is.
pub data Board { number: Int, line: Int, deal: Deal }

// Something that couldn't be read, and so wasn't checked.
pub data Problem { line: Int, message: Text }

pub data Contents { boards: List<Board> = [], problems: List<Problem> = [] }

pub spec fn Board.seen(self) -> Seen { Seen { number: @number, line: @line, deal: @deal } }

// These are the reading's boards, and there's a problem for each line that it couldn't read.
pub spec fn Contents.are(self, reading: Reading) -> Bool {
  @boards.map(board => board.seen()) == reading.boards
    and @problems.map(problem => problem.line) == reading.problems
}

// A place between two games, with all that's needed to read on from there. The default is a file's
// start.
pub data Mark { at: Size = 0, line: Int = 1, last_number: Int = 0, last_deal: Deal? = none }

type Collector { contents: Contents = Contents {}, last_number: Int, last_deal: Deal? }

pub fn parse_file(bytes: [u8]) -> Contents {
  tested claim same as plain_pbn.plain_parse_file

  parse_stretch(bytes, Mark {}, bytes.size, ends_file: true).0
}

// Takes a file's bytes from `start` on, and reads the games that begin before the offset `until`,
// as far as those bytes hold them whole. Also returns where to go on from.
pub fn parse_stretch(bytes: [u8], start: Mark, until: Size, ends_file: Bool) -> (Contents, Mark) {
  extent = games.Extent { first_line: start.line, starts_file: start.at == 0, ends_file }
  found = games.find_games(bytes, extent, until - start.at)
  var collector = Collector { last_number: start.last_number, last_deal: start.last_deal }
  collector.contents.boards.reserve(found.list.size)
  for first in 0..found.list.size by 8 {
    values = found.values[first..].first_items(8)
    deals = tidy_deals.parse_eight(values)
    for k, value in values { collector.add(found.list[first + k], value, deals.get(k)) }
  }

  if found.unclosed_comment is some(line) {
    collector.refuse(line, "this comment is never closed, so the rest of the file is unread")
  }

  Collector { contents, last_number, last_deal } = take collector
  (contents, Mark { at: start.at + found.end.at, line: found.end.line, last_number, last_deal })
}

fn Collector.refuse(edit self, line: Int, take message: Text) {
  @contents.problems.push(Problem { line, message })
}

inline fn Collector.add(edit self, game: Game, value: [u8], tidy: Deal?) {
  number = match game.numbering {
    :given(given) => Int(given)
    :same => @last_number
    :next => @last_number + 1
  }

  is_same_board = number == replace(edit @last_number, number)
  deal = tidy else @untidy_deal(game, value) else {
    @last_deal = none
    return
  }

  // A file of results can have a game for each table that played the board.
  if is_same_board and @last_deal == deal { return }
  @last_deal = deal
  @contents.boards.push(Board { number, line: game.line, deal })
}

// Returns the deal of the game that's being added, or else records what's wrong with it.
fn Collector.untidy_deal(edit self, game: Game, value: [u8]) -> Deal? {
  message = match game.deal {
    :absent => "board {@last_number} has no Deal tag"
    :unquoted => "board {@last_number}: the deal isn't in quotes"
    :quoted if value == "#" and @last_deal is not none => return @last_deal
    :quoted => { return notation.parse_deal(value) } catch e { "board {@last_number}: {e}" }
  }

  @refuse(game.line, message)
  none
}
