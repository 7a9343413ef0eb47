// Reads the boards in a LIN file, which is made of `key|value|` pairs. Only three keys matter here.
// The other values are passed over as bytes, so a file can be in UTF-8 or in Latin-1.
import ./contents { Board, Contents, Problem, first_number }
import ./deal { Deal }
import ./lin_notation
import ./lone_crs

const spaces = ascii_set_where(c => c.is_space())

// These are the keys qx, md and ah.
type Key = board | deal | heading

// `line` is where the key is.
data Pair { key: Key, line: Int, value: [u8] }

// What can stop a file from being read any further.
table Snag        | message: Str {
  bad_key         | "this key isn't two letters, so the rest of the file is unread"
  unfinished_pair | "this pair is never finished, so the rest of the file is unread"
}

// A board as its pairs give it. If it has no deal, `line` is where its qx is.
data Game { line: Int, number: u32?, deal: [u8]? }

type Collector { contents: Contents = Contents {}, last_number: Int = 0, last_deal: Deal? = none }
  claim if @last_deal is some(deal) { @contents.boards.last()?.deal == deal }

spec fn has_board_for(contents: Contents, text: [u8]) -> Bool {
  any board in contents.boards { lin_notation.spells(text, board.deal.layout) }
}

pub fn parse_file(bytes: [u8]) -> Contents {
  // Unless there's a problem, the pairs go on to the file's end, and every deal in them is a board.
  claim last pairs_in returned found
    and (result.problems.size > 0
      or found.1 is none and every pair in found.0 {
        if pair.key is :deal { has_board_for(result, pair.value) }
      })

  unmarked = bytes.strip_prefix("\u{feff}") else bytes
  changed = lone_crs.replaced(unmarked)
  (pairs, halt) = pairs_in(changed else unmarked)
  var games = games_in(pairs), collector = Collector {}

  // The last board's deal may be in the part that's unread.
  if halt is not none and games.last() is some(game) and game.deal is none { _ = games.pop() }
  for done, game in games {
    invariant collector.contents.problems.size > 0 or every added in games[..done] {
      added.deal is some(text) and has_board_for(collector.contents, text)
    }

    collector.add(game)
  }

  if halt is some((line, snag)) { collector.refuse(line, snag.message) }
  collector.contents
}

// Returns the pairs that matter, and the line of any snag that ended them.
fn pairs_in(text: [u8]) -> (List<Pair>, (Int, Snag)?) {
  var pairs = List<Pair>(), at = 0, line = 1, counted = 0
  loop {
    at = text.skip(at, spaces)
    if at == text.size { return (pairs, none) }
    line += text[counted..at].count(byte => byte == '\n')
    counted = at

    (name, after_key) = text[at..].cut('|')
    [first, second] = name.trim() else return (pairs, (line, :bad_key))
    if not (first.is_letter() and second.is_letter()) { return (pairs, (line, :bad_key)) }
    rest = after_key else return (pairs, (line, :unfinished_pair))
    size = rest.find('|') else return (pairs, (line, :unfinished_pair))
    if key_of(first.lower_ascii(), second.lower_ascii()) is some(key) {
      pairs.push(Pair { key, line, value: rest[..size] })
    }

    at += name.size + size + 2
  }
}

table key_of(first: u8, second: u8) -> Key? {
  'q' | 'x' => :board
  'm' | 'd' => :deal
  'a' | 'h' => :heading
  _   | _   => none
}

spec fn has_game_for(games: [Game], text: [u8]) -> Bool {
  any game in games { game.deal == text }
}

fn games_in(pairs: [Pair]) -> List<Game> {
  claim every pair in pairs {
    if pair.key is :deal { has_game_for(result, pair.value) }
  }

  var games = List<Game>()
  for pair in pairs {
    match pair.key {
      :board => games.push(Game { line: pair.line, number: first_number(pair.value), deal: none })
      :deal => if edit games.last() is some(game) and game.deal is none {
        game.line = pair.line
        game.deal = pair.value
      } else {
        games.push(Game { line: pair.line, number: none, deal: pair.value })
      }
      :heading => if edit games.last() is some(game) and game.deal is not none {
        game.number = game.number else first_number(pair.value)
      }
    }
  }

  games
}

fn Collector.add(edit self, game: Game) {
  claim (old @contents.boards).is_prefix_of(@contents.boards)
  claim @contents.problems.size > old @contents.problems.size
    or @contents.problems == old @contents.problems
      and game.deal is some(text)
      and has_board_for(@contents, text)

  number = if game.number is some(given) { Int(given) } else { @last_number + 1 }
  is_same_board = number == replace(edit @last_number, number)
  earlier_deal = @last_deal.take()
  text = game.deal else return @refuse(game.line, "board {number} has no deal")
  deal = lin_notation.parse_deal(text) catch e { return @refuse(game.line, "board {number}: {e}") }
  @last_deal = deal

  // A match has the deal again for each room that played the board.
  if is_same_board and earlier_deal == deal { return }
  @contents.boards.push(Board { number, location: game.line, deal })
}

fn Collector.refuse(edit self, line: Int, take message: Text) {
  @contents.problems.push(Problem { location: line, message })
}
