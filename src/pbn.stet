// Reads the boards in a file of Portable Bridge Notation. They come from the Board and Deal tags.
// The rest is only searched for comments, strings and damage, which can hide those. It's searched
// as bytes, so a file can be in UTF-8 or in Latin-1.
import ./contents { Board, Cause, Contents, Problem }
import ./deal { Deal }
import ./games { Game, Games, Halt }
import ./lone_crs
import ./notation
import ./pbn_rules {
  Reading, after, after_all, agree, begin, entries_from, fresh, reading_of, seen,
}
import ./plain_pbn
import ./tidy_deals

// A place between two games, with all that's needed to read on from there. The default is a file's
// start.
pub data Mark { at: Size = 0, line: Int = 1, last_number: Int = 0, last_deal: Deal? = none }

// What the rules find in the rest of a file, from this mark on.
pub spec fn Mark.reading(self, rest: [u8]) -> Reading {
  opaque

  after_all(
    fresh(@last_number, @last_deal?.layout),
    entries_from(lone_crs.as_lfs(rest), @line, @at == 0),
  )
}

// Reading from `start` gives these contents, and then whatever reading from `end` gives.
pub spec fn lie_between(contents: Contents, start: Mark, end: Mark, rest: [u8]) -> Bool {
  if not (0 <= end.at - start.at <= rest.size) { return false }
  (all, later) = (start.reading(rest), end.reading(rest[end.at - start.at..]))
  all.boards == contents.boards.map(board => seen(board)) + later.boards
    and all.problems == contents.problems.map(problem => problem.location) + later.problems
}

type Collector { contents: Contents = Contents {}, last_number: Int, last_deal: Deal? }

spec fn Collector.reading(self) -> Reading {
  Reading {
    boards: @contents.boards.map(board => seen(board)),
    problems: @contents.problems.map(problem => problem.location),
    last_number: @last_number,
    last_deal: @last_deal?.layout,
  }
}

// Reads a whole file. Its zero bytes are left to zero_bytes.stet.
pub fn parse_games(bytes: [u8]) -> Contents {
  claim agree(result, reading_of(bytes))

  // Beside that, this says that the problems are worded alike, and that this reader doesn't panic.
  tested claim same as plain_pbn.plain_parse_games

  (contents, end) = parse_stretch(bytes, Mark {}, bytes.size, ends_file: true)
  proof nothing_follows_the_end(end)
  contents
}

// The two readers find the same boards, and problems on the same lines.
pub proof fn readers_agree(bytes: [u8]) {
  claim if parse_games(bytes) returns fast and plain_pbn.plain_parse_games(bytes) returns plain {
    fast.boards == plain.boards
      and fast.problems.map(problem => problem.location)
        == plain.problems.map(problem => problem.location)
  }
}

pub proof fn nothing_follows_the_end(end: Mark) {
  claim end.reading([]).boards == [] and end.reading([]).problems == []
}

// Takes a file's bytes from `start` on, and reads the games that begin before the offset `until`,
// as far as those bytes hold them whole. Also returns where to go on from.
pub fn parse_stretch(bytes: [u8], start: Mark, until: Size, ends_file: Bool) -> (Contents, Mark) {
  claim start.at <= result.1.at <= start.at + bytes.size
  claim if ends_file and until >= start.at + bytes.size { result.1.at == start.at + bytes.size }

  // So however a file is cut into stretches, they add up to what it has when it's read whole.
  claim every rest: List<u8> {
    if begin(bytes, rest, ends_file) { lie_between(result.0, start, result.1, rest) }
  }

  settled = if ends_file { bytes } else { lone_crs.settled(bytes) }
  changed = lone_crs.replaced(settled)
  extent = games.Extent { first_line: start.line, starts_file: start.at == 0, ends_file }
  found = games.find_games(changed else settled, extent, until - start.at)
  Collector { contents, last_number, last_deal } = collect(found, start)
  end = Mark { at: start.at + found.end.at, line: found.end.line, last_number, last_deal }
  spec (before, entries) =
    (fresh(start.last_number, start.last_deal?.layout), found.entries() + found.last_entry())
  prove every rest: List<u8> {
    if begin(bytes, rest, ends_file) { lie_between(contents, start, end, rest) }
  } by {
    // The window, and what follows the stretch, have the line ends that they have in the whole.
    if not ends_file { lone_crs.start_is_alike(settled, rest) }
    lone_crs.rest_is_alike(rest, found.end.at)
    prove begin(changed else settled, lone_crs.as_lfs(rest), ends_file)
    later = entries_from(lone_crs.as_lfs(rest[found.end.at..]), end.line, end.at == 0)
    pbn_rules.reads_in_turn(before, entries, later)
    pbn_rules.reading_adds_on(after_all(before, entries), later)
  }

  (contents, end)
}

inline fn collect(found: Games, start: Mark) -> Collector {
  spec before = fresh(start.last_number, start.last_deal?.layout)
  claim result.reading() == after_all(before, found.entries() + found.last_entry())

  var collector = Collector { last_number: start.last_number, last_deal: start.last_deal }
  var values: [[u8]; 8] = [""; 8]
  collector.contents.boards.reserve(found.list.size)
  for eight in 0..found.list.size.ceil_div(8) {
    invariant collector.reading()
      == after_all(before, found.entries()[..min(8 * eight, found.list.size)])

    first = 8 * eight
    group = found.list[first..].first_items(8)
    for k, game in group { values[k] = game.spelling() }
    deals = tidy_deals.parse_eight(values[..group.size])
    for k, game in group {
      invariant collector.reading() == after_all(before, found.entries()[..first + k])

      spec value = game.spelling()
      prove if deals.get(k) is some(deal) {
        value.size > 1 and notation.spelled_by(value) == deal.layout
      } by {
        if deals.get(k) is some(deal) { notation.spelling_is_found(value, deal.layout) }
      }

      collector.add(game, deals.get(k))
    }
  }

  if found.halt is some(Halt { line, snag }) { collector.refuse(line, snag.message, snag.cause) }

  collector
}

fn Collector.refuse(edit self, line: Int, take message: Text, cause: Cause = :damage) {
  claim @reading()
    == Reading { ..(old self).reading(), problems: (old self).reading().problems + [line] }

  @contents.problems.push(Problem { location: line, message, cause })
}

inline fn Collector.add(edit self, game: Game, tidy: Deal?) {
  proved require tidy is none
    or game.deal is some(:quoted(value))
      and value != "#"
      and tidy?.layout == notation.spelled_by(value)
  claim @reading() == after((old self).reading(), game.entry())

  number = match game.numbering {
    :given(given) => Int(given)
    :same => @last_number
    :next => @last_number + 1
  }

  is_same_board = number == replace(edit @last_number, number)
  deal = tidy else @untidy_deal(game) else {
    @last_deal = none
    return
  }

  // A file of results can have a game for each table that played the board.
  if is_same_board and @last_deal == deal { return }
  @last_deal = deal
  @contents.boards.push(Board { number, location: game.line, deal })
}

// Returns the deal of the game that's being added, or else records what's wrong with it.
fn Collector.untidy_deal(edit self, game: Game) -> Deal? {
  message = match game.deal {
    none => "board {@last_number} has no Deal tag"
    some(:unquoted) => "board {@last_number}: the deal isn't in quotes"
    some(:hidden) => "a stray quote earlier on this line hides its deal"
    some(:quoted(value)) if value == "#" and @last_deal is not none => return @last_deal
    some(:quoted(value)) => {
      return notation.parse_deal(value)
    } catch e {
      "board {@last_number}: {e}"
    }
  }

  @refuse(game.line, message)
  none
}
