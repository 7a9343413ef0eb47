// The plain reader of a file, which says what pbn.stet's has to return. It goes from one mark to
// the next, and parses each deal as it comes to it.
import ./contents { Board, Cause, Contents, Problem, first_number }
import ./deal { Deal }
import ./lone_crs
import ./notation
import ./pbn_rules {
  Entry, OpenGame, OpenTag, Reading, after, after_all, agree, cut_ending, ending, ending_with,
  fresh, reading_of, scan, seen, step,
}
import ./syntax {
  Snag, blanks, board_label, comment_size, hides_deal, is_wide_tag, line_ends, marks, name_letters,
  past_deal_name, past_escape, past_string, quoted_value, tag_ends,
}
import ./zero_bytes

// A Board tag's value is its label. A Deal tag's is none if it isn't in quotes.
data Tag { line: Int, value: [u8]?, is_hidden: Bool = false }

// PBN calls a board's record a game. It ends at a blank line.
data Game { board: Tag? = none, deal: Tag? = none }

type Collector { contents: Contents = Contents {}, last_number: Int = 0, last_deal: Deal? = none }

spec fn Tag.open(self) -> OpenTag { OpenTag { line: @line, value: @value } }

spec fn open_tag(tag: Tag?) -> OpenTag? {
  held = tag else return none
  held.open()
}

spec fn Game.open(self) -> OpenGame { OpenGame { board: open_tag(@board), deal: open_tag(@deal) } }

spec fn Collector.reading(self) -> Reading {
  Reading {
    boards: @contents.boards.map(board => seen(board)),
    problems: @contents.problems.map(problem => problem.location),
    last_number: @last_number,
    last_deal: @last_deal?.layout,
  }
}

pub fn plain_parse_file(bytes: [u8]) -> Contents {
  var contents = plain_parse_games(bytes)
  if zero_bytes.find(bytes, 1) is some(line)
      and zero_bytes.problem_at(line, contents.problems) is some(problem) {
    contents.problems.push(problem)
  }

  contents
}

pub fn plain_parse_games(bytes: [u8]) -> Contents {
  claim agree(result, reading_of(bytes))

  changed = lone_crs.replaced(bytes)
  file: [u8] = changed else bytes
  text = file.strip_prefix("\u{feff}") else file
  var collector = Collector {}, game = Game {}, line = 1, at = past_escape(text, 0)
  prove text[at..] == file[pbn_rules.opening_size(file)..]
  loop {
    invariant 0 <= at <= text.size
    invariant after_all(collector.reading(), scan(text[at..], line, game.open()))
      == reading_of(bytes)

    proof pbn_rules.passes_unmarked_bytes(
      text,
      at,
      at + text[at..].find_in_or_end(marks),
      line,
      game.open(),
    )
    at += text[at..].find_in(marks) else break
    spec (start, before, next) = (at, collector.reading(), step(text[at..], line, game.open()))
    proof pbn_rules.takes_a_step(text, at, line, game.open())
    proof pbn_rules.reads_in_turn(
      before,
      next.ended,
      scan(text[at + next.size..], next.line, next.open),
    )
    mark = text[at]
    at += 1
    match mark {
      '\n' => {
        line += 1
        at = text.skip(at, blanks)
        prove at == start + text[start..].skip(1, blanks)
        if text.get(at) == '\n' { collector.add(replace(edit game, Game {})) }
        at = past_escape(text, at)
      }
      ';' => at += text[at..].find_in_or_end(line_ends)
      '"' => {
        string = text[at..past_string(text, at)]
        at += string.size
        if hides_deal(string, text.get(at)) {
          collector.add_with(replace(edit game, Game {}), Tag {
            line,
            value: none,
            is_hidden: true,
          })
        }
      }
      '{' => {
        size = comment_size(text[at..]) else {
          collector.halt(game, line, :open_comment)
          return collector.contents
        }

        line += text[at..at + size].count(byte => byte == '\n')
        at += size
      }
      '[' if is_wide_tag(text[at..]) => {
        collector.halt(game, line, :wide_text)
        return collector.contents
      }
      '[' if text[at..].find_in(tag_ends) is none => {
        collector.add_cut(game, text[at..], line)
        return collector.contents
      }
      else => {
        name_start = text.skip(at, blanks)
        at = text.skip(name_start, name_letters)
        name = text[name_start..at]
        prove name_start == start + text[start..].skip(1, blanks)
          and at == start + text[start..].skip(name_start - start, name_letters)

        // A second tag of one kind also begins a game, for files that lack the blank lines.
        if name.equals_no_case_ascii("Board") {
          if game.board is not none { collector.add(replace(edit game, Game {})) }
          game.board = Tag { line, value: board_label(text, at) }
        } else if name.equals_no_case_ascii("Deal") {
          if game.deal is not none { collector.add(replace(edit game, Game {})) }
          game.deal = Tag { line, value: quoted_value(text, at) }
        }
      }
    }

    prove at == start + next.size and line == next.line and game.open() == next.open
    prove collector.reading() == after_all(before, next.ended)
  }

  collector.add(game)
  collector.contents
}

fn Collector.refuse(edit self, line: Int, take message: Text, cause: Cause = :damage) {
  claim @reading()
    == Reading { ..(old self).reading(), problems: (old self).reading().problems + [line] }

  @contents.problems.push(Problem { location: line, message, cause })
}

fn Collector.halt(edit self, game: Game, line: Int, snag: Snag) {
  claim @reading() == after_all((old self).reading(), ending(game.open()) + [:unread_rest(line)])

  @add(game)
  @refuse(line, snag.message, snag.cause)
}

// Takes what follows the bracket of the tag that the file ends in.
fn Collector.add_cut(edit self, game: Game, rest: [u8], line: Int) {
  claim @reading() == after_all((old self).reading(), cut_ending(rest, line, game.open()))

  name_end = past_deal_name(rest) else return @halt(game, line, :cut_tag)
  deal = Tag { line, value: quoted_value(rest, name_end) }
  @add_with(game, deal)
  if deal.value is not none { @refuse(line, Snag.cut_tag.message) }
}

fn Collector.add_with(edit self, game: Game, deal: Tag) {
  claim @reading() == after_all((old self).reading(), ending_with(game.open(), deal.open()))

  if game.deal is none { return @add(Game { ..game, deal }) }
  @add(game)
  @add(Game { deal })
}

fn Collector.add(edit self, game: Game) {
  claim @reading() == after_all((old self).reading(), ending(game.open()))

  first_tag = game.board else game.deal else return
  number = @number_of(game)
  earlier_deal = @last_deal.take()
  is_same_board = number == replace(edit @last_number, number)

  tag = game.deal else return @refuse(first_tag.line, "board {number} has no Deal tag")
  value = tag.value else {
    if tag.is_hidden {
      return @refuse(tag.line, "a stray quote earlier on this line hides its deal")
    }

    return @refuse(tag.line, "board {number}: the deal isn't in quotes")
  }

  deal = if value == "#" and earlier_deal is some(same) {
    same
  } else {
    notation.parse_deal(value) catch e { return @refuse(tag.line, "board {number}: {e}") }
  }

  @last_deal = deal

  // A file of results can have a game for each table that played the board.
  if is_same_board and earlier_deal == deal { return }
  @contents.boards.push(Board { number, location: tag.line, deal })
}

// In PBN, "#" stands for the value in the game before.
fn Collector.number_of(self, game: Game) -> Int {
  if game.board?.value is some(value) {
    if value == "#" { return @last_number }
    if first_number(value) is some(number) { return number }
  }

  @last_number + 1
}
