// The plain reader of a file, which says what pbn.stet's has to return. It goes from one mark to
// the next, and parses each deal as it comes to it.
import ./contents { Board, Cause, Contents, Problem, first_number }
import ./deal { Deal }
import ./lone_crs
import ./notation
import ./pbn_rules {
  Entry, OpenGame, OpenTag, Reading, after, after_all, agree, cut_ending, ending, ending_with,
  fresh, reading_of, scan, seen, step,
}
import ./syntax {
  Snag, blanks, board_label, comment_size, hides_deal, is_wide_tag, line_ends, marks, name_letters,
  past_deal_name, past_percent_line, past_string, quoted_value, tag_ends,
}
import ./zero_bytes

data BoardTag { line: Int, label: [u8] }

data DealTag { line: Int, value: DealValue }

type DealValue = quoted([u8]) | unquoted | hidden

// The tags of the game that's being read. A game is PBN's word for a board's record, which ends at
// a blank line.
data Tags { board: BoardTag? = none, deal: DealTag? = none }

type Collector { contents: Contents = Contents {}, last_number: Int = 0, last_deal: Deal? = none }

spec fn BoardTag.open(self) -> OpenTag { OpenTag { line: @line, value: @label } }

spec fn DealTag.open(self) -> OpenTag {
  OpenTag { line: @line, value: if @value is :quoted(text) { text } else { none } }
}

spec fn Tags.open(self) -> OpenGame {
  OpenGame {
    board: if @board is some(tag) { tag.open() } else { none },
    deal: if @deal is some(tag) { tag.open() } else { none },
  }
}

spec fn Collector.reading(self) -> Reading {
  Reading {
    boards: @contents.boards.map(board => seen(board)),
    problems: @contents.problems.map(problem => problem.location),
    last_number: @last_number,
    last_deal: @last_deal?.layout,
  }
}

pub fn plain_parse_file(bytes: [u8]) -> Contents {
  var contents = plain_parse_games(bytes)
  if zero_bytes.find(bytes, 1) is some(line)
      and zero_bytes.problem_at(line, contents.problems) is some(problem) {
    contents.problems.push(problem)
  }

  contents
}

pub fn plain_parse_games(bytes: [u8]) -> Contents {
  claim agree(result, reading_of(bytes))

  changed = lone_crs.replaced(bytes)
  file: [u8] = changed else bytes
  text = file.strip_prefix("\u{feff}") else file
  var collector = Collector {}, tags = Tags {}, line = 1, at = past_percent_line(text, 0)
  prove text[at..] == file[pbn_rules.opening_size(file)..]
  loop {
    invariant 0 <= at <= text.size
    invariant after_all(collector.reading(), scan(text[at..], line, tags.open()))
      == reading_of(bytes)

    proof pbn_rules.passes_unmarked_bytes(
      text,
      at,
      at + text[at..].find_in_or_end(marks),
      line,
      tags.open(),
    )
    at += text[at..].find_in(marks) else break
    spec (start, before, next) = (at, collector.reading(), step(text[at..], line, tags.open()))
    proof pbn_rules.takes_a_step(text, at, line, tags.open())
    proof pbn_rules.reads_in_turn(
      before,
      next.ended,
      scan(text[at + next.size..], next.line, next.open),
    )
    mark = text[at]
    at += 1
    match mark {
      '\n' => {
        line += 1
        at = text.skip(at, blanks)
        prove at == start + text[start..].skip(1, blanks)
        if text.get(at) == '\n' { collector.add(replace(edit tags, Tags {})) }
        at = past_percent_line(text, at)
      }
      ';' => at += text[at..].find_in_or_end(line_ends)
      '"' => {
        string = text[at..past_string(text, at)]
        at += string.size
        if hides_deal(string, text.get(at)) {
          collector.add_with(replace(edit tags, Tags {}), DealTag { line, value: :hidden })
        }
      }
      '{' => {
        size = comment_size(text[at..]) else {
          collector.halt(tags, line, :open_comment)
          return collector.contents
        }

        line += text[at..at + size].count(byte => byte == '\n')
        at += size
      }
      '[' if is_wide_tag(text[at..]) => {
        collector.halt(tags, line, :wide_text)
        return collector.contents
      }
      '[' if text[at..].find_in(tag_ends) is none => {
        collector.add_cut(tags, text[at..], line)
        return collector.contents
      }
      else => {
        name_start = text.skip(at, blanks)
        at = text.skip(name_start, name_letters)
        name = text[name_start..at]
        prove name_start == start + text[start..].skip(1, blanks)
          and at == start + text[start..].skip(name_start - start, name_letters)

        // A second tag of one kind also begins a game, for files that lack the blank lines.
        if name.equals_no_case_ascii("Board") {
          if tags.board is not none { collector.add(replace(edit tags, Tags {})) }
          tags.board = BoardTag { line, label: board_label(text, at) }
        } else if name.equals_no_case_ascii("Deal") {
          if tags.deal is not none { collector.add(replace(edit tags, Tags {})) }
          tags.deal = deal_tag(text, at, line)
        }
      }
    }

    prove at == start + next.size and line == next.line and tags.open() == next.open
    prove collector.reading() == after_all(before, next.ended)
  }

  collector.add(tags)
  collector.contents
}

fn deal_tag(text: [u8], name_end: Int, line: Int) -> DealTag {
  require 0 <= name_end <= text.size

  value = quoted_value(text, name_end) else return DealTag { line, value: :unquoted }
  DealTag { line, value: :quoted(value) }
}

fn Collector.refuse(edit self, line: Int, take message: Text, cause: Cause = :damage) {
  claim @reading()
    == Reading { ..(old self).reading(), problems: (old self).reading().problems + [line] }

  @contents.problems.push(Problem { location: line, message, cause })
}

fn Collector.halt(edit self, tags: Tags, line: Int, snag: Snag) {
  claim @reading() == after_all((old self).reading(), ending(tags.open()) + [:unread_rest(line)])

  @add(tags)
  @refuse(line, snag.message, snag.cause)
}

// Takes what follows the bracket of the tag that the file ends in.
fn Collector.add_cut(edit self, tags: Tags, rest: [u8], line: Int) {
  claim @reading() == after_all((old self).reading(), cut_ending(rest, line, tags.open()))

  name_end = past_deal_name(rest) else return @halt(tags, line, :cut_tag)
  deal = deal_tag(rest, name_end, line)
  @add_with(tags, deal)
  if deal.value is :quoted(_) { @refuse(line, Snag.cut_tag.message) }
}

fn Collector.add_with(edit self, tags: Tags, deal: DealTag) {
  claim @reading() == after_all((old self).reading(), ending_with(tags.open(), deal.open()))

  if tags.deal is none { return @add(Tags { ..tags, deal }) }
  @add(tags)
  @add(Tags { deal })
}

fn Collector.add(edit self, tags: Tags) {
  claim @reading() == after_all((old self).reading(), ending(tags.open()))

  first_line = tags.board?.line else tags.deal?.line else return
  number = @number_of(tags)
  earlier_deal = @last_deal.take()
  is_same_board = number == replace(edit @last_number, number)

  tag = tags.deal else return @refuse(first_line, "board {number} has no Deal tag")
  value = match tag.value {
    :quoted(text) => text
    :unquoted => return @refuse(tag.line, "board {number}: the deal isn't in quotes")
    :hidden => return @refuse(tag.line, "a stray quote earlier on this line hides its deal")
  }

  deal = if value == "#" and earlier_deal is some(same) {
    same
  } else {
    notation.parse_deal(value) catch e { return @refuse(tag.line, "board {number}: {e}") }
  }

  @last_deal = deal

  // A file of results can have a game for each table that played the board.
  if is_same_board and earlier_deal == deal { return }
  @contents.boards.push(Board { number, location: tag.line, deal })
}

// In PBN, "#" stands for the value in the game before.
fn Collector.number_of(self, tags: Tags) -> Int {
  if tags.board?.label is some(label) {
    if label == "#" { return @last_number }
    if first_number(label) is some(number) { return number }
  }

  @last_number + 1
}
