// Finds the games in PBN text, and leaves their deals unparsed. A game is PBN's word for a board's
// record, which ends at a blank line. The text's lone CRs must have been turned into LFs.
import masks
import ./contents { first_number }
import ./syntax {
  Snag, blanks, board_label, closed_size, comment_size, hides_deal, is_wide_tag, line_ends, marks,
  name_letters, past_deal_name, past_percent_line, past_string, quoted_value, string_size,
  value_in_quotes,
}
import ./pbn_rules {
  Entry, Number, OpenGame, OpenTag, Step, begin, breaks_in, ending, entries_from, is_cut, last_step,
  no_game, number_in, scan, step, takes_a_step,
}
import ./tidy_deals { tidy_size }

part fast_games, proofs/quiet_text, proofs/usual_games, proofs/windows

// In PBN, "#" stands for the value in the game before.
pub type Numbering = given(u32) | same | next

// What a Deal tag holds. It's hidden if a stray quote has made the tag part of a string.
pub type DealValue = quoted([u8]) | unquoted | hidden

// `deal` is none if there's no Deal tag. `line` is where that tag is, or else the Board tag.
pub data Game { numbering: Numbering, deal: DealValue?, line: Int }

// A place that's outside any game, string or comment, so that a search can start there.
pub data Gap { at: Size, line: Int }

// Where the search had to give up on the rest of the file.
pub data Halt { line: Int, snag: Snag }

pub data Games { list: List<Game> = [], end: Gap, halt: Halt? = none }

// Returns the deal as it's written, or nothing if there's none in quotes.
pub inline fn Game.spelling(self) -> [u8] {
  if @deal is some(:quoted(text)) { text } else { "" }
}

// The games in the terms of pbn_rules.stet.
pub spec fn Games.entries(self) -> [Entry] {
  opaque

  claim result.size == @list.size
  claim every at, game in @list { result[at] == game.entry() }

  range_list(0, @list.size).map(at => @list[at].entry())
}

pub spec fn Games.last_entry(self) -> [Entry] {
  if @halt is some(halt) { [:unread_rest(halt.line)] } else { [] }
}

pub spec fn Game.entry(self) -> Entry {
  :game(@numbering.as_rule(), @line, if @deal is some(:quoted(text)) { text } else { none })
}

spec fn Numbering.as_rule(self) -> Number {
  match self {
    :given(number) => :given(number)
    :same => :same
    :next => :next
  }
}

// Where some text is in its file. It begins at a gap on `first_line`.
pub data Extent { first_line: Int, starts_file: Bool, ends_file: Bool }

// The entries in the rest of the file are these, and then those after the gap.
pub spec fn Extent.divides(self, rest: [u8], entries: [Entry], gap: Gap) -> Bool {
  gap.at <= rest.size
    and entries_from(rest, @first_line, @starts_file)
      == entries + entries_from(rest[gap.at..], gap.line, @starts_file and gap.at == 0)
}

data BoardTag { line: Int, label: [u8] }

data DealTag { line: Int, value: DealValue }

// The tags of the game that's being read.
data Tags { board: BoardTag? = none, deal: DealTag? = none }

// How far the search of some text has got. The first `finished` games end before `games.end`.
type Search {
  text: [u8],
  extent: Extent,
  at: Int,
  line: Int,
  tags: Tags = Tags {},
  games: Games,
  finished: Int = 0,
}

type TagKind = board | deal

const byte_order_mark: Str = "\u{feff}"

// An exported game seldom has fewer bytes than this.
const usual_game_size = 256

// Finds the games that begin before `until`, and the gap after them. If the file goes on, a game
// that may go on too is left for a later search.
pub fn find_games(bytes: [u8], extent: Extent, until: Int) -> Games {
  claim result.end.at <= bytes.size
  claim if extent.ends_file and until >= bytes.size { result.end.at == bytes.size }

  // Whatever follows these bytes, what's found and what's left are all that's there.
  claim every rest: List<u8> {
    if begin(bytes, rest, extent.ends_file) {
      extent.divides(rest, result.entries() + result.last_entry(), result.end)
    }
  }

  text = if extent.ends_file { bytes } else { whole_lines(bytes) }

  // A tag that opens from here on has no `]` or line end after it, so the file ends inside it.
  cut_tags_from = closed_size(text)
  var search = Search(text, extent)
  loop {
    invariant search.is_sound() and search.text == text and search.extent == extent

    match search.next_mark() else break {
      '\n' => {
        search.skip_other_lines()
        search.pass_line_break()
      }
      ';' => search.pass_line_comment()
      '"' => search.pass_string()
      '{' => search.pass_braces()
      '[' if is_wide_tag(search.text[search.at + 1..]) => search.give_up(:wide_text)
      '[' if search.at >= cut_tags_from => search.take_cut_tag()
      else => if not search.take_tag(until) { return search.games }
    }
  }

  search.finish()
}

fn whole_lines(bytes: [u8]) -> [u8] { bytes[..bytes.find_last('\n').map(at => at + 1) else 0] }

inline fn Search.new(text: [u8], extent: Extent) -> Search {
  proved require is_window(text, extent)
  claim result.is_sound() and result.text == text and result.extent == extent

  var games = Games { end: Gap { at: 0, line: extent.first_line } }
  games.list.reserve(text.size / usual_game_size)
  at = if extent.starts_file { past_opening(text) } else { 0 }
  Search { text, extent, at, line: extent.first_line, games }
}

// Moves to the next byte that begins something, and returns it.
inline fn Search.next_mark(edit self) -> u8? {
  proved require @is_sound()
  claim @is_sound()
  claim if result is some(mark) { @is_at(mark) and marks.has(mark) } else { @is_past_marks() }

  proof unmarked_bytes_keep_track(@text, @extent, @progress())
  @at += try @text[@at..].find_in(marks)
  @text[@at]
}

// Moves from a line break to the one before the next line that may matter.
inline fn Search.skip_other_lines(edit self) {
  proved require @is_sound() and @is_at('\n')
  claim @is_sound() and @is_at('\n')

  (size, lines) = other_lines(@text[@at..])
  proof other_lines_keep_track(@text, @extent, @progress(), size)
  @at += size
  @line += lines
}

// A blank line ends a game.
inline fn Search.pass_line_break(edit self) {
  proved require @is_sound() and @is_at('\n')
  claim @is_sound()

  spec before = self
  first = @text.skip(@at + 1, blanks)
  if @text.get(first) == '\n' { @end_game() }
  @at = past_percent_line(@text, first)
  @line += 1
  proof step_is_sound(before, self)
}

inline fn Search.pass_line_comment(edit self) {
  proved require @is_sound() and @is_at(';')
  claim @is_sound()

  spec before = self
  @at += 1 + @text[@at + 1..].find_in_or_end(line_ends)
  proof step_is_sound(before, self)
}

inline fn Search.pass_string(edit self) {
  proved require @is_sound() and @is_at('"')
  claim @is_sound()

  spec before = self
  start = @at + 1
  @at = past_string(@text, start)
  string = @text[start..@at]
  if hides_deal(string, @text.get(@at)) { @end_game_with(DealTag { line: @line, value: :hidden }) }
  proof step_is_sound(before, self)
}

inline fn Search.pass_braces(edit self) {
  proved require @is_sound() and @is_at('{')
  claim @is_sound()

  spec before = self
  rest = @text[@at + 1..]
  size = comment_size(rest) else return @give_up(:open_comment)
  @line += rest[..size].count(byte => byte == '\n')
  @at += 1 + size
  proof step_is_sound(before, self)
}

// Leaves the rest of the text unread.
inline fn Search.give_up(edit self, snag: Snag) {
  proved require @is_sound() and @at < @text.size
  proved require @next_step() == last_step(@text[@at..], @line, @tags.open())
  claim @is_sound()

  spec before = self
  @end_game()
  @games.halt = Halt { line: @line, snag }
  @at = @text.size
  proof step_is_sound(before, self)
}

// The file ends inside this tag. A Deal tag may still have its whole deal.
inline fn Search.take_cut_tag(edit self) {
  proved require @is_sound() and @is_at('[')
  proved require not is_wide_tag(@text[@at + 1..]) and is_cut(@text[@at..])
  claim @is_sound()

  spec before = self
  rest = @text[@at + 1..]
  name_end = past_deal_name(rest) else return @give_up(:cut_tag)
  value = deal_value(rest, name_end)
  @end_game_with(DealTag { line: @line, value })

  // A deal that isn't in quotes is a problem already.
  if value is :quoted(_) { @games.halt = Halt { line: @line, snag: :cut_tag } }
  @at = @text.size
  proof step_is_sound(before, self)
}

// Returns false, with every game finished, if this tag begins a game that isn't before `until`.
inline fn Search.take_tag(edit self, until: Int) -> Bool {
  proved require @is_sound() and @is_at_whole_tag()
  claim @is_sound()
  claim result or @finished == @games.list.size and @games.halt is none and until < @text.size

  spec before = self
  (found, name_end) = tag_name(@text, @at)
  kind = found else {
    @at = name_end
    proof step_is_sound(before, self)
    return true
  }

  // A second tag of one kind also begins a game, for files that lack the blank lines.
  if @tags.has(kind) { @end_game() }
  proof same_step_is_sound(before, self)
  if @tags.board is none and @tags.deal is none {
    @mark_gap()
    if @at >= until { return false }
    if kind is :board and @take_usual_games(until) { return true }
  }

  spec at_tag = self
  match kind {
    :board => @tags.board = BoardTag { line: @line, label: board_label(@text, name_end) }
    :deal => @tags.deal = DealTag { line: @line, value: deal_value(@text, name_end) }
  }

  @at = name_end
  proof step_is_sound(at_tag, self)
  true
}

// Takes where a tag's bracket is. Returns its kind, if that matters, and where its name ends.
inline fn tag_name(text: [u8], bracket: Int) -> (TagKind?, Int) {
  require 0 <= bracket < text.size

  start = text.skip(bracket + 1, blanks)
  end = text.skip(start, name_letters)
  name = text[start..end]

  // The first letter rules out most names, and costs less than comparing them.
  match name {
    ['B' | 'b', ..] if name.equals_no_case_ascii("Board") => (:board, end)
    ['D' | 'd', ..] if name.equals_no_case_ascii("Deal") => (:deal, end)
    else => (none, end)
  }
}

fn Tags.has(self, kind: TagKind) -> Bool {
  match kind {
    :board => @board is not none
    :deal => @deal is not none
  }
}

// A game begins here, so a later search could start from here.
inline fn Search.mark_gap(edit self) {
  proved require @is_sound() and @is_at('[') and @tags.open() == no_game()
  claim @is_sound() and @is_at_gap() and @progress() == (old self).progress()

  @games.end = Gap { at: @at, line: @line }
  @finished = @games.list.size
}

// Returns whether there were any.
inline fn Search.take_usual_games(edit self, until: Int) -> Bool {
  proved require @is_sound() and @is_at('[') and @is_at_gap()
  claim @is_sound() and (result or @progress() == (old self).progress())

  spec before = @progress()
  if not @games.add_usual(@text, until) { return false }
  proof leading_keeps_track(@text, @extent, before, @games.progress())
  (@at, @line, @finished) = (@games.end.at, @games.end.line, @games.list.size)
  true
}

inline fn Search.end_game(edit self) { @games.add(replace(edit @tags, Tags {})) }

// Takes a Deal tag that ends its game at once.
inline fn Search.end_game_with(edit self, take deal: DealTag) {
  if @tags.deal is not none { @end_game() }
  @tags.deal = deal
  @end_game()
}

// If the file goes on, whatever follows the last gap is dropped.
inline fn Search.finish(take self) -> Games {
  proved require @is_sound() and @is_past_marks()
  claim result.end.at <= old @text.size
    and (not old @extent.ends_file or result.end.at == old @text.size)
  claim is_gap(old @text, old @extent, result.entries() + result.last_entry(), result.end)

  proof unmarked_bytes_keep_track(@text, @extent, @progress())
  if @extent.ends_file {
    @end_game()
    @games.end = Gap { at: @text.size, line: @line }
  } else {
    @games.list.truncate(@finished)
    @games.halt = none
  }

  take @games
}

fn past_opening(text: [u8]) -> Int {
  claim result == pbn_rules.opening_size(text)

  past_percent_line(text, if text.starts_with(byte_order_mark) { byte_order_mark.size } else { 0 })
}

inline fn Games.add(edit self, tags: Tags) {
  from tags
  claim @entries() == (old self).entries() + ending(tags.open())
  claim @end == old @end and @halt == old @halt

  line = tags.deal?.line else tags.board?.line else return
  @push(Game { numbering: numbering_of(tags.board?.label else ""), deal: tags.deal?.value, line })
}

inline fn Games.push(edit self, game: Game) {
  from game
  claim @entries() == (old self).entries() + [game.entry()]

  @list.push(game)
}

// `at` is just after a Deal tag's name.
inline fn deal_value(text: [u8], at: Int) -> DealValue {
  require 0 <= at <= text.size

  :quoted(quoted_value(text, at) else return :unquoted)
}

fn numbering_of(value: [u8]) -> Numbering {
  claim result.as_rule() == number_in(value)

  if value == "#" { return :same }
  :given(first_number(value) else return :next)
}
