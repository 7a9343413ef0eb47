// Finds the games in PBN text, and leaves their deals unparsed. A game is PBN's word for a board's
// record, which ends at a blank line. The text's lone CRs must have been turned into LFs.
import masks
import ./contents { first_number }
import ./syntax {
  Snag, blanks, board_label, closed_size, comment_size, hides_deal, is_wide_tag, line_ends, marks,
  name_letters, past_deal_name, past_percent_line, past_string, quoted_value, string_size,
  value_in_quotes,
}
import ./pbn_rules {
  Entry, Number, OpenGame, OpenTag, Step, begin, breaks_in, ending, entries_from, is_cut, last_step,
  no_game, number_in, scan, step, takes_a_step,
}
import ./tidy_deals { tidy_size }

part proofs/quiet_text, proofs/usual_games, proofs/windows

// In PBN, "#" stands for the value in the game before.
pub type Numbering = given(u32) | same | next

// What a Deal tag holds. It's hidden if a stray quote has made the tag part of a string.
pub type DealValue = quoted([u8]) | unquoted | hidden

// `deal` is none if there's no Deal tag. `line` is where that tag is, or else the Board tag.
pub data Game { numbering: Numbering, deal: DealValue?, line: Int }

// A place that's outside any game, string or comment, so that a search can start there.
pub data Gap { at: Size, line: Int }

// Where the search had to give up on the rest of the file.
pub data Halt { line: Int, snag: Snag }

pub data Games { list: List<Game> = [], end: Gap, halt: Halt? = none }

// Returns the deal as it's written, or nothing if there's none in quotes.
pub inline fn Game.spelling(self) -> [u8] {
  if @deal is some(:quoted(text)) { text } else { "" }
}

// The games in the terms of pbn_rules.stet.
pub spec fn Games.entries(self) -> [Entry] {
  opaque

  claim result.size == @list.size
  claim every at, game in @list { result[at] == game.entry() }

  range_list(0, @list.size).map(at => @list[at].entry())
}

pub spec fn Games.last_entry(self) -> [Entry] {
  if @halt is some(halt) { [:unread_rest(halt.line)] } else { [] }
}

pub spec fn Game.entry(self) -> Entry {
  :game(@numbering.as_rule(), @line, if @deal is some(:quoted(text)) { text } else { none })
}

spec fn Numbering.as_rule(self) -> Number {
  match self {
    :given(number) => :given(number)
    :same => :same
    :next => :next
  }
}

// Where some text is in its file. It begins at a gap on `first_line`.
pub data Extent { first_line: Int, starts_file: Bool, ends_file: Bool }

// The entries in the rest of the file are these, and then those after the gap.
pub spec fn Extent.divides(self, rest: [u8], entries: [Entry], gap: Gap) -> Bool {
  gap.at <= rest.size
    and entries_from(rest, @first_line, @starts_file)
      == entries + entries_from(rest[gap.at..], gap.line, @starts_file and gap.at == 0)
}

data BoardTag { line: Int, label: [u8] }

data DealTag { line: Int, value: DealValue }

// The tags of the game that's being read.
data Tags { board: BoardTag? = none, deal: DealTag? = none }

// How far the search of some text has got. The first `finished` games end before `games.end`.
type Search {
  text: [u8],
  extent: Extent,
  at: Int,
  line: Int,
  tags: Tags = Tags {},
  games: Games,
  finished: Int = 0,
}

type TagKind = board | deal

// An exported game seldom has fewer bytes than this.
const usual_game_size = 256

// Finds the games that begin before `until`, and the gap after them. If the file goes on, a game
// that may go on too is left for a later search.
pub fn find_games(bytes: [u8], extent: Extent, until: Int) -> Games {
  claim result.end.at <= bytes.size
  claim if extent.ends_file and until >= bytes.size { result.end.at == bytes.size }

  // Whatever follows these bytes, what's found and what's left are all that's there.
  claim every rest: List<u8> {
    if begin(bytes, rest, extent.ends_file) {
      extent.divides(rest, result.entries() + result.last_entry(), result.end)
    }
  }

  text = if extent.ends_file { bytes } else { whole_lines(bytes) }
  cut_tags_from = closed_size(text)
  var search = Search(text, extent)
  loop {
    invariant search.is_sound() and search.text == text and search.extent == extent

    match search.next_mark() else break {
      '\n' => {
        search.skip_other_lines()
        search.pass_line_break()
      }
      ';' => search.pass_line_comment()
      '"' => search.pass_string()
      '{' => search.pass_braces()
      '[' if is_wide_tag(search.text[search.at + 1..]) => search.give_up(:wide_text)
      '[' if search.at >= cut_tags_from => search.take_cut_tag()
      else => if not search.take_tag(until) { return search.games }
    }
  }

  search.finish()
}

fn whole_lines(bytes: [u8]) -> [u8] { bytes[..bytes.find_last('\n').map(at => at + 1) else 0] }

inline fn Search.new(text: [u8], extent: Extent) -> Search {
  proved require is_window(text, extent)
  claim result.is_sound() and result.text == text and result.extent == extent

  var games = Games { end: Gap { at: 0, line: extent.first_line } }
  games.list.reserve(text.size / usual_game_size)
  at = if extent.starts_file { past_opening(text) } else { 0 }
  proof starts_on_track(text, extent)
  Search { text, extent, at, line: extent.first_line, games }
}

// Moves to the next byte that begins something, and returns it.
inline fn Search.next_mark(edit self) -> u8? {
  proved require @is_sound()
  claim @is_sound()
  claim if result is some(mark) { @is_at(mark) and marks.has(mark) } else { @is_past_marks() }

  proof unmarked_bytes_keep_track(@text, @extent, @progress())
  @at += try @text[@at..].find_in(marks)
  @text[@at]
}

// Moves from a line break to the one before the next line that may matter.
inline fn Search.skip_other_lines(edit self) {
  proved require @is_sound() and @is_at('\n')
  claim @is_sound() and @is_at('\n')

  (size, lines) = other_lines(@text[@at..])
  proof other_lines_keep_track(@text, @extent, @progress(), size)
  @at += size
  @line += lines
}

// A blank line ends a game.
inline fn Search.pass_line_break(edit self) {
  proved require @is_sound() and @is_at('\n')
  claim @is_sound()

  spec before = self
  first = @text.skip(@at + 1, blanks)
  prove first == @at + @text[@at..].skip(1, blanks)
  if @text.get(first) == '\n' { @end_game() }
  @at = past_percent_line(@text, first)
  @line += 1
  proof step_is_sound(before, self)
}

inline fn Search.pass_line_comment(edit self) {
  proved require @is_sound() and @is_at(';')
  claim @is_sound()

  spec before = self
  @at += 1 + @text[@at + 1..].find_in_or_end(line_ends)
  proof step_is_sound(before, self)
}

inline fn Search.pass_string(edit self) {
  proved require @is_sound() and @is_at('"')
  claim @is_sound()

  spec before = self
  start = @at + 1
  @at = past_string(@text, start)
  string = @text[start..@at]
  if hides_deal(string, @text.get(@at)) { @end_game_with(DealTag { line: @line, value: :hidden }) }
  proof step_is_sound(before, self)
}

inline fn Search.pass_braces(edit self) {
  proved require @is_sound() and @is_at('{')
  claim @is_sound()

  spec before = self
  rest = @text[@at + 1..]
  size = comment_size(rest) else return @give_up(:open_comment)
  @line += rest[..size].count(byte => byte == '\n')
  @at += 1 + size
  proof step_is_sound(before, self)
}

// Leaves the rest of the text unread.
inline fn Search.give_up(edit self, snag: Snag) {
  proved require @is_sound() and @at < @text.size
  proved require @next_step() == last_step(@text[@at..], @line, @tags.open())
  claim @is_sound()

  spec before = self
  @end_game()
  @games.halt = Halt { line: @line, snag }
  @at = @text.size
  proof step_is_sound(before, self)
}

// The file ends inside this tag. A Deal tag may still have its whole deal.
inline fn Search.take_cut_tag(edit self) {
  proved require @is_sound() and @is_at('[')
  proved require not is_wide_tag(@text[@at + 1..]) and is_cut(@text[@at..])
  claim @is_sound()

  spec before = self
  rest = @text[@at + 1..]
  name_end = past_deal_name(rest) else return @give_up(:cut_tag)
  value = deal_value(rest, name_end)
  @end_game_with(DealTag { line: @line, value })

  // A deal that isn't in quotes is a problem already.
  if value is :quoted(_) { @games.halt = Halt { line: @line, snag: :cut_tag } }
  @at = @text.size
  proof step_is_sound(before, self)
}

// Returns false, with every game finished, if this tag begins a game that isn't before `until`.
inline fn Search.take_tag(edit self, until: Int) -> Bool {
  proved require @is_sound() and @is_at_whole_tag()
  claim @is_sound()
  claim result or @finished == @games.list.size and @games.halt is none and until < @text.size

  spec before = self
  (found, name_end) = tag_name(@text, @at)
  kind = found else {
    @at = name_end
    proof step_is_sound(before, self)
    return true
  }

  // A second tag of one kind also begins a game, for files that lack the blank lines.
  if @tags.has(kind) { @end_game() }
  proof same_step_is_sound(before, self)
  if @tags.board is none and @tags.deal is none {
    @mark_gap()
    if @at >= until { return false }
    if kind is :board and @take_usual_games(until) { return true }
  }

  spec at_tag = self
  match kind {
    :board => @tags.board = BoardTag { line: @line, label: board_label(@text, name_end) }
    :deal => @tags.deal = DealTag { line: @line, value: deal_value(@text, name_end) }
  }

  @at = name_end
  proof step_is_sound(at_tag, self)
  true
}

// Takes where a tag's bracket is. Returns its kind, if that matters, and where its name ends.
inline fn tag_name(text: [u8], bracket: Int) -> (TagKind?, Int) {
  require 0 <= bracket < text.size

  start = text.skip(bracket + 1, blanks)
  end = text.skip(start, name_letters)
  name = text[start..end]

  // The first letter rules out most names, and costs less than comparing them.
  match name {
    ['B' | 'b', ..] if name.equals_no_case_ascii("Board") => (:board, end)
    ['D' | 'd', ..] if name.equals_no_case_ascii("Deal") => (:deal, end)
    else => (none, end)
  }
}

fn Tags.has(self, kind: TagKind) -> Bool {
  match kind {
    :board => @board is not none
    :deal => @deal is not none
  }
}

// A game begins here, so a later search could start from here.
inline fn Search.mark_gap(edit self) {
  proved require @is_sound() and @is_at('[') and @tags.open() == no_game()
  claim @is_sound() and @is_at_gap() and @progress() == (old self).progress()

  proof track_gives_a_gap(@text, @extent, @progress())
  @games.end = Gap { at: @at, line: @line }
  @finished = @games.list.size
}

// Returns whether there were any.
inline fn Search.take_usual_games(edit self, until: Int) -> Bool {
  proved require @is_sound() and @is_at('[') and @is_at_gap()
  claim @is_sound() and (result or @progress() == (old self).progress())

  spec before = @progress()
  if not @games.add_usual(@text, until) { return false }
  proof leading_keeps_track(@text, @extent, before, @games.progress())
  proof track_gives_a_gap(@text, @extent, @games.progress())
  (@at, @line, @finished) = (@games.end.at, @games.end.line, @games.list.size)
  true
}

inline fn Search.end_game(edit self) { @games.add(replace(edit @tags, Tags {})) }

// Takes a Deal tag that ends its game at once.
inline fn Search.end_game_with(edit self, take deal: DealTag) {
  if @tags.deal is not none { @end_game() }
  @tags.deal = deal
  @end_game()
}

// If the file goes on, whatever follows the last gap is dropped.
inline fn Search.finish(take self) -> Games {
  proved require @is_sound() and @is_past_marks()
  claim result.end.at <= old @text.size
    and (not old @extent.ends_file or result.end.at == old @text.size)
  claim is_gap(old @text, old @extent, result.entries() + result.last_entry(), result.end)

  proof unmarked_bytes_keep_track(@text, @extent, @progress())
  if @extent.ends_file {
    @end_game()
    @games.end = Gap { at: @text.size, line: @line }
  } else {
    spec kept = @games.entries()[..@finished]
    @games.list.truncate(@finished)
    prove @games.entries() == kept
    @games.halt = none
  }

  take @games
}

fn past_opening(text: [u8]) -> Int {
  claim result == pbn_rules.opening_size(text)

  past_percent_line(text, if text.starts_with(byte_order_mark) { byte_order_mark.size } else { 0 })
}

inline fn Games.add(edit self, tags: Tags) {
  from tags
  claim @entries() == (old self).entries() + ending(tags.open())
  claim @end == old @end and @halt == old @halt

  line = tags.deal?.line else tags.board?.line else return
  @push(Game { numbering: numbering_of(tags.board?.label else ""), deal: tags.deal?.value, line })
}

// `at` is just after a Deal tag's name.
inline fn deal_value(text: [u8], at: Int) -> DealValue {
  require 0 <= at <= text.size

  :quoted(quoted_value(text, at) else return :unquoted)
}

fn numbering_of(value: [u8]) -> Numbering {
  claim result.as_rule() == number_in(value)

  if value == "#" { return :same }
  :given(first_number(value) else return :next)
}

const byte_order_mark: Str = "\u{feff}"
const board_opening: Str = "[Board \""
const deal_opening: Str = "[Deal \""

// Adds games for as long as they have the usual form: a numbered Board tag, and then a Deal tag of
// a tidy deal's size, each at the start of a line, with no brace before either and no blank line
// between them. Starts at `end`, moves it past them, and returns whether there were any.
simd fn Games.add_usual(edit self, text: [u8], until: Int) -> Bool {
  from text
  proved require @end.at <= text.size
  claim old @end.at <= @end.at <= text.size
  claim @halt == old @halt
  claim leads(text, (old self).progress(), @progress())
  claim if result {
    @end.at > old @end.at
  } else {
    @entries() == (old self).entries() and @end == old @end
  }

  spec start = @progress()
  games_before = @list.size
  var at = @end.at, lines = @end.line
  while board_number(text[at..]) is some(number) {
    invariant start.at <= @end.at <= at <= text.size

    // The end moves just when a game is added.
    invariant if @list.size > games_before {
      @end.at > start.at
    } else {
      @list.size == games_before and @entries() == start.entries and @end == old @end
    }

    spec at_board = between_games(at, lines, @entries())
    (block, offset) = next_stop(text, at + 1, edit lines, is_before_deal: true)
    at = block + offset
    if not opens_line(text, at, deal_opening) { break }
    value_start = at + deal_opening.size
    value_end = value_start + tidy_size
    if value_end + 1 >= text.size or text[value_end] != '"' or text[value_end + 1] != ']' { break }
    value = text[value_start..value_end]
    if has_string_mark(value) { break }

    proof usual_game_leads(text, at_board, number, at, lines)
    @push(Game { numbering: :given(number), deal: :quoted(value), line: lines })
    @end = Gap { at: value_end + 1, line: lines }
    spec past_deal = @progress()
    proof leads_on(text, start, at_board, past_deal)
    prove every i in block + 64..value_end + 1 { text[i] != '\n' }

    // The rest of that block is in the tag. Going on from its end, and not from the tag's, lets the
    // processor start this search before it has finished the last.
    (next_block, next_offset) = next_stop(text, block + 64, edit lines, is_before_deal: false)
    at = next_block + next_offset
    if at >= until or not opens_line(text, at, board_opening) {
      if text[value_end..max(at, value_end)].find_last('\n') is some(last_break) {
        proof last_break_leads(text, past_deal, block + 64, value_end + last_break, at)
        @end = Gap { at: value_end + last_break, line: lines - 1 }
      }

      break
    }

    proof last_break_leads(text, past_deal, block + 64, at - 1, at)
  }

  @list.size > games_before
}

inline fn Games.push(edit self, game: Game) {
  from game
  claim @entries() == (old self).entries() + [game.entry()]

  @list.push(game)
}

// Whether `opening` is at `at`, and begins a line. Strings and comments end with their line, apart
// from those in braces, so it's then a real tag.
inline fn opens_line(text: [u8], at: Size, opening: Str) -> Bool {
  text[at - 1] == '\n' and text[at..].starts_with(opening)
}

inline fn board_number(text: [u8]) -> u32? {
  claim if result is some(number) { is_board_tag(text, number) }

  digits = try text.strip_prefix(board_opening)
  var number = 0
  for size, byte in digits.first_items(10) {
    invariant number == value_of_digits(digits[..size], 10)
      and every i in 0..size { digits[i].is_digit() }

    if not byte.is_digit() {
      return if byte == '"' and size > 0 { u32(number) } else { none }
    }

    number = 10 * number + (byte - '0')
  }

  none
}

inline fn has_string_mark(value: [u8]) -> Bool {
  require value.size == tidy_size
  claim result or every byte in value { not syntax.string_marks.has(byte) }

  (masks.bitmask_x64(k => is_string_mark(value[k + 5]))
      | masks.bitmask_x16(k => is_string_mark(value[k])))
    != 0
}

inline fn is_string_mark(byte: u8) -> Bool {
  (byte == '"') | (byte == '\\') | (byte == '\r') | (byte == '\n')
}

// A block's bytes are each judged with the five that follow.
const block_reach = 64 + 5

// Returns where the next brace, Board tag or Deal tag may be, as a block's start and an offset, or
// else a place near the end with none before it. Counts the line breaks on the way. Before a deal,
// it also stops at what may be a blank line.
inline fn next_stop(
  text: [u8],
  start: Size,
  edit lines: Int,
  is_before_deal: Bool,
) -> (Size, Size) {
  require start <= text.size
  claim start <= result.0 and result.0 + result.1 <= text.size
  claim is_quiet(text, start, result.0 + result.1, is_before_deal)
  claim lines == old lines + breaks_in(text[start..result.0 + result.1])

  var at = start
  while at + block_reach <= text.size {
    invariant start <= at <= text.size and is_quiet(text, start, at, is_before_deal)
    invariant lines == old lines + breaks_in(text[start..at])

    (stops, breaks) = classify(text[at..at + block_reach], is_before_deal)
    proof block_is_passed(text, at, 0, stops, breaks, stops.trailing_zeros(), is_before_deal)
    if stops != 0 {
      lines += (breaks & ~(u64.max_value() <<% stops.trailing_zeros())).count_ones()
      return (at, stops.trailing_zeros())
    }

    lines += breaks.count_ones()
    at += 64
  }

  // The last block overlaps the one before.
  last = text.size - block_reach
  if last < 0 or at - last >= 64 { return (at, 0) }
  (all_stops, all_breaks) = classify(text[last..], is_before_deal)
  size = min((all_stops >> (at - last)).trailing_zeros(), 64 - (at - last))
  proof block_is_passed(text, last, at - last, all_stops, all_breaks, size, is_before_deal)
  lines += ((all_breaks >> (at - last)) & ~(u64.max_value() <<% size)).count_ones()
  (at, size)
}

// Returns a block's stops and its line breaks. A false alarm only costs time.
//
// A bracket differs from a brace only in bit 5, so that bit is set wherever a bracket would matter,
// and one comparison finds both. It matters if there's no letter after it, or an A three bytes on,
// as in "[Board" and "[Deal". The only other usual tag with that A is "[Dealer", before the deal.
inline fn classify(block: [u8], is_before_deal: Bool) -> (u64, u64) {
  require block.size == block_reach
  claim describe(block, result.0, result.1, is_before_deal)

  var marked = [u8(0); 64]
  for k in 0..64 {
    // Taking 2 from an A borrows from bit 5, and from any other letter it doesn't.
    third = block[k + 3]
    less = if is_before_deal and block[k + 5] == 'e' { third } else { third -% 2 }
    marked[k] = block[k] | (((third ^ less) | ~(block[k + 1] >> 1)) & 0x20)
  }

  stops = masks.bitmask_x64(
    k => (marked[k] == '{') | (is_before_deal & (block[k] == '\n') & (block[k + 1] <= ' '))
  )
  (stops, masks.bitmask_x64(k => block[k] == '\n'))
}

// Measures the whole lines that can be skipped, in bytes and in lines, after the line break that
// `text` begins with. Most of a file is such lines. Strings and comments end with their line, apart
// from those in braces, so a line only matters if it may be blank, or have a brace, a Board tag or
// a Deal tag.
simd fn other_lines(text: [u8]) -> (Int, Int) {
  proved require text.first() == '\n'
  claim 0 <= result.0 < text.size and text[result.0] == '\n'
  claim is_quiet(text, 0, result.0, true) and result.1 == breaks_in(text[..result.0])

  var at: Size = 0, last_break = 0, breaks = 0
  while at + 32 + 5 <= text.size {
    invariant at <= text.size and is_quiet(text, 0, at, true) and breaks == breaks_in(text[..at])
    invariant max(breaks - 1, 0) == breaks_in(text[..last_break])

    block = text[at..at + 32 + 5]
    stops = masks.bitmask_x32(k => may_matter(block[k], block[k + 1], block[k + 3], block[k + 5]))

    // This keeps the line breaks up to and including the first stop.
    found = masks.bitmask_x32(k => block[k] == '\n') & (stops ^ (stops -% 1))
    spec (quiet, seen) = (stops.trailing_zeros(), min(stops.trailing_zeros() + 1, 32))
    prove every k in 0..quiet { not has_bit32(stops, k) and is_quiet_at(text, at + k, true) }
    prove every k in 0..32 { has_bit32(found, k) == (k < seen and text[at + k] == '\n') } by {
      up_to_first_stop(stops)
    }

    proof last_break_is_found(text, at, found, seen)
    if found != 0 { last_break = at + 31 - found.leading_zeros() }
    breaks += found.count_ones()
    if stops != 0 { break }
    at += 32
  }

  (last_break, max(breaks - 1, 0))
}

// Takes a byte and those 1, 3 and 5 places after it, which tell "[Deal " from "[Dealer", "[Date"
// and "[Declarer". A false alarm only costs time.
inline fn may_matter(byte: u8, next: u8, third: u8, fifth: u8) -> Bool {
  claim result or is_quiet_byte(byte, next, third, fifth, true)

  may_be_deal = ((next | 0x20) == 'd') & ((third | 0x20) == 'a') & ((fifth | 0x20) != 'e')
  may_be_tag = may_be_deal | ((next | 0x20) == 'b') | (next <= ' ')
  (byte == '{') | ((byte == '[') & may_be_tag) | ((byte == '\n') & (next <= ' '))
}
