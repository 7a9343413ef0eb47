// The search's fast paths. Vector code takes games of the usual form in one go, and skips the lines
// that can't matter.
part of games

const board_opening: Str = "[Board \""
const deal_opening: Str = "[Deal \""

// Adds games for as long as they have the usual form: a numbered Board tag, and then a Deal tag of
// a tidy deal's size, each at the start of a line, with no brace before either and no blank line
// between them. Starts at `end`, moves it past them, and returns whether there were any.
simd fn Games.add_usual(edit self, text: [u8], until: Int) -> Bool {
  from text
  proved require @end.at <= text.size
  claim old @end.at <= @end.at <= text.size
  claim @halt == old @halt
  claim leads(text, (old self).progress(), @progress())
  claim if result {
    @end.at > old @end.at
  } else {
    @entries() == (old self).entries() and @end == old @end
  }

  spec start = @progress()
  games_before = @list.size
  var at = @end.at, lines = @end.line
  while board_number(text[at..]) is some(number) {
    invariant start.at <= @end.at <= at <= text.size

    // The end moves just when a game is added.
    invariant if @list.size > games_before {
      @end.at > start.at
    } else {
      @list.size == games_before and @entries() == start.entries and @end == old @end
    }

    spec at_board = between_games(at, lines, @entries())
    (block, offset) = next_stop(text, at + 1, edit lines, is_before_deal: true)
    at = block + offset
    if not opens_line(text, at, deal_opening) { break }
    value_start = at + deal_opening.size
    value_end = value_start + tidy_size
    if value_end + 1 >= text.size or text[value_end] != '"' or text[value_end + 1] != ']' { break }
    value = text[value_start..value_end]
    if has_string_mark(value) { break }

    proof usual_game_leads(text, at_board, number, at, lines)
    @push(Game { numbering: :given(number), deal: :quoted(value), line: lines })
    @end = Gap { at: value_end + 1, line: lines }
    spec past_deal = @progress()
    proof leads_on(text, start, at_board, past_deal)
    prove every i in block + 64..value_end + 1 { text[i] != '\n' }

    // The rest of that block is in the tag. Going on from its end, and not from the tag's, lets the
    // processor start this search before it has finished the last.
    (next_block, next_offset) = next_stop(text, block + 64, edit lines, is_before_deal: false)
    at = next_block + next_offset
    if at >= until or not opens_line(text, at, board_opening) {
      if text[value_end..max(at, value_end)].find_last('\n') is some(last_break) {
        proof last_break_leads(text, past_deal, block + 64, value_end + last_break, at)
        @end = Gap { at: value_end + last_break, line: lines - 1 }
      }

      break
    }

    proof last_break_leads(text, past_deal, block + 64, at - 1, at)
  }

  @list.size > games_before
}

// Whether `opening` is at `at`, and begins a line. Strings and comments end with their line, apart
// from those in braces, so it's then a real tag.
inline fn opens_line(text: [u8], at: Size, opening: Str) -> Bool {
  text[at - 1] == '\n' and text[at..].starts_with(opening)
}

inline fn board_number(text: [u8]) -> u32? {
  claim if result is some(number) { is_board_tag(text, number) }

  digits = try text.strip_prefix(board_opening)
  var number = 0
  for size, byte in digits.first_items(10) {
    invariant number == value_of_digits(digits[..size], 10)
      and every i in 0..size { digits[i].is_digit() }

    if not byte.is_digit() {
      return if byte == '"' and size > 0 { u32(number) } else { none }
    }

    number = 10 * number + (byte - '0')
  }

  none
}

inline fn has_string_mark(value: [u8]) -> Bool {
  require value.size == tidy_size
  claim result or every byte in value { not syntax.string_marks.has(byte) }

  (masks.bitmask_x64(k => is_string_mark(value[k + 5]))
      | masks.bitmask_x16(k => is_string_mark(value[k])))
    != 0
}

inline fn is_string_mark(byte: u8) -> Bool {
  (byte == '"') | (byte == '\\') | (byte == '\r') | (byte == '\n')
}

// A block's bytes are each judged with the five that follow.
const block_reach = 64 + 5

// Returns where the next brace, Board tag or Deal tag may be, as a block's start and an offset, or
// else a place near the end with none before it. Counts the line breaks on the way. Before a deal,
// it also stops at what may be a blank line.
inline fn next_stop(
  text: [u8],
  start: Size,
  edit lines: Int,
  is_before_deal: Bool,
) -> (Size, Size) {
  require start <= text.size
  claim start <= result.0 and result.0 + result.1 <= text.size
  claim is_quiet(text, start, result.0 + result.1, is_before_deal)
  claim lines == old lines + breaks_in(text[start..result.0 + result.1])

  var at = start
  while at + block_reach <= text.size {
    invariant start <= at <= text.size and is_quiet(text, start, at, is_before_deal)
    invariant lines == old lines + breaks_in(text[start..at])

    (stops, breaks) = classify(text[at..at + block_reach], is_before_deal)
    proof block_is_passed(text, at, 0, stops, breaks, stops.trailing_zeros(), is_before_deal)
    if stops != 0 {
      lines += (breaks & ~(u64.max_value() <<% stops.trailing_zeros())).count_ones()
      return (at, stops.trailing_zeros())
    }

    lines += breaks.count_ones()
    at += 64
  }

  // The last block overlaps the one before.
  last = text.size - block_reach
  if last < 0 or at - last >= 64 { return (at, 0) }
  (all_stops, all_breaks) = classify(text[last..], is_before_deal)
  size = min((all_stops >> (at - last)).trailing_zeros(), 64 - (at - last))
  proof block_is_passed(text, last, at - last, all_stops, all_breaks, size, is_before_deal)
  lines += ((all_breaks >> (at - last)) & ~(u64.max_value() <<% size)).count_ones()
  (at, size)
}

// Returns a block's stops and its line breaks. A false alarm only costs time.
//
// A bracket differs from a brace only in bit 5, so that bit is set wherever a bracket would matter,
// and one comparison finds both. It matters if there's no letter after it, or an A three bytes on,
// as in "[Board" and "[Deal". The only other usual tag with that A is "[Dealer", before the deal.
inline fn classify(block: [u8], is_before_deal: Bool) -> (u64, u64) {
  require block.size == block_reach
  claim describe(block, result.0, result.1, is_before_deal)

  var marked = [u8(0); 64]
  for k in 0..64 {
    // Taking 2 from an A borrows from bit 5, and from any other letter it doesn't.
    third = block[k + 3]
    less = if is_before_deal and block[k + 5] == 'e' { third } else { third -% 2 }
    marked[k] = block[k] | (((third ^ less) | ~(block[k + 1] >> 1)) & 0x20)
  }

  stops = masks.bitmask_x64(
    k => (marked[k] == '{') | (is_before_deal & (block[k] == '\n') & (block[k + 1] <= ' '))
  )
  (stops, masks.bitmask_x64(k => block[k] == '\n'))
}

// Measures the whole lines that can be skipped, in bytes and in lines, after the line break that
// `text` begins with. Most of a file is such lines. Strings and comments end with their line, apart
// from those in braces, so a line only matters if it may be blank, or have a brace, a Board tag or
// a Deal tag.
simd fn other_lines(text: [u8]) -> (Int, Int) {
  proved require text.first() == '\n'
  claim 0 <= result.0 < text.size and text[result.0] == '\n'
  claim is_quiet(text, 0, result.0, true) and result.1 == breaks_in(text[..result.0])

  var at: Size = 0, last_break = 0, breaks = 0
  while at + 32 + 5 <= text.size {
    invariant at <= text.size and is_quiet(text, 0, at, true) and breaks == breaks_in(text[..at])
    invariant max(breaks - 1, 0) == breaks_in(text[..last_break])

    block = text[at..at + 32 + 5]
    stops = masks.bitmask_x32(k => may_matter(block[k], block[k + 1], block[k + 3], block[k + 5]))

    // This keeps the line breaks up to and including the first stop.
    found = masks.bitmask_x32(k => block[k] == '\n') & (stops ^ (stops -% 1))
    spec (quiet, seen) = (stops.trailing_zeros(), min(stops.trailing_zeros() + 1, 32))
    prove every k in 0..quiet { not has_bit32(stops, k) and is_quiet_at(text, at + k, true) }
    prove every k in 0..32 { has_bit32(found, k) == (k < seen and text[at + k] == '\n') } by {
      up_to_first_stop(stops)
    }

    proof last_break_is_found(text, at, found, seen)
    if found != 0 { last_break = at + 31 - found.leading_zeros() }
    breaks += found.count_ones()
    if stops != 0 { break }
    at += 32
  }

  (last_break, max(breaks - 1, 0))
}

// Takes a byte and those 1, 3 and 5 places after it, which tell "[Deal " from "[Dealer", "[Date"
// and "[Declarer". A false alarm only costs time.
inline fn may_matter(byte: u8, next: u8, third: u8, fifth: u8) -> Bool {
  claim result or is_quiet_byte(byte, next, third, fifth, true)

  may_be_deal = ((next | 0x20) == 'd') & ((third | 0x20) == 'a') & ((fifth | 0x20) != 'e')
  may_be_tag = may_be_deal | ((next | 0x20) == 'b') | (next <= ' ')
  (byte == '{') | ((byte == '[') & may_be_tag) | ((byte == '\n') & (next <= ' '))
}
