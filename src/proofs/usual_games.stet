// Shows that skipping quiet text, and taking a game of the usual form in one go, come to the same
// as following the rules a step at a time.
part of games

// A place in the text, how things stand there, and the entries before it.
spec data Progress { at: Int, line: Int, open: OpenGame, entries: List<Entry> }

spec fn between_games(at: Int, line: Int, entries: [Entry]) -> Progress {
  Progress { at, line, open: no_game(), entries }
}

spec fn Games.progress(self) -> Progress { between_games(@end.at, @end.line, @entries()) }

spec fn outcome(whole: [u8], progress: Progress) -> [Entry] {
  progress.entries + scan(whole[progress.at.clamp(0, whole.size)..], progress.line, progress.open)
}

// Going on from either place gives the same entries in the end, whatever follows the text.
spec fn leads(text: [u8], first: Progress, then: Progress) -> Bool {
  opaque

  every whole: List<u8> {
    if text.is_prefix_of(whole) { outcome(whole, first) == outcome(whole, then) }
  }
}

proof fn leads_on(text: [u8], first: Progress, middle: Progress, last: Progress) {
  require leads(text, first, middle), leads(text, middle, last)
  claim leads(text, first, last)
}

spec fn is_board_tag(rest: [u8], number: Int) -> Bool {
  if not rest.starts_with(board_opening) { return false }
  end = rest.skip(8, syntax.digits)
  rest.get(end) == '"' and number_in(rest[8..end]) == :given(number)
}

proof fn quiet_step(rest: [u8], end: Int, line: Int, open: OpenGame, do_blanks_matter: Bool) {
  require 0 < end < rest.size, rest[end] == '\n', is_quiet(rest, 0, end, do_blanks_matter)
  require do_blanks_matter or open == no_game()

  spec next = step(rest, line, open)
  claim next.open == open and next.ended == [] and next.line == line + Int(rest[0] == '\n')
  claim every at in 1..next.size { rest[at] != '\n' }

  prove is_quiet_at(rest, 0, do_blanks_matter) and not pbn_rules.is_cut(rest)
  if rest[0] == '"' {
    size = 1 + string_size(rest[1..])
    prove size <= end
    if rest[1..size].find_last('[') is some(bracket) {
      prove is_quiet_at(rest, 1 + bracket, do_blanks_matter)
      prove past_deal_name(rest[1..size][bracket + 1..]) is none
        or not hides_deal(rest[1..size], rest.get(size))
    }
  }
}

proof fn passes_quiet_text(
  whole: [u8],
  at: Int,
  end: Int,
  line: Int,
  open: OpenGame,
  do_blanks_matter: Bool,
) {
  require 0 <= at <= end < whole.size,
    whole[end] == '\n',
    is_quiet(whole, at, end, do_blanks_matter)
  require do_blanks_matter or open == no_game()
  decreases end - at
  claim scan(whole[at..], line, open) == scan(whole[end..], line + breaks_in(whole[at..end]), open)

  if at < end {
    next = step(whole[at..], line, open)
    quiet_step(whole[at..], end - at, line, open, do_blanks_matter)
    passes_quiet_text(whole, at + next.size, end, next.line, open, do_blanks_matter)
  }
}

proof fn quiet_text_leads(text: [u8], first: Progress, end: Int, do_blanks_matter: Bool) {
  require 0 <= first.at <= end < text.size,
    text[end] == '\n',
    is_quiet(text, first.at, end, do_blanks_matter)
  require do_blanks_matter or first.open == no_game()

  spec then = Progress { ..first, at: end, line: first.line + breaks_in(text[first.at..end]) }
  claim leads(text, first, then)

  prove every whole: List<u8> {
    if text.is_prefix_of(whole) { outcome(whole, first) == outcome(whole, then) }
  } by {
    passes_quiet_text(whole, first.at, end, first.line, first.open, do_blanks_matter)
  }
}

proof fn line_opening_leads(text: [u8], first: Progress) {
  require 0 <= first.at < text.size - 1, text[first.at] == '\n', text[first.at + 1] == '['

  spec then = Progress { ..first, at: first.at + 1, line: first.line + 1 }
  claim leads(text, first, then)
}

// Whatever comes next ends a game that has both its tags, so it may as well end now.
proof fn whole_game_ends(rest: [u8], line: Int, open: OpenGame) {
  require open.board is not none, open.deal is not none
  decreases rest.size
  claim scan(rest, line, open) == ending(open) + scan(rest, line, no_game())

  if rest.size > 0 {
    (next, fresh) = (step(rest, line, open), step(rest, line, no_game()))
    prove next.size == fresh.size and next.line == fresh.line
    prove next.open == open and fresh.open == no_game() and next.ended == [] and fresh.ended == []
      or next.open == fresh.open and next.ended == ending(open) + fresh.ended
    whole_game_ends(rest[next.size..], next.line, open)
  }
}

spec fn is_plain_string(rest: [u8], size: Int) -> Bool {
  0 <= size < rest.size - 2
    and rest[0] == ' '
    and rest[1] == '"'
    and rest[2 + size] == '"'
    and every at in 2..2 + size { not syntax.string_marks.has(rest[at]) }
}

proof fn plain_string_is_read(rest: [u8], size: Int, line: Int, open: OpenGame) {
  require is_plain_string(rest, size), rest.get(size + 3) == ']'
  claim value_in_quotes(rest) == rest[2..2 + size]
  claim scan(rest, line, open) == scan(rest[size + 3..], line, open)

  prove every at in 2..3 + size { string_size(rest[2..]) == at - 2 + string_size(rest[at..]) }
  prove string_size(rest[2..]) == size + 1
}

proof fn board_tag_is_read(rest: [u8], size: Int, line: Int) {
  require rest.starts_with(board_opening), is_plain_string(rest[6..], size)
  require not pbn_rules.is_cut(rest)
  claim scan(rest, line, no_game()) == scan(rest[6..], line, OpenGame {
    board: OpenTag { line, value: rest[8..8 + size] },
    deal: none,
  })

  prove rest.skip(1, blanks) == 1 and rest.skip(1, name_letters) == 6 and rest[1..6] == "Board"

  takes_a_step(rest, 0, line, no_game())
}

proof fn deal_tag_is_read(rest: [u8], line: Int, board: OpenTag) {
  require rest.starts_with(deal_opening), is_plain_string(rest[5..], tidy_size)
  require rest.get(77) == ']'

  spec both = OpenGame { board, deal: OpenTag { line, value: rest[7..76] } }
  claim scan(rest, line, OpenGame { board, deal: none })
    == ending(both) + scan(rest[77..], line, no_game())

  plain_string_is_read(rest[5..], tidy_size, line, both)
  prove rest.skip(1, blanks) == 1 and rest.skip(1, name_letters) == 5 and rest[1..5] == "Deal"
  whole_game_ends(rest[77..], line, both)
}

proof fn usual_game_leads(text: [u8], first: Progress, number: Int, deal_at: Int, deal_line: Int) {
  require 0 <= first.at < deal_at, deal_at + 77 < text.size, first.open == no_game()
  require is_board_tag(text[first.at..], number), is_quiet(text, first.at + 1, deal_at, true)
  require deal_line == first.line + breaks_in(text[first.at + 1..deal_at])
  require text[deal_at - 1] == '\n',
    text[deal_at..].starts_with(deal_opening),
    text[deal_at + 76] == '"',
    text[deal_at + 77] == ']'
  require every byte in text[deal_at + 7..deal_at + 76] { not syntax.string_marks.has(byte) }

  spec then = between_games(
    deal_at + 77,
    deal_line,
    first.entries + [:game(:given(number), deal_line, text[deal_at + 7..deal_at + 76])],
  )
  claim leads(text, first, then)

  size = text[first.at..].skip(8, syntax.digits) - 8
  board = OpenTag { line: first.line, value: text[first.at + 8..first.at + 8 + size] }
  past_name = Progress { ..first, at: first.at + 6, open: OpenGame { board, deal: none } }

  prove first.at + 8 <= deal_at - 1
  prove every whole: List<u8> {
    if text.is_prefix_of(whole) { outcome(whole, first) == outcome(whole, past_name) }
  } by {
    prove whole[first.at..][deal_at - 1 - first.at] == '\n'
    board_tag_is_read(whole[first.at..], size, first.line)
  }

  at_break = Progress { ..past_name, at: deal_at - 1, line: deal_line - 1 }
  quiet_text_leads(text, past_name, deal_at - 1, true)

  at_deal = Progress { ..past_name, at: deal_at, line: deal_line }
  line_opening_leads(text, at_break)

  prove every whole: List<u8> {
    if text.is_prefix_of(whole) { outcome(whole, at_deal) == outcome(whole, then) }
  } by {
    deal_tag_is_read(whole[deal_at..], deal_line, board)
  }
}

// A search from `start`, in a Deal tag, found nothing before `stop`.
proof fn last_break_leads(text: [u8], first: Progress, start: Int, last_break: Int, stop: Int) {
  require 0 <= start <= first.at <= last_break < stop <= text.size, first.open == no_game()
  require breaks_in(text[start..first.at]) == 0, is_quiet(text, start, stop, false)
  require text[last_break] == '\n', every at in last_break + 1..stop { text[at] != '\n' }

  spec line = first.line + breaks_in(text[start..stop])
  claim leads(text, first, between_games(last_break, line - 1, first.entries))
  claim if text.get(last_break + 1) == '[' {
    leads(text, first, between_games(last_break + 1, line, first.entries))
  }

  at_break = between_games(last_break, line - 1, first.entries)
  quiet_text_leads(text, first, last_break, false)
  if text.get(last_break + 1) == '[' { line_opening_leads(text, at_break) }
}
