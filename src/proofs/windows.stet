// Shows that searching a window of whole lines is like searching the file that it's from. No step
// looks past its line's end, apart from a line break's, or a brace's.
part of games

spec fn BoardTag.open(self) -> OpenTag { OpenTag { line: @line, value: @label } }

spec fn DealTag.open(self) -> OpenTag {
  OpenTag { line: @line, value: if @value is :quoted(text) { text } else { none } }
}

spec fn Tags.open(self) -> OpenGame {
  OpenGame {
    board: if @board is some(tag) { tag.open() } else { none },
    deal: if @deal is some(tag) { tag.open() } else { none },
  }
}

spec fn Search.progress(self) -> Progress {
  entries = @games.entries() + @games.last_entry()
  Progress { at: @at, line: @line, open: @tags.open(), entries }
}

spec fn Search.is_at(self, mark: u8) -> Bool { @text.get(@at) == mark }

spec fn Search.is_past_marks(self) -> Bool {
  0 <= @at <= @text.size and @text[@at..].find_in(marks) is none
}

spec fn Search.is_at_whole_tag(self) -> Bool {
  @is_at('[') and not is_wide_tag(@text[@at + 1..]) and not is_cut(@text[@at..])
}

spec fn Search.is_at_gap(self) -> Bool {
  @games.progress() == @progress() and @finished == @games.list.size
}

spec fn Search.next_step(self) -> Step {
  require 0 <= @at < @text.size

  step(@text[@at..], @line, @tags.open())
}

// What holds between a search's steps: its finished games are right, and so is going on from here.
spec fn Search.is_sound(self) -> Bool {
  is_window(@text, @extent)
    and 0 <= @at <= @text.size
    and @games.end.at <= @text.size
    and 0 <= @finished <= @games.list.size
    and (@games.halt is none or @at == @text.size and @tags.open() == no_game())
    and is_gap(@text, @extent, @games.entries()[..@finished], @games.end)
    and is_on_track_or_over(@text, @extent, @progress())
}

// This is the same search later on, with no new gap.
spec fn Search.goes_on_from(self, before: Search) -> Bool {
  @text == before.text
    and @extent == before.extent
    and @finished == before.finished
    and @games.end == before.games.end
    and before.games.entries().is_prefix_of(@games.entries())
    and (@games.halt is none or @at == @text.size and @tags.open() == no_game())
}

spec fn stepped(text: [u8], from: Progress) -> Progress {
  require 0 <= from.at < text.size

  next = step(text[from.at..], from.line, from.open)
  Progress {
    at: from.at + next.size,
    line: next.line,
    open: next.open,
    entries: from.entries + next.ended,
  }
}

spec fn is_window(text: [u8], extent: Extent) -> Bool {
  extent.ends_file or text.size == 0 or text[text.size - 1] == '\n'
}

// Going on from here gives the right entries, whatever the rest of the file is.
spec fn is_on_track(text: [u8], extent: Extent, progress: Progress) -> Bool {
  opaque

  every rest: List<u8> {
    if begin(text, rest, extent.ends_file) {
      outcome(rest, progress) == entries_from(rest, extent.first_line, extent.starts_file)
    }
  }
}

// The step that reaches a window's end may be wrong, so whatever follows the last gap is dropped.
spec fn is_on_track_or_over(text: [u8], extent: Extent, progress: Progress) -> Bool {
  is_on_track(text, extent, progress) or not extent.ends_file and progress.at == text.size
}

spec fn is_gap(text: [u8], extent: Extent, entries: [Entry], gap: Gap) -> Bool {
  opaque

  every rest: List<u8> {
    if begin(text, rest, extent.ends_file) { extent.divides(rest, entries, gap) }
  }
}

proof fn string_ends_alike(text: [u8], rest: [u8]) {
  require text.is_prefix_of(rest), text.last() == '\n'
  decreases text.size
  claim string_size(text) == string_size(rest)

  if not line_ends.has(text[0]) and text[0] != '"' {
    size = if text[0] == '\\' and text.get(1) is some('"' | '\\') { 2 } else { 1 }
    string_ends_alike(text[size..], rest[size..])
  }
}

proof fn value_is_alike(text: [u8], rest: [u8]) {
  require text.is_prefix_of(rest), text.last() == '\n'
  claim value_in_quotes(text) == value_in_quotes(rest)
}

proof fn step_is_alike(text: [u8], rest: [u8], line: Int, open: OpenGame) {
  require text.is_prefix_of(rest), text.last() == '\n', step(text, line, open).size < text.size
  claim step(text, line, open) == step(rest, line, open)

  // Only a tag's value and a string need a reason.
  if text[0] == '[' {
    size = text.skip(text.skip(1, blanks), name_letters)
    value_is_alike(text[size..], rest[size..])
  } else if text[0] == '"' {
    string_ends_alike(text[1..], rest[1..])
  }
}

proof fn step_keeps_track(text: [u8], extent: Extent, from: Progress) {
  require is_window(text, extent), 0 <= from.at < text.size

  spec then = stepped(text, from)
  claim if extent.ends_file or then.at < text.size {
    is_on_track(text, extent, from) == is_on_track(text, extent, then)
  }

  if extent.ends_file or then.at < text.size {
    prove every rest: List<u8> {
      if begin(text, rest, extent.ends_file) { outcome(rest, from) == outcome(rest, then) }
    } by {
      if not extent.ends_file {
        step_is_alike(text[from.at..], rest[from.at..], from.line, from.open)
      }
    }
  }
}

proof fn step_is_sound(before: Search, after: Search) {
  require before.is_sound(), before.at < before.text.size, after.goes_on_from(before)
  require after.progress() == stepped(before.text, before.progress())
  claim after.is_sound()

  step_keeps_track(before.text, before.extent, before.progress())
}

// A game may as well end just before the tag that ends it.
proof fn same_step_is_sound(before: Search, after: Search) {
  require before.is_sound(), before.is_at_whole_tag(), after.goes_on_from(before)
  require after.at == before.at
  require stepped(before.text, after.progress()) == stepped(before.text, before.progress())
  claim after.is_sound()

  step_keeps_track(before.text, before.extent, before.progress())
  step_keeps_track(before.text, before.extent, after.progress())
}

proof fn leading_keeps_track(text: [u8], extent: Extent, from: Progress, then: Progress) {
  require is_on_track(text, extent, from), leads(text, from, then)
  claim is_on_track(text, extent, then)
}

proof fn unmarked_bytes_keep_track(text: [u8], extent: Extent, from: Progress) {
  require 0 <= from.at <= text.size, is_on_track_or_over(text, extent, from)

  spec then = Progress { ..from, at: from.at + text[from.at..].find_in_or_end(marks) }
  claim is_on_track_or_over(text, extent, then)

  prove every rest: List<u8> {
    if text.is_prefix_of(rest) { outcome(rest, from) == outcome(rest, then) }
  } by {
    pbn_rules.passes_unmarked_bytes(rest, from.at, then.at, from.line, from.open)
  }
}

proof fn other_lines_keep_track(text: [u8], extent: Extent, from: Progress, size: Int) {
  require 0 <= from.at, 0 <= size, from.at + size < text.size, text[from.at + size] == '\n'
  require is_on_track(text, extent, from), is_quiet(text[from.at..], 0, size, true)

  spec then = Progress {
    ..from,
    at: from.at + size,
    line: from.line + breaks_in(text[from.at..][..size]),
  }

  claim is_on_track(text, extent, then)

  quiet_text_leads(text, from, then.at, true)
}
