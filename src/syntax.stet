// PBN's strings and comments, and the text that can't be read past.
import ./contents { Cause }

pub const line_ends = ascii_set("\r\n")
pub const marks = ascii_set("[\{;\"\n")
pub const string_marks = ascii_set("\"\\\r\n")
pub const blanks = ascii_set(" \t\r")
pub const tag_ends = ascii_set("]\r\n")
const label_ends = ascii_set("[]\{;\r\n")
pub const digits = ascii_set("0123456789")
const indents = ascii_set(" \t")
pub const name_letters = ascii_set_where(c => c is 'a'..='z' | 'A'..='Z' | '0'..='9' | '_')

// What can stop a file from being read any further.
pub table Snag | cause: Cause | message: Str {
  open_comment | :damage      | "this comment is never closed, so the rest of the file is unread"
  wide_text    | :encoding    | "this looks like UTF-16, so the rest of the file is unread"
  cut_tag      | :damage      | "the file ends inside this tag"
}

pub spec fn percent_line_size(rest: [u8]) -> Int {
  claim 0 <= result <= rest.size

  if rest.get(rest.skip(0, indents)) == '%' { rest.find_in_or_end(line_ends) } else { 0 }
}

// `rest` begins just after the opening quote.
pub spec fn string_size(rest: [u8]) -> Int {
  decreases rest.size
  claim 0 <= result <= rest.size and every at in 0..result { not line_ends.has(rest[at]) }

  if rest.size == 0 or line_ends.has(rest[0]) { return 0 }
  if rest[0] == '"' { return 1 }
  size = if rest[0] == '\\' and rest.get(1) is some('"' | '\\') { 2 } else { 1 }
  size + string_size(rest[size..])
}

pub spec fn value_in_quotes(rest: [u8]) -> List<u8>? {
  opaque

  quote = rest.skip(0, blanks)
  if rest.get(quote) != '"' { return none }
  end = quote + 1 + rest[quote + 1..].find_in_or_end(string_marks)
  if rest.get(end) == '"' { rest[quote + 1..end] } else { none }
}

// A Board tag's label is its value, or else all that's left of the tag.
pub spec fn label_in(rest: [u8]) -> List<u8> {
  opaque

  value_in_quotes(rest) else rest[..rest.find_in_or_end(label_ends)]
}

// A line that begins with %, after any indent, is a comment. `at` is where a line begins.
pub fn past_percent_line(text: [u8], at: Int) -> Int {
  require 0 <= at <= text.size
  claim result == at + percent_line_size(text[at..])

  rest = text[at..]
  if rest.get(rest.skip(0, indents)) == '%' { at + rest.find_in_or_end(line_ends) } else { at }
}

// A string that isn't closed ends with its line, so that a stray quote can't hide later deals.
pub fn past_string(text: [u8], start: Int) -> Int {
  require 0 <= start <= text.size
  claim result == start + string_size(text[start..])

  var at = start
  loop {
    invariant start <= at <= text.size
      and at + string_size(text[at..]) == start + string_size(text[start..])

    prove every i in at..at + text[at..].find_in_or_end(string_marks) + 1 {
      i + string_size(text[i..]) == at + string_size(text[at..])
    }

    at += text[at..].find_in(string_marks) else return text.size
    match text[at] {
      '\r' | '\n' => return at
      '"' => return at + 1
      else => at += if text.get(at + 1) is some('"' | '\\') { 2 } else { 1 }
    }
  }
}

// Takes what follows an opening brace, and returns the size of the text up to its closing one.
pub fn comment_size(rest: [u8]) -> Int? {
  size = try rest.find('}')
  if has_overrun(rest[..size]) { none } else { size }
}

// Braces don't nest, and a comment may quote a deal. But one with both a deal and another opening
// brace has most likely lost its own closing brace, and run on to a later comment's.
pub fn has_overrun(comment: [u8]) -> Bool {
  comment.has('{') and comment.find_all_bytes("[").any(at => may_be_deal_tag(comment[at + 1..]))
}

// In UTF-16 or UTF-32, the letter after a tag's bracket has zero bytes on both sides. Other zero
// bytes there are damage, which can be read past. `rest` begins just after that bracket.
pub fn is_wide_tag(rest: [u8]) -> Bool {
  rest is [0, ' '..='~', 0, ..] | [0, 0, 0, ' '..='~', 0, ..]
}

fn may_be_deal_tag(rest: [u8]) -> Bool { is_wide_tag(rest) or past_deal_name(rest) is not none }

// Takes what follows a bracket, and returns where its name ends if it opens a Deal tag.
pub fn past_deal_name(rest: [u8]) -> Int? {
  claim if result is some(end) { 4 <= end <= rest.size }

  start = rest.skip(0, blanks)
  end = rest.skip(start, name_letters)
  if rest[start..end].equals_no_case_ascii("Deal") { end } else { none }
}

// After a stray quote, the quote that should open a Deal tag's value closes a string instead. Takes
// a string, from just after its opening quote, and the byte after it. If that's a `]`, the quote
// does end a value, as in `[Event "A new [deal"]`.
pub fn hides_deal(string: [u8], next: u8?) -> Bool {
  if next == ']' { return false }
  bracket = string.find_last('[') else return false
  tag = string[bracket + 1..]
  name_end = past_deal_name(tag) else return false
  tag.get(tag.skip(name_end, blanks)) == '"'
}

// Returns the size of the text up to its last `]` or line end. A tag that opens later is cut short.
pub fn closed_size(text: [u8]) -> Int {
  claim 0 <= result <= text.size and (result == 0 or tag_ends.has(text[result - 1]))
  claim every at in result..text.size { not tag_ends.has(text[at]) }

  text.find_last_where(byte => tag_ends.has(byte)).map(at => at + 1) else 0
}

pub fn quoted_value(text: [u8], at: Int) -> [u8]? {
  require 0 <= at <= text.size
  claim result == value_in_quotes(text[at..])

  rest = try text[text.skip(at, blanks)..].strip_prefix("\"")
  size = try rest.find_in(string_marks)
  if rest[size] == '"' { rest[..size] } else { none }
}

pub fn board_label(text: [u8], at: Int) -> [u8] {
  require 0 <= at <= text.size
  claim result == label_in(text[at..])

  quoted_value(text, at) else text[at..].cut_in(label_ends).0
}
