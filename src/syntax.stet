// PBN's strings and comments.

pub const marks = ascii_set("[\{;\"\n")
pub const string_marks = ascii_set("\"\\\n")
pub const blanks = ascii_set(" \t\r")
pub const name_letters = ascii_set_where(c => c is 'a'..='z' | 'A'..='Z' | '0'..='9' | '_')

// A line that begins with % is a comment.
pub fn past_escape(text: [u8], at: Int) -> Int {
  if text.get(at) == '%' { at + text[at..].find_or_end('\n') } else { at }
}

// A string that isn't closed ends with its line, so that a stray quote can't hide later deals.
pub fn past_string(text: [u8], start: Int) -> Int {
  var at = start
  loop {
    at += text[at..].find_in(string_marks) else return text.size
    match text[at] {
      '\n' => return at
      '"' => return at + 1
      else => at += if text.get(at + 1) is some('"' | '\\') { 2 } else { 1 }
    }
  }
}

pub fn quoted_value(text: [u8], at: Int) -> [u8]? {
  rest = try text[text.skip(at, blanks)..].strip_prefix("\"")
  size = try rest.find_in(string_marks)
  if rest[size] == '"' { rest[..size] } else { none }
}
