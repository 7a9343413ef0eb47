// A crash can leave zero bytes in place of a PBN file's games. They're looked for apart from the
// games, since they count anywhere, even in a comment or a string.
import ./contents { Problem }
import ./lone_crs

// Takes text that begins on `first_line`, and returns the line of its first zero byte.
pub fn find(text: [u8], first_line: Int) -> Int? {
  claim (result is not none) == text.has(0)

  before = text[..try text.find(0)]
  changed = lone_crs.replaced(before)
  first_line + (changed else before).count(byte => byte == '\n')
}

// Takes the line of a file's first zero byte, and the problems among its games. The zero bytes
// aren't another problem if that line has one already, or if the file is reported as UTF-16.
pub fn problem_at(line: Int, others: [Problem]) -> Problem? {
  claim result is not none or not others.is_empty()

  if others.any(other => other.location == line or other.cause is :encoding) { return none }

  Problem { location: line, message: "this line has a zero byte, so the file may be damaged" }
}
