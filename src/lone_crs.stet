// Old Macs end their lines with a CR alone. Those are turned into LFs before a PBN or LIN file is
// read, so that only an LF ends a line from then on. Every byte keeps its place.
import masks

const crs = ascii_set("\r")
const before_lf = ascii_set("\r\u{0}")

// In UTF-16 or UTF-32, zero bytes stand between a CR and its LF.
fn begins_with_lf(rest: [u8]) -> Bool { rest is ['\n', ..] | [0, '\n', ..] | [0, 0, 0, '\n', ..] }

// One or more CRs just before an LF are part of its line end.
spec fn is_alone(text: [u8], at: Int) -> Bool {
  0 <= at < text.size and text[at] == '\r' and not begins_with_lf(text[text.skip(at, crs)..])
}

pub spec fn as_lfs(text: [u8]) -> [u8] {
  opaque

  claim result.size == text.size
  claim every at, byte in text {
    result[at] == if is_alone(text, at) { '\n' } else { byte }
  }

  range_list(0, text.size).map(at => if is_alone(text, at) { '\n' } else { text[at] })
}

// Returns none if the text will do as it is.
pub fn replaced(text: [u8]) -> List<u8>? {
  claim (result else text) == as_lfs(text)

  if not may_have_any(text) { return none }
  var changed = copy text, at = 0
  while text[at..].find('\r') is some(offset) {
    invariant every i in 0..text.size {
      changed[i] == if i < at { as_lfs(text)[i] } else { text[i] }
    }

    start = at + offset
    at = text.skip(start, crs)
    if not begins_with_lf(text[at..]) { changed[start..at].fill('\n') }
  }

  changed
}

// Leaves off the end of a window if only the bytes after it can tell whether a CR there is alone.
pub fn settled(window: [u8]) -> [u8] {
  claim result.is_prefix_of(window) and is_settled(result)

  window.trim_end_chars(before_lf)
}

pub spec fn is_settled(text: [u8]) -> Bool {
  text.size == 0 or not before_lf.has(text[text.size - 1])
}

// A settled window has the line ends that it has in its file.
pub proof fn start_is_alike(window: [u8], text: [u8]) {
  require window.is_prefix_of(text), is_settled(window)
  claim as_lfs(window).is_prefix_of(as_lfs(text))
}

// So has the rest of a file, from any place on.
pub proof fn rest_is_alike(text: [u8], start: Int) {
  require 0 <= start <= text.size
  claim as_lfs(text[start..]) == as_lfs(text)[start..]
}

spec fn is_followed_well(text: [u8], at: Int) -> Bool {
  text.get(at) != '\r' or text.get(at + 1) is some('\r' | '\n')
}

simd fn may_have_any(text: [u8]) -> Bool {
  claim result or every at in 0..text.size { is_followed_well(text, at) }

  var at: Size = 0
  while at + 64 < text.size {
    block = text[at..at + 65]
    if masks.bitmask_x64(k => may_be_alone(block[k], block[k + 1])) != 0 { return true }
    at += 64
  }

  for next in at + 1..text.size {
    if may_be_alone(text[next - 1], text[next]) { return true }
  }

  text.last() == '\r'
}

// Of CRs in a row, only the last has to be looked at.
inline fn may_be_alone(byte: u8, next: u8) -> Bool {
  (byte == '\r') & (next != '\n') & (next != '\r')
}

expect replaced("a\rb\r\r\n\n\r\rc\r \r\n\r") == "a\nb\r\r\n\n\n\nc\n \r\n\n".bytes
expect replaced(each("", "a\n", "a\r\n\r\r\n")) is none
