// The numbers of the planned boards that are to be checked.

// Both ends are included.
pub data BoardRange { from: Size, to: Size } where from <= to

BoardRange is Shown {
  fn text(self) -> Text { "{@from}-{@to}" }
}

pub BoardRange is FromText {
  misfit = "must be a whole number, or FROM-TO with FROM no greater than TO"

  fn read(text: Str) -> BoardRange? {
    (first, rest) = text.cut('-')
    last = rest else first

    // An end may have any number of digits. One that's clamped is still beyond every board.
    (from, to) = (try first.bytes.parse_size_clamped(), try last.bytes.parse_size_clamped())
    if magnitude(first) > magnitude(last) { return none }
    BoardRange { from, to }
  }
}

pub fn BoardRange.has(self, number: Int) -> Bool { @from <= number <= @to }

// With no range, every board is chosen.
pub spec fn is_chosen(number: Int, range: BoardRange?) -> Bool {
  if range is some(ends) { not (number < ends.from or number > ends.to) } else { true }
}

// Orders whole numbers, however large.
fn magnitude(digits: Str) -> (Int, Str) {
  significant = digits.trim_start_chars("0")
  (significant.size, significant)
}
