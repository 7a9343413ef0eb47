// What the vector searches establish of the text that they pass over.
part of games

// Judging by those 1, 3 and 5 places after it, this byte opens no brace, Board tag or Deal tag, and
// no blank line if those matter.
spec fn is_quiet_byte(byte: u8, next: u8, third: u8, fifth: u8, do_blanks_matter: Bool) -> Bool {
  match byte {
    '{' => false
    '\n' => not do_blanks_matter or next > ' '
    '[' => next > ' '
      and not (third.lower_ascii() == 'a'
        and (next.lower_ascii() == 'b' and fifth.lower_ascii() == 'd'
          or next.lower_ascii() == 'd' and fifth != 'e' and fifth != 'E'))
    else => true
  }
}

spec fn is_quiet_at(text: [u8], at: Int, do_blanks_matter: Bool) -> Bool {
  0 <= at < text.size - 5
    and is_quiet_byte(text[at], text[at + 1], text[at + 3], text[at + 5], do_blanks_matter)
}

spec fn is_quiet(text: [u8], start: Int, end: Int, do_blanks_matter: Bool) -> Bool {
  every at in start..end { is_quiet_at(text, at, do_blanks_matter) }
}

spec fn describe(block: [u8], stops: u64, breaks: u64, do_blanks_matter: Bool) -> Bool {
  block.size == block_reach and every k in 0..64 {
    (has_bit(stops, k) or is_quiet_at(block, k, do_blanks_matter))
      and has_bit(breaks, k) == (block[k] == '\n')
  }
}

spec fn ones_below(mask: u64, count: Int) -> Int {
  opaque

  if 0 <= count < 64 {
    (mask & ~(u64.max_value() <<% count)).count_ones()
  } else {
    mask.count_ones()
  }
}

proof fn one_more_bit(mask: u64, count: Int) {
  require 0 <= count < 64
  claim ones_below(mask, count + 1) == ones_below(mask, count) + Int(has_bit(mask, count))
}

proof fn mask_counts_breaks(text: [u8], start: Int, mask: u64, count: Int) {
  require 0 <= start, 0 <= count <= 64, start + count <= text.size
  require every k in 0..count { has_bit(mask, k) == (text[start + k] == '\n') }
  decreases count
  claim ones_below(mask, count) == breaks_in(text[start..start + count])

  if count > 0 {
    mask_counts_breaks(text, start, mask, count - 1)
    one_more_bit(mask, count - 1)
  }
}

// From `skipped` bytes into the block at `start`, there are `size` with no stop.
proof fn block_is_passed(
  text: [u8],
  start: Int,
  skipped: Int,
  stops: u64,
  breaks: u64,
  size: Int,
  do_blanks_matter: Bool,
) {
  require 0 <= start, start + block_reach <= text.size, 0 <= skipped < 64
  require describe(text[start..start + block_reach], stops, breaks, do_blanks_matter)
  require 0 <= size <= min((stops >> skipped).trailing_zeros(), 64 - skipped)
  claim is_quiet(text, start + skipped, start + skipped + size, do_blanks_matter)
  claim ones_below(breaks >> skipped, size)
    == breaks_in(text[start + skipped..start + skipped + size])

  prove every at in start + skipped..start + skipped + size {
    is_quiet_at(text[start..start + block_reach], at - start, do_blanks_matter)
  }

  mask_counts_breaks(text, start + skipped, breaks >> skipped, size)
}

proof fn up_to_first_stop(stops: u32) {
  claim every k in 0..32 {
    has_bit32(stops ^ (stops -% 1), k) == (k <= stops.trailing_zeros())
  }
}

proof fn last_break_is_found(text: [u8], start: Int, found: u32, seen: Int) {
  require 0 <= start, 0 <= seen <= 32, start + 32 <= text.size
  require every k in 0..32 {
    has_bit32(found, k) == (k < seen and text[start + k] == '\n')
  }

  spec last = start + 31 - found.leading_zeros()
  claim breaks_in(text[..start + seen]) == breaks_in(text[..start]) + found.count_ones()
  claim found == 0
    or start <= last < start + seen
      and text[last] == '\n'
      and breaks_in(text[..last]) + 1 == breaks_in(text[..start + seen])

  mask_counts_breaks(text, start, u64(found), seen)
  no_more_ones(found, seen)
  if found != 0 {
    prove has_bit32(found, last - start)

    prove breaks_in(text[last + 1..start + seen]) == 0
  }
}

proof fn no_more_ones(found: u32, seen: Int) {
  require 0 <= seen <= 32, every k in 0..32 { k < seen or not has_bit32(found, k) }
  claim ones_below(u64(found), seen) == found.count_ones()
}
