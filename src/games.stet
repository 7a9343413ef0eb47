// Finds the games in PBN text, and leaves their deals unparsed. A game is PBN's word for a board's
// record, which ends at a blank line.
import masks
import ./syntax { blanks, marks, name_letters, past_escape, past_string, quoted_value }

// In PBN, "#" stands for the value in the game before.
pub type Numbering = given(u32) | same | next

pub type DealTag = quoted | unquoted | absent

// `line` is where the Deal tag is, or else the Board tag.
pub data Game { numbering: Numbering, deal: DealTag, line: Int }

// `values` has each game's deal as it's written, or nothing if it has none in quotes.
pub data Games { list: List<Game> = [], values: List<[u8]> = [], unclosed_comment: Int? = none }

// A tag's value is none if it isn't in quotes.
data Tag { line: Int, value: [u8]? }

data Tags { board: Tag? = none, deal: Tag? = none }

pub fn find_games(bytes: [u8]) -> Games {
  text = bytes.strip_prefix("\u{feff}") else bytes
  var games = Games {}, tags = Tags {}, line = 1, at = past_escape(text, 0)
  loop {
    at += text[at..].find_in(marks) else break
    mark = text[at]
    at += 1
    match mark {
      '\n' => {
        (size, lines) = other_lines(text[at - 1..])
        line += lines + 1
        at = text.skip(at + size, blanks)
        if text.get(at) == '\n' { games.add(replace(edit tags, Tags {})) }
        at = past_escape(text, at)
      }
      ';' => at += text[at..].find_or_end('\n')
      '"' => at = past_string(text, at)
      '{' => {
        size = text[at..].find('}') else {
          games.unclosed_comment = line
          break
        }

        line += text[at..at + size].count(byte => byte == '\n')
        at += size
      }
      else => {
        name_start = text.skip(at, blanks)
        at = text.skip(name_start, name_letters)
        name = text[name_start..at]

        // A second tag of one kind also begins a game, for files that lack the blank lines.
        if name.equals_no_case_ascii("Board") {
          if tags.board is not none { games.add(replace(edit tags, Tags {})) }
          tags.board = Tag { line, value: quoted_value(text, at) }
        } else if name.equals_no_case_ascii("Deal") {
          if tags.deal is not none { games.add(replace(edit tags, Tags {})) }
          tags.deal = Tag { line, value: quoted_value(text, at) }
        }
      }
    }
  }

  games.add(tags)
  games
}

fn Games.add(edit self, tags: Tags) {
  from tags

  tag = tags.deal else tags.board else return
  deal: DealTag = if tags.deal is none {
    :absent
  } else if tag.value is none {
    :unquoted
  } else {
    :quoted
  }

  @list.push(Game { numbering: numbering_of(tags.board?.value else ""), deal, line: tag.line })
  @values.push(tags.deal?.value else "")
}

fn numbering_of(value: [u8]) -> Numbering {
  if value == "#" { return :same }
  digits = value.trim().parse_digits(10) else return :next
  :given(u32.of(digits) else return :next)
}

// Measures the whole lines that can be skipped, in bytes and in lines, after the line break that
// `text` begins with. Most of a file is such lines. Strings and comments end with their line, apart
// from those in braces, so a line only matters if it may be blank, or have a brace, a Board tag or
// a Deal tag.
simd fn other_lines(text: [u8]) -> (Int, Int) {
  var at: Size = 0, last_break = 0, breaks = 0
  while at + 32 + 5 <= text.size {
    block = text[at..at + 32 + 5]
    stops = masks.bitmask_x32(k => may_matter(block[k], block[k + 1], block[k + 3], block[k + 5]))

    // This keeps the line breaks up to and including the first stop.
    found = masks.bitmask_x32(k => block[k] == '\n') & (stops ^ (stops -% 1))
    if found != 0 { last_break = at + 31 - found.leading_zeros() }
    breaks += found.count_ones()
    if stops != 0 { break }
    at += 32
  }

  (last_break, max(breaks - 1, 0))
}

// Takes a byte and those 1, 3 and 5 places after it, which tell "[Deal " from "[Dealer", "[Date"
// and "[Declarer". A false alarm only costs time.
inline fn may_matter(byte: u8, next: u8, third: u8, fifth: u8) -> Bool {
  may_be_deal = ((next | 0x20) == 'd') & ((third | 0x20) == 'a') & ((fifth | 0x20) != 'e')
  may_be_tag = may_be_deal | ((next | 0x20) == 'b') | (next <= ' ')
  (byte == '{') | ((byte == '[') & may_be_tag) | ((byte == '\n') & (next <= ' '))
}
