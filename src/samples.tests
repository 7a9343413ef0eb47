// Makes deals and files for the tests. The deals are likely to repeat each other, or nearly to.
import random
import ./cards { Layout }
import ./changes { Equivalence }
import ./contents { Board }
import ./deal { Deal }
import ./kept { Goal, Request }
import ./model { PlainDeal, PlainRules }
import ./notation
import ./repeats { BoardSet, Placed, ShownFile }

pub const exact_only = Equivalence { rotates_seats: true, exchanges_suits: true, low_ranks: 0 }

pub fn keeping(goal: Goal) -> Request { Request { goal, equivalence: exact_only } }

fn checked(plain: PlainDeal) -> Deal {
  notation.parse_deal(plain.written()) catch e { panic("a sample was refused: {e}") }
}

pub fn packed(plain: PlainDeal) -> Layout { checked(plain).layout }

// Numbers the boards from 1, with one on each line.
pub fn boards(deals: [PlainDeal]) -> List<Placed> {
  List.filled_by(deals.size, at => Placed {
    position: at,
    board: Board { number: at + 1, location: at + 1, deal: checked(deals[at]) },
  })
}

pub fn board_set(name: Str, take boards: List<Placed>) -> BoardSet {
  BoardSet { file: ShownFile { name, unit: :line }, boards }
}

pub fn plain_rules(equivalence: Equivalence) -> PlainRules {
  PlainRules {
    rotates_seats: equivalence.rotates_seats,
    exchanges_suits: equivalence.exchanges_suits,
    low_ranks: equivalence.low_ranks,
  }
}

// One deal in three is symmetric, with each suit a rotation of the spades, so that several changes
// fit it and its standard form has ties.
pub fn base_deal(seed: u64) -> PlainDeal {
  shuffled = model.shuffled_deal(seed)
  if seed % 3 != 0 { return shuffled }
  PlainDeal { owners: List.filled_by(52, card => (shuffled.owners[card % 13] + card / 13) % 4) }
}

// Each of these happens half the time: seats rotate, suits are exchanged, and some cards change
// hands. Those are either any two, which seldom keeps the shape, or a suit's lowest few, which
// does.
pub fn disguised(original: PlainDeal, edit rng: random.Rng) -> PlainDeal {
  changes = model.plain_changes(rng.below(2) == 0, rng.below(2) == 0)
  var changed = original.changed(changes[rng.below(changes.size)])
  if rng.below(2) == 0 {
    ranks = 1 + rng.below(13)
    (first, second) = (13 * rng.below(4), 13 * rng.below(4))
    if rng.below(2) == 0 {
      changed.owners.swap(first + rng.below(ranks), second + rng.below(ranks))
    } else {
      for two in [first, second] { rng.shuffle(edit changed.owners[two..two + ranks]) }
    }
  }

  changed
}

// Up to eight disguises of just three deals, which mostly come round in order, so as to form runs.
pub fn related_deals(seed: u64, edit rng: random.Rng) -> List<PlainDeal> {
  var deals = List<PlainDeal>()
  for at in 0..rng.below(9) {
    which = if rng.below(4) == 0 { rng.below(3) } else { at % 3 }
    deals.push(disguised(base_deal(seed +% u64(which)), edit rng))
  }

  deals
}

pub fn deal_tag(seed: u64) -> Text { "[Deal \"{model.shuffled_deal(seed).written()}\"]" }

// A game as a dealing program exports it, with a double-dummy table if `has_table`.
pub fn exported_game(number: Int, deal: PlainDeal, has_table: Bool) -> Text {
  var text = """
    [Event "Monday pairs"]
    [Date "2026.01.05"]
    [Board "{number}"]
    [North "A. Player"]
    [South "B. Partner"]
    [Dealer "N"]
    [Vulnerable "None"]
    [Deal "{deal.written(number % 4)}"]
    [Declarer ""]

    """
  if has_table {
    text.add("[OptimumResultTable \"Declarer;Denomination\\2R;Result\\2R\"]\n")
    text.add("N NT  7\n".repeat(20))
  }

  text + "\n"
}

// These shuffles' deals, numbered from 1, with `between` after each game. A file of results has a
// game for each of several `tables`, and a double-dummy table in every third game.
pub fn export_of(seeds: [u64], tables: Int = 1, between: Str = "") -> List<u8> {
  games = List.filled_by(seeds.size * tables, at => {
    deal = model.shuffled_deal(seeds[at / tables])
    exported_game(at / tables + 1, deal, tables > 1 and at % 3 == 0) + between
  })

  games.join("").into_bytes()
}

// This has enough comments that it's read a window at a time.
pub fn large_export(seeds: [u64]) -> List<u8> {
  export_of(seeds, between: "; {"-".repeat(997)}\n".repeat(300 / seeds.size))
}

// A dealing machine's record, with each hand in any order, and then any bytes.
pub fn machine_record(deal: PlainDeal, size: Int, edit rng: random.Rng) -> List<u8> {
  var record = List<u8>()
  for seat in 0..3 {
    var hand = List.filled_by(52, card => card).filter(card => deal.owners[card] == seat)
    rng.shuffle(edit hand)
    for card in hand {
      record.extend((13 * (card / 13) + 13 - card % 13).zero_pad(2))
    }
  }

  record + List.filled_by(size - record.size, _ => u8(rng.below(256)))
}

// The value of a LIN deal, with its suits and ranks in any order and either case.
pub fn lin_deal(deal: PlainDeal, edit rng: random.Rng) -> Text {
  var hands = List<Text>()
  for seat in [2, 3, 0, 1] {
    var hand = "", suits = [0, 1, 2, 3]
    rng.shuffle(edit suits)
    for suit in suits {
      var ranks =
        List.filled_by(13, rank => rank).filter(rank => deal.owners[13 * suit + rank] == seat)
      rng.shuffle(edit ranks)
      if not ranks.is_empty() or rng.below(2) == 0 { hand.push_char(Char("SHDC"[suit])) }
      for rank in ranks { hand.push_char(Char("23456789TJQKA"[rank])) }
    }

    hands.push(if rng.below(4) == 0 { hand.lower_ascii() } else { hand })
  }

  "{rng.below(10)}{hands[..3].join(",")}" + ["", ",", ",{hands[3]}"][rng.below(3)]
}

// A file's lines, and the deals that its writer put in it.
pub data RemarkedFile { lines: List<Text> = [], deals: List<Layout> = [] }

// Up to six games, among remarks that look like tags, comments and strings. One file in three has
// no Board tags.
pub fn remarked_games(edit rng: random.Rng) -> RemarkedFile {
  var written = RemarkedFile {}
  has_board_tags = rng.below(3) > 0
  for number in 1..=1 + rng.below(6) {
    dealt = model.shuffled_deal(u64(rng.below(1000)))
    written.lines.extend(remarks(edit rng))
    if has_board_tags { written.lines.push("[Board \"{number}\"]") }
    written.lines.extend(remarks(edit rng))
    written.lines.push("[Deal \"{dealt.written(number % 4)}\"]")
    written.lines.extend(remarks(edit rng))
    if rng.below(2) == 0 { written.lines.push("") }
    written.deals.push(packed(dealt))
  }

  written
}

fn remarks(edit rng: random.Rng) -> List<Text> {
  quoted = deal_tag(1000)
  choices: List<List<Text>> = [
    ["% PBN 2.1"],
    [`% a { and a "`],
    [" % {quoted}"],
    [`; a { and a "`],
    ["[Result \"9\"] ; {quoted}"],
    [`[Event "the \"{\" cup; day 1"]`],
    [`[Site "C:\"]`],
    [`[Event "unclosed]`],
    [`"Smith {" 55%`],
    [`{ 3NT; "cold }`],
    [`{ A good deal [see board 2]`, "", `% for { South }`],
    ["\{ Like", quoted, "}"],
  ]
  var lines = List<Text>()
  for _ in 0..rng.below(3) { lines.extend(choices[rng.below(choices.size)]) }
  lines
}

// Ends the lines with LF, CR LF or CR, or with a mixture of those.
pub fn RemarkedFile.text(self, edit rng: random.Rng) -> Text {
  ends: List<Text> = ["\n", "\r\n", "\r"]
  style = rng.below(4)
  @lines.map(line => line + ends[if style < 3 { style } else { rng.below(3) }]).join("")
}

// Writes ASCII text in UTF-8, UTF-16 or UTF-32, in either byte order, and maybe after a mark.
pub fn encoded(text: Str, edit rng: random.Rng) -> List<u8> {
  (width, is_big_endian, has_mark) =
    ([1, 1, 2, 4][rng.below(4)], rng.below(2) == 0, rng.below(2) == 0)
  if width == 1 {
    return concat([if has_mark { "\u{feff}" } else { "" }, text])
  }

  var units = text.bytes.map(byte => u32(byte))
  if has_mark { units.insert(0, 0xfeff) }
  units.flat_map(unit => {
    bytes = unit.le_bytes()
    if is_big_endian { bytes[..width].reversed() } else { copy bytes[..width] }
  })
}

const damage: List<Text> = [
  "\n",
  "\n\n",
  "\n \r\n",
  "\r",
  "[\u{0}",
  "[\u{0}E\u{0}",
  "\u{0}".repeat(100),
  " ",
  "\"",
  "\\",
  "\{",
  "}",
  "\{ note }",
  ";",
  "%",
  "[",
  "#",
  "0",
  "9999999999",
  "\u{feff}",
  "\n[Board \"7\"]\n",
  "[ board\"#\"]",
  "\n[Deal \"#\"]\n",
  "[\tDeal \"\"]",
  "[Site \"C:\\\"] [Deal \"",
  "\n[Play \"N\"]\n",
]

// Up to `most_games` exported games, some of them played at several tables, with a little damage.
// Most of it is close to a Board or a Deal tag, where it's likeliest to matter.
pub fn damaged_export(edit rng: random.Rng, most_games: Int) -> List<u8> {
  require most_games > 0

  var written = if rng.below(2) == 0 { "% PBN 2.1\n" } else { "" }, number = 1
  for _ in 0..=rng.below(most_games) {
    written.add(exported_game(number, model.shuffled_deal(u64(number % 5)), rng.below(3) == 0))
    number += Int(rng.below(4) > 0)
  }

  var text = match rng.below(3) {
    0 => written.into_bytes()
    1 => written.replace("\n", "\r\n").into_bytes()
    else => with_other_line_ends(written, edit rng)
  }

  tags = text.find_all_bytes("[Board ") + text.find_all_bytes("[Deal ")
  for _ in 0..rng.below(4) {
    near_tag = tags[rng.below(tags.size)] + rng.below(if rng.below(2) == 0 { 12 } else { 80 })
    at = if rng.below(4) == 0 or near_tag >= text.size { rng.below(text.size) } else { near_tag }
    piece = damage[rng.below(damage.size)]
    replaced = if rng.below(2) == 0 { 0 } else { text[at..].first_items(piece.size).size }
    text.replace_range(at, at + replaced, copy piece.bytes)
  }

  if rng.below(4) == 0 { text.truncate(rng.below(text.size)) }
  text
}

// Takes text whose lines end with LF, and ends them with CR LF, CR CR LF or CR, or with a mixture.
pub fn with_other_line_ends(text: [u8], edit rng: random.Rng) -> List<u8> {
  ends: List<Text> = ["\r", "\r\n", "\r\r\n", "\n"]
  style = rng.below(5)
  var changed = List<u8>()
  for byte in text {
    if byte != '\n' {
      changed.push(byte)
    } else if changed.last() == '\r' {
      changed.push('\r')  // An LF here would be part of the line end before.
    } else {
      changed.extend(ends[if style < 3 { style } else { rng.below(4) }])
    }
  }

  changed
}
