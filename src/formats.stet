// The kinds of file that hold deals, which are told apart by their names' endings.
import ./contents { Contents, Unit }
import ./flaws { WholeFile }
import ./lin
import ./pbn
import ./pbn_rules
import ./records
import ./zero_bytes

// A deal is checked in the first of its twins, in this order, that chooses it.
pub table Format | ending: Str | unit: Unit {
  pbn            | ".pbn"      | :line
  lin            | ".lin"      | :line
  dup            | ".dup"      | :record
  bri            | ".bri"      | :record
}

pub fn is_deal_file(name: Str) -> Bool { by_ending(name) is not none }

// A file with any other ending is only read if it's named outright.
pub fn of(name: Str) -> Format { by_ending(name) else :pbn }

fn by_ending(name: Str) -> Format? {
  Format.all.first_where(format => name.bytes.ends_with_no_case_ascii(format.ending))
}

pub fn Format.parse_file(self, bytes: [u8]) -> WholeFile {
  // The file has its reader's boards and problems. In PBN a zero byte is always a problem too, and
  // changes nothing else.
  claim last Format.contents_of(self, bytes) returned found
    and result.boards == found.boards
    and flaws.begin_with(result.flaws, found.problems)
    and if self is :pbn and bytes.has(0) {
      result.flaws.any(flaw => flaw is :problem(_))
    } else {
      found.boards.is_empty() and found.problems.is_empty()
        or result.flaws.size == found.problems.size
    }

  contents = @contents_of(bytes)
  WholeFile(contents, if self is :pbn { zero_bytes.find(bytes, 1) } else { none })
}

fn Format.contents_of(self, bytes: [u8]) -> Contents {
  claim if self is :pbn { pbn_rules.agree(result, pbn_rules.reading_of(bytes)) }

  match self {
    :pbn => pbn.parse_games(bytes)
    :lin => lin.parse_file(bytes)
    :dup => records.parse_file(bytes, 156)
    :bri => records.parse_file(bytes, 128)
  }
}

expect ["a.LIN", "a.pbn.Dup", ".bri", "a.lin.txt", "a.lin/b", "berlin"].map(name => of(name))
  == [:lin, :dup, :bri, :pbn, :pbn, :pbn]
