// The kinds of file that hold deals, which are told apart by their names' endings.
import ./lin
import ./contents { Contents, Unit }
import ./pbn
import ./records

// A deal is checked in the first of its twins, in this order, that chooses it.
pub table Format | ending: Str | unit: Unit {
  pbn            | ".pbn"      | :line
  lin            | ".lin"      | :line
  dup            | ".dup"      | :record
  bri            | ".bri"      | :record
}

pub fn is_deal_file(name: Str) -> Bool { by_ending(name) is not none }

// A file with any other ending is only read if it's named outright.
pub fn of(name: Str) -> Format { by_ending(name) else :pbn }

fn by_ending(name: Str) -> Format? {
  Format.all.first_where(format => name.bytes.ends_with_no_case_ascii(format.ending))
}

pub fn Format.parse_file(self, bytes: [u8]) -> Contents {
  match self {
    :pbn => pbn.parse_file(bytes)
    :lin => lin.parse_file(bytes)
    :dup => records.parse_file(bytes, 156)
    :bri => records.parse_file(bytes, 128)
  }
}

expect ["a.LIN", "a.pbn.Dup", ".bri", "a.lin.txt", "a.lin/b", "berlin"].map(name => of(name))
  == [:lin, :dup, :bri, :pbn, :pbn, :pbn]
