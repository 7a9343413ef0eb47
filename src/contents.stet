// What a file of deals holds, whatever its format.
import ./deal { Deal }

const digits = ascii_set("0123456789")

// What a file's locations are counted in, from 1.
pub type Unit = line | record

// `location` is the line or the record that has the deal.
pub data Board { number: Int, location: Int, deal: Deal }

// Something that couldn't be read, and so wasn't checked.
pub data Problem { location: Int, message: Text, cause: Cause = :damage }

// A text in the wrong encoding, such as UTF-16, may be sound in itself.
pub type Cause = damage | encoding

pub data Contents { boards: List<Board> = [], problems: List<Problem> = [] }

// Numbers a board by its label. A number that's too large for a u32 counts as none.
pub fn first_number(label: [u8]) -> u32? {
  start = try label.find_in(digits)
  u32.of(try label[start..label.skip(start, digits)].parse_digits(10))
}
