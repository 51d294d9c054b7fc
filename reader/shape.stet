// The fast way to read a short entry. A source has few shapes, such as 0.000,00- and 00,00, so each
// is worked out once, and every later entry of that shape takes a few vector instructions.

import masks
import ./layout { Layout }

pub const row_size = 32

// An entry with spaces after it, which don't change its meaning. There's always at least one.
pub type Row = [u8; row_size]

// An entry with every digit replaced by 0. It has all that a Layout depends on.
pub data Shape { bytes: Row, starts_with_zero: Bool }

// `size` has to be less than `row_size`, and `window` may have anything after the entry.
pub inline fn row_of(window: [u8], size: u8) -> Row {
  require window.size >= row_size

  var row = [u8(0); row_size]
  for k in 0..row_size { row[k] = window[k] }
  for k in 0..row_size {
    row[k] = if u8(k) < size { row[k] } else { ' ' }
  }

  row
}

pub inline fn of_row(row: Row) -> Shape {
  var bytes = [u8(0); row_size]
  for k in 0..row_size {
    bytes[k] = if row[k] is '0'..='9' { '0' } else { row[k] }
  }

  digits = masks.bitmask_x32(k => bytes[k] == '0')
  first_digit = digits & (0 -% digits)
  Shape { bytes, starts_with_zero: (first_digit & zeros_in(row)) != 0 }
}

inline fn zeros_in(row: Row) -> u32 { masks.bitmask_x32(k => row[k] == '0') }

pub inline fn Shape.equals(self, other: Shape) -> Bool {
  (masks.bitmask_x32(k => @bytes[k] == other.bytes[k]) == 0xffff_ffff)
    & (@starts_with_zero == other.starts_with_zero)
}

// The top bits are the well mixed ones.
pub inline fn Shape.hash(self) -> u64 {
  (@bytes.load_le64(0) +% u64(@starts_with_zero)) *% 0x9e37_79b9_7f4a_7c15
    +% @bytes.load_le64(8) *% 0xc2b2_ae3d_27d4_eb4f
    +% @bytes.load_le64(16) *% 0x1656_67b1_9e37_79f9
    +% @bytes.load_le64(24) *% 0xd6e8_feb8_6659_fd93
}

const max_digits = 16

// Where the digits are in every entry of one shape.
pub data Gather {
  // The position of each digit of the cents, most significant first. A digit that isn't written
  // comes from the row's last byte, which is a space.
  positions: [u8; max_digits],

  // A bit for each digit that is worth less than a cent.
  below_cent: u32,
}

// Returns none if the amount has too many digits.
pub fn gather_for(layout: Layout) -> Gather? {
  require layout.end < row_size

  var gather = Gather { positions: [row_size - 1; max_digits], below_cent: 0 }
  var place = max_digits - 2
  for at in reverse layout.start..layout.decimal_at {
    if not layout.entry[at].is_digit() { continue }
    if place == 0 { return none }
    place -= 1
    gather.positions[place] = u8(at)
  }

  for at in layout.decimal_at + 1..layout.end {
    fraction_place = max_digits - 2 + (at - layout.decimal_at - 1)
    if fraction_place < max_digits {
      gather.positions[fraction_place] = u8(at)
    } else {
      gather.below_cent |= u32(1) << at
    }
  }

  gather
}

pub inline fn Gather.is_whole_cents(self, row: Row) -> Bool { (@below_cent & ~zeros_in(row)) == 0 }

pub inline fn Gather.magnitude(self, row: Row) -> Int {
  // The low four bits of a digit are its value, and those of a space are 0.
  var digits = [u8(0); max_digits]
  for k in 0..max_digits { digits[k] = row[Int(@positions[k] & 31)] & 15 }
  eight_digits(digits.load_le64(0)) * 100_000_000 + eight_digits(digits.load_le64(8))
}

// Joins neighboring digits, then pairs, then fours. The lowest byte is the most significant digit.
inline fn eight_digits(digits: u64) -> Int {
  pairs = ((digits *% (10 * 0x100 + 1)) >> 8) & 0x00ff_00ff_00ff_00ff
  fours = ((pairs *% (100 * 0x1_0000 + 1)) >> 16) & 0x0000_ffff_0000_ffff
  Int((fours *% (10_000 * 0x1_0000_0000 + 1)) >> 32)
}
