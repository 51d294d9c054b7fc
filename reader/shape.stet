// The fast way to read a short entry. A source has few shapes, such as 0.000,00- and 00,00, so each
// is worked out once, and every later entry of that shape takes a few vector instructions.

part proofs/shape

import masks
import ./bits { equal_if_same_bits, count_ones_counts, ones_count_items, take_first }
import ./digits {
  digit_is_at_its_rank, digits_of, every_digit_has_a_rank, leading, rank, same_rank, value_at,
  worth,
}

pub const row_size = 64
pub const max_digits = 16

// An entry with spaces after it, which don't change its meaning. There's always at least one.
pub type Row = [u8; row_size]

// The digits of a number of cents, most significant first. The low four bits of each are its value.
pub type Digits = [u8; max_digits]

pub spec fn is_row_of(entry: [u8], row: Row) -> Bool {
  entry.size < row_size and every k in 0..row_size { row[k] == (entry.get(k) else ' ') }
}

pub inline fn row_of(entry: [u8]) -> Row {
  require entry.size < row_size
  claim is_row_of(entry, result)

  var row = [u8(' '); row_size]
  row[..entry.size].copy_from(entry)
  row
}

// The entry is the first `size` bytes of `window`. Without AVX-512, this is far faster than row_of.
pub inline fn row_in(window: [u8], size: u8) -> Row {
  require window.size == row_size and size < row_size
  claim is_row_of(window[..size], result)

  var row = [u8(0); row_size]
  for k in 0..row_size { row[k] = window[k] }
  for k in 0..row_size {
    row[k] = if u8(k) < size { row[k] } else { ' ' }
  }

  row
}

inline fn digits_in(row: Row) -> u64 {
  claim every k in 0..row_size { has_bit(result, k) == row[k].is_digit() }

  masks.bitmask_x64(k => row[k] is '0'..='9')
}

// Tells apart the shapes that one client writes, by two bits for each byte. Every digit has one of
// the bits 0x14, as do a minus and the D of DR, but a plus and the C of CR don't. The top bits of a
// hash are the well mixed ones.
pub inline fn quick_hash(row: Row) -> u64 {
  masks.bitmask_x64(k => (row[k] & 0x14) != 0) *% 0x9e37_79b9_7f4a_7c15
    +% masks.bitmask_x64(k => row[k] -% '!' > '/' - '!') *% 0xc2b2_ae3d_27d4_eb4f
}

// The rows that have one Layout, and a whole number of cents.
pub type Shape {
  // Each byte is from `low` to `low + span`.
  pub readonly low: Row,
  span: Row,

  // Where the Digits are. One that isn't written comes from the row's last byte, which is a space.
  positions: [u8; max_digits] = [row_size - 1; max_digits],

  // A bit for each digit that's worth less than a cent, and so has to be 0.
  below_cent: u64 = 0,
}

// Whether a row's bytes are the lowest of their shape, and the spans let in no other shape's.
pub spec fn Shape.is_tight(self) -> Bool {
  opaque
  lone = lone_digit_at(digits_in(@low))
  every k in 0..row_size {
    (low, span, is_below_cent) = (@low[k], @span[k], has_bit(@below_cent, k))
    if not low.is_digit() {
      span == 0 and not is_below_cent
    } else if k == lone {
      ((low == '0' and span == 0) or (low == '1' and span == 8)) and not is_below_cent
    } else {
      low == '0' and span == if is_below_cent { 0 } else { 9 }
    }
  }
}

// Whether `low` is the row with zeros for its digits, but with a 1 for a lone one that isn't 0.
pub spec fn is_outline_of(row: Row, low: Row) -> Bool {
  lone = lone_digit_at(digits_in(row))
  every k in 0..row_size {
    low[k]
      == if not row[k].is_digit() { row[k] } else if k == lone { min(row[k], '1') } else { '0' }
  }
}

// Whether the shape knows where its digits are, if `whole_count` are before the decimal mark.
pub spec fn Shape.is_placed(self, whole_count: Int) -> Bool {
  opaque
  0 <= whole_count <= max_digits - 2 and @is_placed_up_to(row_size, whole_count)
}

spec fn Shape.is_placed_up_to(self, end: Int, whole_count: Int) -> Bool {
  require 0 <= end <= row_size

  first_place = max_digits - 2 - whole_count
  (every place in 0..max_digits {
    at = Int(@positions[place])
    if 0 <= place - first_place < rank(@low, end) {
      at < row_size and @low[at].is_digit() and rank(@low, at) == place - first_place
    } else {
      at == row_size - 1
    }
  })
    and every k in 0..row_size {
      has_bit(@below_cent, k)
        == (k < end and @low[k].is_digit() and rank(@low, k) >= whole_count + 2)
    }
}

pub spec fn Shape.has_no_places(self) -> Bool {
  @below_cent == 0 and every place in 0..max_digits { @positions[place] == row_size - 1 }
}

// Where a digit stands alone before three or more others, or 64 if the first one doesn't.
inline fn lone_digit_at(digits: u64) -> u8 {
  claim result <= row_size
  claim result == row_size
    or (has_bit(digits, result) and every k in 0..Int(result) { not has_bit(digits, k) })

  first_digit = digits & (0 -% digits)
  lone_digit = if digits.count_ones() > 3 { first_digit & ~(digits >> 1) } else { 0 }

  // Without this step, the search is too long for a caller's proof.
  prove lone_digit == 0
    or (digits != 0 and lone_digit.trailing_zeros() == masks.first_set_bit(digits)) by bits
  u8(lone_digit.trailing_zeros())
}

// Any digit can stand for any other, except where a lone 0 would be the first group, as in 0,125.
pub inline fn of_row(row: Row) -> Shape {
  claim is_outline_of(row, result.low) and result.is_tight() and result.has_no_places()

  lone_at = lone_digit_at(digits_in(row))
  var low = [u8(0); row_size], span = [u8(0); row_size]
  for k in 0..row_size {
    is_digit = row[k] is '0'..='9'
    lone_span: u8 = if row[k] == '0' { 0 } else { 8 }
    low[k] = if u8(k) == lone_at { min(row[k], '1') } else if is_digit { '0' } else { row[k] }
    span[k] = if u8(k) == lone_at { lone_span } else if is_digit { 9 } else { 0 }
  }

  proof equal_if_same_bits(digits_in(row), digits_in(low))
  Shape { low, span }
}

// Notes where the digits are. Returns false if there are too many.
pub inline fn Shape.place_digits(edit self, decimal_at: Size) -> Bool {
  require decimal_at < row_size
  proved require @is_tight() and @has_no_places()
  claim @low == old @low
  claim if result { @is_tight() and @is_placed(rank(@low, decimal_at)) }

  var digits = digits_in(@low)
  whole_count = (digits & ((u64(1) << decimal_at) - 1)).count_ones()
  proof count_ones_counts(digits, decimal_at)
  proof ones_count_items(digits, @low, 0, byte => byte.is_digit(), decimal_at)
  if whole_count > max_digits - 2 { return false }

  var place = max_digits - 2 - whole_count
  spec var from = 0
  while digits != 0 {
    invariant every k in 0..row_size { has_bit(digits, k) == (k >= from and @low[k].is_digit()) }
    invariant place == max_digits - 2 - whole_count + rank(@low, from)
    invariant @is_tight() and @is_placed_up_to(from, whole_count)

    at = take_first(edit digits)
    proof same_rank(@low, from, at)
    proof digit_is_at_its_rank(@low, at)
    if place < max_digits {
      @positions[place] = u8(at)
    } else {
      prove at != lone_digit_at(digits_in(@low)) by {
        if at == lone_digit_at(digits_in(@low)) { same_rank(@low, 0, at) }
      }

      @span[at] = 0
      @below_cent |= u64(1) << at
    }

    place += 1
    spec from = at + 1
  }

  proof same_rank(@low, from, row_size)
  true
}

// The size of the shape's entries, without any spaces at their end.
pub inline fn written_size(low: Row) -> Size {
  claim result <= row_size and every k in result..row_size { low[k] == ' ' }
  claim result == 0 or low[result - 1] != ' '

  row_size - masks.bitmask_x64(k => low[k] != ' ').leading_zeros()
}

pub inline fn Shape.hash(self) -> u64 {
  var hash: u64 = 0
  for k in 0..8 { hash = hash +% @low.load_le64(8 * k).rotate_left(7 * k) }
  (hash ^ (hash >> 29)) *% 0x9e37_79b9_7f4a_7c15
}

// Has a bit for each byte that keeps the row from having this shape.
pub inline fn Shape.misfits(self, row: Row) -> u64 {
  claim every k in 0..row_size { has_bit(result, k) == (row[k] -% @low[k] > @span[k]) }

  masks.bitmask_x64(k => row[k] -% @low[k] > @span[k])
}

// Whether the row has this shape, or would have but for a fraction of a cent.
pub inline fn Shape.has_layout_of(self, row: Row) -> Bool {
  (@misfits(row) & ~(@below_cent & digits_in(row))) == 0
}

pub inline fn Shape.digits(self, row: Row) -> Digits {
  claim every k in 0..max_digits { result[k] == row[Int(@positions[k] & 63)] }

  var digits = [u8(0); max_digits]
  for k in 0..max_digits { digits[k] = row[Int(@positions[k] & 63)] }
  digits
}

// The number that the `count` digits from `start` on spell.
pub spec fn spelled(digits: [u8], start: Int, count: Int) -> Int {
  require 0 <= start and start + count <= digits.size

  if count <= 0 { return 0 }
  10 * spelled(digits, start, count - 1) + (digits[start + count - 1] & 0x0f)
}

pub inline fn magnitude(digits: Digits) -> Int {
  claim result == spelled(digits, 0, max_digits) and 0 <= result < 2 * 10.power(16)

  proof halves_make_the_number(digits, 0)
  prove eight_digits(digits.load_le64(0)) == spelled_8(digits, 0)
  prove eight_digits(digits.load_le64(8)) == spelled_8(digits, 8)
  eight_digits(digits.load_le64(0)) * 100_000_000 + eight_digits(digits.load_le64(8))
}

// Joins neighboring digits, then pairs, then fours. The lowest byte is the most significant digit.
inline fn eight_digits(digits: u64) -> Int {
  claim result == 10_000 * four_nibbles(digits, 0) + four_nibbles(digits, 4)

  pairs = (((digits & 0x0f0f_0f0f_0f0f_0f0f) *% (10 * 0x100 + 1)) >> 8) & 0x00ff_00ff_00ff_00ff
  fours = ((pairs *% (100 * 0x1_0000 + 1)) >> 16) & 0x0000_ffff_0000_ffff
  Int((fours *% (10_000 * 0x1_0000_0000 + 1)) >> 32)
}

// Does the same for the Digits of eight amounts at once.
pub inline fn eight_magnitudes(digits: [u8]) -> [Int; 8] {
  require digits.size == 8 * max_digits
  claim every k in 0..8 { result[k] == spelled(digits, k * max_digits, max_digits) }
  claim every k in 0..8 { 0 <= result[k] < 2 * 10.power(16) }

  var pairs = [i16(0); 64], sums = [i32(0); 32], fours = [i16(0); 32], eights = [u32(0); 16]
  var magnitudes = [0; 8]
  for k in 0..64 {
    pairs[k] = i16(((digits.load_le16(2 * k) & 0x0f0f) *% (10 * 0x100 + 1)) >> 8)
  }

  prove every k in 0..64 { pairs[k] == spelled_2(digits, 2 * k) }
  for k in 0..32 { sums[k] = i32(pairs[2 * k]) * 100 + i32(pairs[2 * k + 1]) }
  for k in 0..32 { fours[k] = i16(sums[k]) }
  prove every k in 0..32 { fours[k] == spelled_4(digits, 4 * k) }
  for k in 0..16 {
    eights[k] = u32(i32(fours[2 * k]) * 10_000 + i32(fours[2 * k + 1]))
  }

  for k in 0..8 {
    magnitudes[k] = Int(u64(eights[2 * k]) * 100_000_000 + u64(eights[2 * k + 1]))
  }

  prove every k in 0..8 { magnitudes[k] == spelled(digits, k * max_digits, max_digits) } by {
    halves_make_the_number(digits, k * max_digits)
  }

  magnitudes
}
