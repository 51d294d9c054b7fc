part of shape

spec fn spelled_2(digits: [u8], at: Int) -> Int {
  require 0 <= at <= digits.size - 2

  10 * Int(digits[at] & 0x0f) + (digits[at + 1] & 0x0f)
}

spec fn spelled_4(digits: [u8], at: Int) -> Int {
  require 0 <= at <= digits.size - 4

  100 * spelled_2(digits, at) + spelled_2(digits, at + 2)
}

spec fn spelled_8(digits: [u8], at: Int) -> Int {
  require 0 <= at <= digits.size - 8

  10_000 * spelled_4(digits, at) + spelled_4(digits, at + 4)
}

proof fn halves_make_the_number(digits: [u8], at: Int) {
  require 0 <= at <= digits.size - max_digits
  claim spelled(digits, at, max_digits)
    == 100_000_000 * spelled_8(digits, at) + spelled_8(digits, at + 8)
}

spec fn four_nibbles(word: u64, k: Int) -> Int {
  require 0 <= k <= 4

  100 * (10 * nibble(word, k) + nibble(word, k + 1))
    + 10 * nibble(word, k + 2)
    + nibble(word, k + 3)
}

spec fn nibble(word: u64, k: Int) -> Int {
  require 0 <= k < 8

  Int((word >> (8 * k)) & 0x0f)
}

// A shape accepts exactly the rows that have its outline.
pub proof fn accepts_its_own_rows(shape: Shape, row: Row) {
  require shape.is_tight()
  claim shape.has_layout_of(row) == is_outline_of(row, shape.low)

  if shape.has_layout_of(row) { equal_if_same_bits(digits_in(row), digits_in(shape.low)) }

  if is_outline_of(row, shape.low) { equal_if_same_bits(digits_in(row), digits_in(shape.low)) }
}

pub proof fn same_ranks(a: [u8], b: [u8], end: Int) {
  require 0 <= end <= a.size and end <= b.size
  require every k in 0..end { a[k].is_digit() == b[k].is_digit() }
  claim rank(a, end) == rank(b, end)
  decreases end

  if end > 0 { same_ranks(a, b, end - 1) }
}

// The digits that a shape picks from a row are its cents, unless one that it leaves out isn't 0.
pub proof fn picks_the_cents(shape: Shape, row: Row, whole_count: Int) {
  require shape.is_tight() and shape.is_placed(whole_count) and is_outline_of(row, shape.low)
  require row[row_size - 1] == ' '

  spec value = worth(digits_of(row), whole_count)
  claim if shape.misfits(row) == 0 {
    value is :cents(cents) and cents == spelled(shape.digits(row), 0, max_digits)
  } else {
    value == :unreadable(:fraction_of_cent)
  }

  spec (digits, picked) = (digits_of(row), shape.digits(row))
  spec first_place = max_digits - 2 - whole_count
  prove every k in 0..row_size + 1 { rank(row, k) == rank(shape.low, k) }

  every_digit_has_a_rank(row, row_size)
  prove every place in 0..max_digits {
    Int(picked[place] & 0x0f) == value_at(digits, place - first_place)
  } by {
    digit_is_at_its_rank(row, shape.positions[place])
  }

  prove every count in 0..max_digits + 1 {
    spelled(picked, 0, count) == leading(digits, count - first_place)
  }

  misfits_are_below_cent(shape, row)
  if shape.misfits(row) == 0 {
    prove every at in whole_count + 2..digits.size { digits[at] == '0' } by {
      spec k = position_of_digit(row, at)
      digit_is_at_its_rank(row, k)
    }
  } else {
    spec k = masks.first_set_bit(shape.misfits(row))
    digit_is_at_its_rank(row, k)
  }
}

proof fn misfits_are_below_cent(shape: Shape, row: Row) {
  require shape.is_tight() and is_outline_of(row, shape.low)
  claim every k in 0..row_size {
    has_bit(shape.misfits(row), k) == (has_bit(shape.below_cent, k) and row[k] != '0')
  }

  equal_if_same_bits(digits_in(row), digits_in(shape.low))
}

spec fn position_of_digit(entry: [u8], number: Int) -> Int {
  require 0 <= number < rank(entry, entry.size)
  claim 0 <= result < entry.size and entry[result].is_digit() and rank(entry, result) == number

  last = entry.size - 1
  if rank(entry, last) <= number { last } else { position_of_digit(entry[..last], number) }
}

pub proof fn same_digits_spell_the_same(a: [u8], a_start: Int, b: [u8], b_start: Int, count: Int) {
  require 0 <= a_start and a_start + count <= a.size and 0 <= b_start and b_start + count <= b.size
  require every k in 0..count { a[a_start + k] == b[b_start + k] }
  claim spelled(a, a_start, count) == spelled(b, b_start, count)
  decreases count

  if count > 0 {
    same_digits_spell_the_same(a, a_start, b, b_start, count - 1)
  }
}
