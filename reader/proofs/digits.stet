part of digits

pub proof fn every_digit_has_a_rank(entry: [u8], end: Int) {
  require 0 <= end <= entry.size
  claim rank(entry, end) == digits_of(entry[..end]).size
  claim if end == entry.size { rank(entry, end) == digits_of(entry).size }
}

pub proof fn digit_is_at_its_rank(entry: [u8], position: Int) {
  require 0 <= position < entry.size

  spec digits = digits_of(entry)
  claim rank(entry, position + 1) == rank(entry, position) + Int(entry[position].is_digit())
  claim 0 <= rank(entry, position) and rank(entry, position + 1) <= digits.size
  claim if entry[position].is_digit() { digits[rank(entry, position)] == entry[position] }

  every_digit_has_a_rank(entry, position)
  prove entry == entry[..position] + [entry[position]] + entry[position + 1..]
  prove digits
    == digits_of(entry[..position])
      + digits_of([entry[position]])
      + digits_of(entry[position + 1..])
}

pub proof fn same_rank(entry: [u8], from: Int, to: Int) {
  require 0 <= from <= to <= entry.size and every at in from..to { not entry[at].is_digit() }
  claim rank(entry, from) == rank(entry, to)
  decreases to - from

  if from < to { same_rank(entry, from, to - 1) }
}

pub proof fn more_digits_are_worth_more(digits: [u8], fewer: Int, more: Int) {
  require fewer <= more
  claim leading(digits, fewer) <= leading(digits, more)
  decreases more - fewer

  if fewer < more { more_digits_are_worth_more(digits, fewer, more - 1) }
}

// What `worth` gives is exact: with the decimal mark moved back, it's the number that was written.
pub proof fn worth_is_exact(digits: [u8], whole_count: Int) {
  require 0 <= whole_count <= digits.size
  claim if worth(digits, whole_count) is :cents(cents) {
    cents * 10.power(digits.size - whole_count) == 100 * leading(digits, digits.size)
  }

  spec places = digits.size - whole_count
  if worth(digits, whole_count) is :cents(_) {
    if places >= 2 { zeros_multiply(digits, whole_count + 2, places - 2) }
  }
}

proof fn zeros_multiply(digits: [u8], count: Int, zeros: Int) {
  require count >= 0
    and zeros >= 0
    and every at in count..count + zeros { value_at(digits, at) == 0 }
  claim leading(digits, count + zeros) == leading(digits, count) * 10.power(zeros)
  decreases zeros

  if zeros > 0 { zeros_multiply(digits, count, zeros - 1) }
}

pub proof fn rank_only_grows(entry: [u8], from: Int, to: Int) {
  require 0 <= from <= to <= entry.size
  claim rank(entry, from) <= rank(entry, to)
  claim if every at in from..to { entry[at].is_digit() } {
    rank(entry, to) == rank(entry, from) + to - from
  }

  decreases to - from

  if from < to { rank_only_grows(entry, from, to - 1) }
}
