part of digits

pub proof fn digit_is_at_its_rank(entry: [u8], position: Int) {
  require 0 <= position < entry.size

  spec digits = digits_of(entry)
  claim rank(entry, position + 1) == rank(entry, position) + Int(entry[position].is_digit())
  claim 0 <= rank(entry, position) and rank(entry, position + 1) <= digits.size
  claim if entry[position].is_digit() { digits[rank(entry, position)] == entry[position] }

  prove entry == entry[..position] + [entry[position]] + entry[position + 1..]
  prove digits
    == digits_of(entry[..position])
      + digits_of([entry[position]])
      + digits_of(entry[position + 1..])
}

pub proof fn same_rank(entry: [u8], from: Int, to: Int) {
  require 0 <= from <= to <= entry.size and every at in from..to { not entry[at].is_digit() }
  claim rank(entry, from) == rank(entry, to)
  decreases to - from

  if from < to { same_rank(entry, from, to - 1) }
}

proof fn more_digits_are_worth_more(digits: [u8], fewer: Int, more: Int) {
  require fewer <= more
  claim leading(digits, fewer) <= leading(digits, more)
  decreases more - fewer

  if fewer < more { more_digits_are_worth_more(digits, fewer, more - 1) }
}
