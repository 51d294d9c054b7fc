part of shape

spec fn spelled_2(digits: [u8], at: Int) -> Int {
  require 0 <= at <= digits.size - 2

  10 * Int(digits[at] & 0x0f) + (digits[at + 1] & 0x0f)
}

spec fn spelled_4(digits: [u8], at: Int) -> Int {
  require 0 <= at <= digits.size - 4

  100 * spelled_2(digits, at) + spelled_2(digits, at + 2)
}

spec fn spelled_8(digits: [u8], at: Int) -> Int {
  require 0 <= at <= digits.size - 8

  10_000 * spelled_4(digits, at) + spelled_4(digits, at + 4)
}

proof fn halves_make_the_number(digits: [u8], at: Int) {
  require 0 <= at <= digits.size - max_digits
  claim spelled(digits, at, max_digits)
    == 100_000_000 * spelled_8(digits, at) + spelled_8(digits, at + 8)

  unfold spelled(digits, at, max_digits) 17
}

spec fn nibble(word: u64, k: Int) -> Int {
  require 0 <= k < 8

  Int((word >> (8 * k)) & 0x0f)
}
