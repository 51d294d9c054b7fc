// Turns an entry's digits into cents.

part proofs/digits

import ./convention { Problem, Reading }
import ./layout { Layout }

// A number of cents, before its sign is known. For an entry such as 1,234, it's the larger of the
// two values, which is 1,000 times the other.
pub type Magnitude = Int where it >= 0

pub spec fn digits_of(entry: [u8]) -> [u8] { entry.filter(byte => byte.is_digit()) }

// How many digits come before a position.
pub spec fn rank(entry: [u8], position: Int) -> Int {
  require 0 <= position <= entry.size

  entry[..position].count(byte => byte.is_digit())
}

// The number that the first `count` digits spell, with zeros in place of any that are missing.
pub spec fn leading(digits: [u8], count: Int) -> Int {
  claim result >= 0

  if count <= 0 { return 0 }
  10 * leading(digits, count - 1) + value_at(digits, count - 1)
}

pub spec fn value_at(digits: [u8], at: Int) -> Int {
  if 0 <= at < digits.size and digits[at].is_digit() { Int(digits[at]) - '0' } else { 0 }
}

// What some digits are worth, if `whole_count` of them come before the decimal mark.
pub spec fn worth(digits: [u8], whole_count: Int) -> Reading {
  require whole_count >= 0
  claim result is :unreadable(_) or (result is :cents(cents) and cents >= 0)

  if any at in whole_count + 2..digits.size { digits[at] != '0' } {
    return :unreadable(:fraction_of_cent)
  }

  cents = leading(digits, whole_count + 2)
  if cents > Int.max_value() { :unreadable(:too_large) } else { :cents(cents) }
}

pub fn magnitude(layout: Layout) -> Magnitude fails Problem {
  proved require layout.is_true()
  spec digits = digits_of(layout.entry)
  spec whole_count = rank(layout.entry, layout.decimal_at)
  claim if succeeds { worth(digits, whole_count) == :cents(result) }
  claim if fails problem { worth(digits, whole_count) == :unreadable(problem) }

  entry = layout.entry
  fraction = entry[min(layout.decimal_at + 1, layout.end)..layout.end]
  prove digits_of(fraction) == fraction
  prove digits_of(entry[layout.end..]) == []
  prove digits == digits_of(entry[..layout.decimal_at]) + fraction
  prove digits.size == whole_count + fraction.size
  if fraction[min(2, fraction.size)..].any(digit => digit != '0') { fail :fraction_of_cent }

  prove every at in whole_count + 2..digits.size { digits[at] == '0' }
  var cents: Magnitude = 0
  for at in layout.start..layout.decimal_at {
    invariant cents == leading(digits, rank(entry, at))

    proof digit_is_at_its_rank(entry, at)
    proof more_digits_are_worth_more(digits, rank(entry, at + 1), whole_count + 2)
    if entry[at].is_digit() { cents = append_digit(cents, entry[at]) }
  }

  for place in 0..2 {
    invariant cents == leading(digits, whole_count + place)

    proof more_digits_are_worth_more(digits, whole_count + place + 1, whole_count + 2)
    cents = append_digit(cents, fraction.get(place) else '0')
  }

  cents
}

fn append_digit(number: Magnitude, digit: u8) -> Magnitude fails Problem {
  require digit.is_digit()

  number.checked_mul(10)?.checked_add(digit - '0') else fail :too_large
}
