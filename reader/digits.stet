// Turns an entry's digits into cents.

import ./convention { Problem }
import ./layout { Layout }

// A number of cents, before its sign is known. For an entry such as 1,234, it's the larger of the
// two values, which is 1,000 times the other.
pub type Magnitude = Int where it >= 0

pub fn magnitude(layout: Layout) -> Magnitude fails Problem {
  entry = layout.entry
  fraction = entry[min(layout.decimal_at + 1, layout.end)..layout.end]
  if fraction[min(2, fraction.size)..].any(digit => digit != '0') { fail :fraction_of_cent }

  var cents: Magnitude = 0
  for byte in entry[layout.start..layout.decimal_at] {
    if byte.is_digit() { cents = append_digit(cents, byte) }
  }

  for place in 0..2 { cents = append_digit(cents, fraction.get(place) else '0') }
  cents
}

fn append_digit(number: Magnitude, digit: u8) -> Magnitude fails Problem {
  value = digit.to_digit(10) else panic("a fraction has only digits")
  number.checked_mul(10)?.checked_add(value) else fail :too_large
}
