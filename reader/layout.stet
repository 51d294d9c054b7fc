// Works out what an entry's marks say about its convention, and where its digits are. It leaves
// the sign and the currency to affixes.stet, and dashes for zeros to dashes.stet.

part proofs/layout, specs/layout

import ./affixes { Affixes }
import ./convention { Format, Negative, Problem }
import ./currencies { Currency }
import ./dashes { Dashes, is_for_cents, is_for_zero, read_again }
import ./marks {
  Mark, cover, each_byte_has_its_mark, locate, mark_at, marks_of, marks_are_in_order,
}
import ./number { Fit }
import ./signs { Sign, keeps_sign }

// All that an entry says about how its client writes money.
pub data Clue {
  fit: Fit,
  sign: Sign,
  currency: Currency?,

  // It's like 1'500.000, which is a million and a half in Colombia. This has no part in the vote.
  may_be_millions: Bool,
}

pub fn Clue.fits_negative(self, style: Negative) -> Bool { signs.factor(@sign, style) is not none }

pub fn Clue.has_trailing_minus(self) -> Bool {
  @sign is :trailing_minus | :minus_after_abbreviation
}

pub fn Clue.fits_currency(self, name: Str) -> Bool {
  if @currency is some(at) { currencies.names[at] == name } else { true }
}

// The number is at `start..end`. `decimal_at` is `end` if it has no decimal mark, and also if it
// may have none, as with 1,234. Any dashes that stand for zeros are in the next `filler_size`
// bytes.
pub data Layout {
  entry: [u8],
  clue: Clue,
  start: Size,
  decimal_at: Size,
  end: Size,
  filler_size: Size = 0,
} where start <= decimal_at <= end <= entry.size

// The layout is a function of the entry's bytes alone, whatever was left in the scratch space.
pub spec fn layout_of(entry: [u8], dashes: Dashes) -> Layout fails Problem {
  opaque

  claim if succeeds { result.entry == entry and result.is_true() }
  claim if succeeds and dashes == :never_zeros { result.filler_size == 0 }
  claim if entry.is_empty() { fails :blank }

  if entry.size > 1 << 48 { fail :too_large }  // No program can hold such an entry.
  of_marks(entry, marks_of(entry)) catch problem { read_again(entry, dashes, problem) }
}

// `marks` is only scratch space, which saves an allocation for each entry.
pub fn of_entry(entry: [u8], edit marks: List<Mark>, dashes: Dashes = :never_zeros) -> Layout
    fails Problem {
  from entry
  claim if succeeds {
    layout_of(entry, dashes) succeeds and layout_of(entry, dashes) == result
  }

  claim if fails problem { layout_of(entry, dashes) fails problem }

  locate(entry, edit marks)
  of_marks(entry, marks) catch problem { read_again(entry, dashes, problem) }
}

// A program that adds the package proves this again, with a shorter search than ours, and one more
// branch here has been enough to break that proof. So put a new rule in a helper that has its own
// claims, as affixes.around does, and run test/caller.sh.
pub inline fn of_marks(entry: [u8], marks: [Mark]) -> Layout fails Problem {
  from entry
  proved require cover(marks, entry, entry.size)
  claim never panics
  claim terminates
  claim if succeeds {
    result.entry == entry and result.is_true() and result.filler_size == 0
  }

  claim if entry.is_empty() { fails :blank }
  claim if fails :blank | :no_digits { has_no_digits(entry) }

  first_digits = marks.find_where(mark => mark.kind == :digits) else {
    proof every_digit_is_marked(entry, marks)
    fail if marks.all(is_blank) { Problem.blank } else { Problem.no_digits }
  }

  last = marks.find_last_where(mark => mark.kind == :digits) else never
  first = if has_bare_decimal_mark(entry, marks, first_digits) {
    first_digits - 1
  } else {
    first_digits
  }

  fit = number.fit(entry, marks[first..last + 1])
  if fit.is_empty() { fail Problem.bad_number }

  end = marks[last].end
  proof marks_are_in_order(marks, entry, first)
  proof number_has_all_digits(entry, marks, first, last)
  proof number_has_only_group_marks(entry, marks, first, last, fit)
  Affixes { sign, currency } = affixes.around(entry, marks, first, last)
  Layout {
    entry,
    clue: Clue { fit, sign, currency, may_be_millions: may_be_millions(marks, last, fit) },
    start: marks[first].start,
    decimal_at: if fit.as_whole.is_empty() { marks[last - 1].start } else { end },
    end,
  }
}

fn is_blank(mark: Mark) -> Bool { mark.kind is :space | :padding }

fn may_be_millions(marks: [Mark], last: Size, fit: Fit) -> Bool {
  proved require last < marks.size

  has_three_places = fit.as_whole.is_empty() and marks[last].size() == 3
  has_three_places and marks.any(mark => mark.kind == :apostrophe)
}

// Whether the number starts like .50. A point after a letter ends an abbreviation instead, since
// Rs.50 is fifty rupees. One after a rupee sign could be either, so it's left with the sign, and
// together they're no listed currency.
fn has_bare_decimal_mark(entry: [u8], marks: [Mark], first_digits: Size) -> Bool {
  require first_digits < marks.size
  proved require cover(marks, entry, entry.size)

  if first_digits == 0 { return false }
  mark = marks[first_digits - 1]
  before = entry[..mark.start]
  if mark.kind == :point and (before.ends_with("₹") or before.ends_with("₨")) { return false }
  number.decimal_mark(mark.kind) is not none and not ends_in_letter(before)
}

// Characters that start with 0xc3 to 0xd3 include the Latin and Cyrillic letters of zł and руб, and
// no listed symbol. The slash is that of S/.
fn ends_in_letter(text: [u8]) -> Bool {
  (text.last() is some(last) and (last.is_letter() or last == '/'))
    or (text.get(text.size - 2) is some(lead) and 0xc3 <= lead <= 0xd3)
}
