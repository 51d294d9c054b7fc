// Rules out formats by the distances between a number's separators.

import ./convention { DecimalMark, Format, GroupMark }
import ./marks { Kind, Mark }

// A set of formats, with one bit for each.
pub data Formats { bits: u8 = 0 }

pub fn Formats.has(self, format: Format) -> Bool { ((@bits >> Int(format)) & 1) != 0 }
pub fn Formats.is_empty(self) -> Bool { @bits == 0 }

fn bits_where(holds: fn(Format) -> Bool) -> u8 {
  u8(Format.all.sum(format => Int(holds(format)) << Int(format)))
}

const all_formats = bits_where(_ => true)

// By kind of mark, the formats that use it in each way.
const as_decimal_mark =
  Kind.all.map(kind => bits_where(format => decimal_mark(kind) == format.decimal_mark))

const as_group_mark =
  Kind.all.map(kind => bits_where(format => group_mark(kind) == format.group_mark))

// By its number of digits, the formats in which a group can come first, and in the middle.
const too_many_digits = 4

const as_first_group =
  List.filled_by(too_many_digits + 1, size => bits_where(format => 0 < size <= format.group_size))

const as_middle_group =
  List.filled_by(too_many_digits + 1, size => bits_where(format => size == format.group_size))

// The formats that a number fits. They can differ only over whether its last separator is a decimal
// mark, so only a number such as 1,234 has some formats in each set.
pub data Fit { as_whole: Formats, as_decimal: Formats } where (as_whole.bits & as_decimal.bits) == 0

pub fn Fit.has(self, format: Format) -> Bool { @as_whole.has(format) or @as_decimal.has(format) }
pub fn Fit.is_empty(self) -> Bool { @as_whole.is_empty() and @as_decimal.is_empty() }
pub fn Fit.is_ambiguous(self) -> Bool { not @as_whole.is_empty() and not @as_decimal.is_empty() }

// `marks` are those of the number alone, without its sign and currency.
pub fn fit(entry: [u8], marks: [Mark]) -> Fit {
  require marks.size > 0 and marks[marks.size - 1].kind == :digits
  require marks[0].start <= marks[0].end <= entry.size

  whole = whole_number_formats(entry, marks)
  if marks.size == 1 {
    return Fit { as_whole: Formats { bits: whole }, as_decimal: Formats {} }
  }

  has_decimal_mark = as_decimal_mark[Int(marks[marks.size - 2].kind)]
  before_mark = marks[..marks.size - 2]
  decimal = if before_mark.is_empty() {
    all_formats
  } else {
    whole_number_formats(entry, before_mark)
  }

  Fit {
    as_whole: Formats { bits: whole & ~has_decimal_mark },
    as_decimal: Formats { bits: decimal & has_decimal_mark },
  }
}

inline fn whole_number_formats(entry: [u8], marks: [Mark]) -> u8 {
  require marks.size > 0

  first = marks[0]
  if first.kind != :digits or marks.size % 2 == 0 { return 0 }
  if marks.size == 1 { return all_formats }
  if digit_count(marks[marks.size - 1]) != 3 { return 0 }

  // Nobody writes 125 as 0,125.
  if entry[first.start] == '0' and first.size() == 1 { return 0 }

  var formats = as_first_group[digit_count(first)] & as_group_mark[Int(marks[1].kind)]
  for at in 2..marks.size - 1 by 2 {
    formats &= as_middle_group[digit_count(marks[at])] & as_group_mark[Int(marks[at + 1].kind)]
  }

  formats
}

fn digit_count(mark: Mark) -> Int {
  if mark.kind == :digits { min(mark.size(), too_many_digits) } else { 0 }
}

pub table decimal_mark(kind: Kind) -> DecimalMark? {
  :point => :point
  :comma => :comma
  else   => none
}

table group_mark(kind: Kind) -> GroupMark? {
  :comma      => :comma
  :point      => :point
  :space      => :space
  :apostrophe => :apostrophe
  else        => none
}
