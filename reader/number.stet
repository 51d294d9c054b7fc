// Rules out formats by the distances between a number's separators.

import ./convention { DecimalMark, Format, GroupMark }
import ./marks { Kind, Mark }

// A set of formats, with one bit for each.
pub data Formats { bits: u8 = 0 }

pub fn Formats.has(self, format: Format) -> Bool { ((@bits >> Int(format)) & 1) != 0 }
pub fn Formats.is_empty(self) -> Bool { @bits == 0 }

fn bits_where(holds: fn(Format) -> Bool) -> u8 {
  u8(Format.all.sum(format => Int(holds(format)) << Int(format)))
}

const all_formats = bits_where(_ => true)

// By kind of mark, the formats that use it in each way.
const as_decimal_mark =
  Kind.all.map(kind => bits_where(format => decimal_mark(kind) == format.decimal_mark))

const as_group_mark =
  Kind.all.map(kind => bits_where(format => group_mark(kind) == format.group_mark))

// By its number of digits, the formats in which a group can come first, and in the middle.
const too_many_digits = 4

const as_first_group =
  List.filled_by(too_many_digits + 1, size => bits_where(format => 0 < size <= format.group_size))

const as_middle_group =
  List.filled_by(too_many_digits + 1, size => bits_where(format => size == format.group_size))

// The formats that a number fits. They can differ only over whether its last separator is a decimal
// mark, so only a number such as 1,234 has some formats in each set.
pub data Fit { as_whole: Formats, as_decimal: Formats } where (as_whole.bits & as_decimal.bits) == 0

pub fn Fit.has(self, format: Format) -> Bool { @as_whole.has(format) or @as_decimal.has(format) }
pub fn Fit.is_empty(self) -> Bool { @as_whole.is_empty() and @as_decimal.is_empty() }
pub fn Fit.is_ambiguous(self) -> Bool { not @as_whole.is_empty() and not @as_decimal.is_empty() }

pub spec fn is_group_mark(kind: Kind, format: Format) -> Bool {
  match format.group_mark {
    :comma => kind == :comma
    :point => kind == :point
    :space => kind == :space
    :apostrophe => kind == :apostrophe
  }
}

pub spec fn is_decimal_mark(kind: Kind, format: Format) -> Bool {
  kind == if format.decimal_mark == :point { Kind.point } else { Kind.comma }
}

// Whether a format writes a whole number this way: as one run of digits, or in groups.
pub spec fn is_whole(entry: [u8], marks: [Mark], format: Format) -> Bool {
  if marks.size % 2 == 0 or marks[0].kind != :digits { return false }
  if marks.size == 1 { return true }

  (first, last) = (marks[0], marks[marks.size - 1])
  0 < first.size() <= format.group_size
    and not (first.size() == 1 and entry.get(first.start) == '0')
    and (last.kind == :digits and last.size() == 3)
    and every at in 1..marks.size - 1 { is_between_groups(marks, at, format) }
}

pub spec fn is_between_groups(marks: [Mark], at: Int, format: Format) -> Bool {
  require 0 <= at < marks.size

  mark = marks[at]
  if at % 2 == 1 { return is_group_mark(mark.kind, format) }
  mark.kind == :digits and mark.size() == format.group_size
}

// Whether a format writes a number this way, if the last of the marks are its fraction's digits.
pub spec fn is_decimal(entry: [u8], marks: [Mark], format: Format) -> Bool {
  marks.size >= 2
    and is_decimal_mark(marks[marks.size - 2].kind, format)
    and (marks.size == 2 or is_whole(entry, marks[..marks.size - 2], format))
}

// `marks` are those of the number alone, without its sign and currency.
pub fn fit(entry: [u8], marks: [Mark]) -> Fit {
  require marks.size > 0 and marks[marks.size - 1].kind == :digits
  require marks[0].start <= marks[0].end <= entry.size
  proved require every mark in marks { mark.start < mark.end <= entry.size }
  claim every format: Format {
    result.as_whole.has(format) == is_whole(entry, marks, format)
  }

  claim every format: Format {
    result.as_decimal.has(format) == is_decimal(entry, marks, format)
  }

  claim result.as_whole.bits <= all_formats and result.as_decimal.bits <= all_formats
  claim if result.is_ambiguous() { marks[marks.size - 1].size() == 3 }

  whole = whole_number_formats(entry, marks)
  if marks.size == 1 {
    return Fit { as_whole: Formats { bits: whole }, as_decimal: Formats {} }
  }

  has_decimal_mark = as_decimal_mark[Int(marks[marks.size - 2].kind)]
  before_mark = marks[..marks.size - 2]
  decimal = if before_mark.is_empty() {
    all_formats
  } else {
    whole_number_formats(entry, before_mark)
  }

  Fit {
    as_whole: Formats { bits: whole & ~has_decimal_mark },
    as_decimal: Formats { bits: decimal & has_decimal_mark },
  }
}

inline fn whole_number_formats(entry: [u8], marks: [Mark]) -> u8 {
  require marks.size > 0
  proved require every mark in marks { mark.start < mark.end <= entry.size }
  claim every format: Format {
    Formats { bits: result }.has(format) == is_whole(entry, marks, format)
  }

  claim result <= all_formats
  claim result == 0 or marks.size == 1 or marks[marks.size - 1].size() == 3

  first = marks[0]
  if first.kind != :digits or marks.size % 2 == 0 { return 0 }
  if marks.size == 1 { return all_formats }
  if digit_count(marks[marks.size - 1]) != 3 { return 0 }

  // Nobody writes 125 as 0,125.
  if entry[first.start] == '0' and first.size() == 1 { return 0 }

  var formats = as_first_group[digit_count(first)] & as_group_mark[Int(marks[1].kind)]
  for at in 2..marks.size - 1 by 2 {
    invariant every format: Format {
      Formats { bits: formats }.has(format)
        == (first.size() <= format.group_size
          and every k in 1..at { is_between_groups(marks, k, format) })
    }

    prove at % 2 == 0
    prove every format: Format {
      Formats { bits: as_middle_group[digit_count(marks[at])] }.has(format)
        == is_between_groups(marks, at, format)
    }

    prove every format: Format {
      Formats { bits: as_group_mark[Int(marks[at + 1].kind)] }.has(format)
        == is_between_groups(marks, at + 1, format)
    }

    formats &= as_middle_group[digit_count(marks[at])] & as_group_mark[Int(marks[at + 1].kind)]
    prove every format: Format {
      Formats { bits: formats }.has(format)
        == (first.size() <= format.group_size
          and every k in 1..at + 2 { is_between_groups(marks, k, format) })
    }
  }

  formats
}

fn digit_count(mark: Mark) -> Int {
  if mark.kind == :digits { min(mark.size(), too_many_digits) } else { 0 }
}

pub table decimal_mark(kind: Kind) -> DecimalMark? {
  :point => :point
  :comma => :comma
  else   => none
}

table group_mark(kind: Kind) -> GroupMark? {
  :comma      => :comma
  :point      => :point
  :space      => :space
  :apostrophe => :apostrophe
  else        => none
}
