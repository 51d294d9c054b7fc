// Rules out formats by the distances between a number's separators.

import ./convention { DecimalMark, Format, GroupMark }
import ./marks { Kind, Mark }

// A set of formats, with one bit for each.
pub data Formats { bits: u8 = 0 }

pub fn Formats.has(self, format: Format) -> Bool { ((@bits >> Int(format)) & 1) != 0 }
pub fn Formats.is_empty(self) -> Bool { @bits == 0 }

fn Formats.add(edit self, format: Format) { @bits |= u8(1) << Int(format) }

// The formats that a number fits. They can differ only over whether its last separator is a decimal
// mark, so only a number such as 1,234 has some formats in each set.
pub data Fit { as_whole: Formats, as_decimal: Formats } where (as_whole.bits & as_decimal.bits) == 0

pub fn Fit.has(self, format: Format) -> Bool { @as_whole.has(format) or @as_decimal.has(format) }
pub fn Fit.is_empty(self) -> Bool { @as_whole.is_empty() and @as_decimal.is_empty() }
pub fn Fit.is_ambiguous(self) -> Bool { not @as_whole.is_empty() and not @as_decimal.is_empty() }

// `marks` are those of the number alone, without its sign and currency.
pub fn fit(entry: [u8], marks: [Mark]) -> Fit {
  require marks.size > 0 and marks[marks.size - 1].kind == :digits
  require marks[0].start <= marks[0].end <= entry.size

  var as_whole = Formats {}, as_decimal = Formats {}
  for format in Format.all {
    if marks.size >= 2 and decimal_mark(marks[marks.size - 2].kind) == format.decimal_mark {
      whole = marks[..marks.size - 2]
      if whole.is_empty() or is_whole_number(entry, whole, format) { as_decimal.add(format) }
    } else if is_whole_number(entry, marks, format) {
      as_whole.add(format)
    }
  }

  Fit { as_whole, as_decimal }
}

fn is_whole_number(entry: [u8], marks: [Mark], format: Format) -> Bool {
  require marks.size > 0

  first = marks[0]
  if first.kind != :digits or marks.size % 2 == 0 { return false }
  if marks.size == 1 { return true }

  // Nobody writes 125 as 0,125.
  if first.size() > format.group_size or entry[first.start..first.end] == "0" { return false }

  for at in 1..marks.size - 1 by 2 {
    group = marks[at + 1]
    distance = if at + 2 == marks.size { 3 } else { format.group_size }
    if group_mark(marks[at].kind) != format.group_mark { return false }
    if group.kind != :digits or group.size() != distance { return false }
  }

  true
}

pub table decimal_mark(kind: Kind) -> DecimalMark? {
  :point => :point
  :comma => :comma
  else   => none
}

table group_mark(kind: Kind) -> GroupMark? {
  :comma      => :comma
  :point      => :point
  :space      => :space
  :apostrophe => :apostrophe
  else        => none
}
