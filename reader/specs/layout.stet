// What it means for a layout to be true of its entry. The claims use these, and they never run.

part of layout

// Whether the layout is true of its entry's bytes.
pub spec fn Layout.is_true(self) -> Bool {
  not @clue.fit.is_empty()
    and @has_number()
    and (@decimal_at == @end or is_before_fraction(@entry, @decimal_at, @end))
    and (every format: Format { @has_decimal_mark_of(format) })
    and keeps_sign(@entry, @clue.sign, @end, @end + @filler_size)
}

pub spec fn Layout.has_number(self) -> Bool {
  if @start == @end {
    return is_for_zero(@entry, @end, @end + @filler_size)
      and has_no_digits(@entry)
      and @clue.sign == :unsigned
  }

  has_all_digits(@entry, @start, @end)
    and (@filler_size == 0 or is_for_cents(@entry, @end, @end + @filler_size))
}

pub spec fn has_no_digits(entry: [u8]) -> Bool {
  every at in 0..entry.size { not entry[at].is_digit() }
}

// Whether every digit is at `start..end`, and the last byte there is one.
pub spec fn has_all_digits(entry: [u8], start: Int, end: Int) -> Bool {
  0 <= start < end <= entry.size and entry[end - 1].is_digit() and every at in 0..entry.size {
    if entry[at].is_digit() { start <= at < end }
  }
}

pub spec fn is_before_fraction(entry: [u8], mark_at: Int, end: Int) -> Bool {
  0 <= mark_at < end - 1 < entry.size
    and entry[mark_at] is '.' | ','
    and every at in mark_at + 1..end { entry[at].is_digit() }
}

// A format that reads the number as a whole one finds no decimal mark of its own there. One that
// sees a fraction has its own mark before it.
pub spec fn Layout.has_decimal_mark_of(self, format: Format) -> Bool {
  own = decimal_byte(format)
  if @clue.fit.as_whole.has(format) {
    return @decimal_at == @end and every at in @start..@end { @entry[at] != own }
  }

  if not @clue.fit.as_decimal.has(format) { return true }
  at = if @clue.fit.is_ambiguous() { @end - 4 } else { @decimal_at }
  is_before_fraction(@entry, at, @end)
    and @entry[at] == own
    and (every before in @start..at { @entry[before] != own })
    and (@decimal_at == @end) == @clue.fit.is_ambiguous()
}

pub spec fn decimal_byte(format: Format) -> u8 {
  if format.decimal_mark == :point { '.' } else { ',' }
}
