part of layout

// What's true of an outline is true of any text that it stands for.
pub proof fn digits_dont_move_marks(found: Layout, text: [u8]) {
  require found.is_true() and found.entry.size <= text.size <= 1 << 48
  require every at in 0..text.size {
    text[at] == (found.entry.get(at) else ' ')
      or (text[at].is_digit() and found.entry.get(at) is some('0'..='9'))
  }

  claim Layout { ..found, entry: text }.is_true()
}

pub spec fn Layout.moved(self, text: [u8], offset: Int) -> Layout {
  require 0 <= offset and offset + @entry.size <= text.size <= 1 << 48

  Layout {
    entry: text,
    clue: @clue,
    start: @start + offset,
    decimal_at: @decimal_at + offset,
    end: @end + offset,
    filler_size: @filler_size,
  }
}

pub proof fn padding_doesnt_move_marks(found: Layout, text: [u8], offset: Int) {
  require found.is_true() and 0 <= offset and offset + found.entry.size <= text.size <= 1 << 48
  require every at in 0..text.size {
    if found.entry.get(at - offset) is some(byte) {
      text[at] == byte
    } else {
      text[at] is ' ' | '\t' | '\r' | '\n'
    }
  }

  claim found.moved(text, offset).is_true()
}

proof fn every_digit_is_marked(entry: [u8], marks: [Mark]) {
  require cover(marks, entry, entry.size) and every mark in marks { mark.kind != :digits }
  claim has_no_digits(entry)

  prove every at in 0..entry.size { not entry[at].is_digit() } by {
    each_byte_has_its_mark(marks, entry, at)
  }
}

proof fn number_has_all_digits(entry: [u8], marks: [Mark], first: Int, last: Int) {
  require cover(marks, entry, entry.size) and 0 <= first <= last < marks.size
  require every k in 0..marks.size {
    if marks[k].kind == :digits { first <= k <= last }
  }

  claim every at in 0..entry.size {
    if entry[at].is_digit() { marks[first].start <= at < marks[last].end }
  }

  prove every at in 0..entry.size {
    if entry[at].is_digit() { marks[first].start <= at < marks[last].end }
  } by {
    each_byte_has_its_mark(marks, entry, at)
  }
}

// Before its decimal mark, a number has only digits and the group marks of a format that it fits.
proof fn number_has_only_group_marks(entry: [u8], marks: [Mark], first: Int, last: Int, fit: Fit) {
  require cover(marks, entry, entry.size) and 0 <= first <= last < marks.size
  require marks[last].kind == :digits and any format: Format { fit.has(format) }

  spec own = marks[first..last + 1]

  require every format: Format {
    fit.as_whole.has(format) == number.is_whole(entry, own, format)
  }

  require every format: Format {
    fit.as_decimal.has(format) == number.is_decimal(entry, own, format)
  }

  claim every k in first..last + 1 { marks[k].kind is not :minus | :open | :close }
  claim every format: Format {
    if fit.as_whole.has(format) {
      lacks(entry, decimal_byte(format), marks[first].start, marks[last].end)
    }
  }

  claim every format: Format {
    if fit.as_decimal.has(format) {
      first < last and lacks(entry, decimal_byte(format), marks[first].start, marks[last - 1].start)
    }
  }

  prove every format: Format {
    if fit.as_whole.has(format) { are_groups(marks, first, last + 1, format) }
  } by {
    prove every k in first..last + 1 { marks[k] == own[k - first] }
  }

  prove every format: Format {
    if fit.as_decimal.has(format) { are_groups(marks, first, last - 1, format) }
  } by {
    prove every k in first..last - 1 { marks[k] == own[..own.size - 2][k - first] }
  }

  prove every format: Format {
    if fit.as_whole.has(format) {
      lacks(entry, decimal_byte(format), marks[first].start, marks[last].end)
    }
  } by {
    prove every at in marks[first].start..marks[last].end { entry[at] != decimal_byte(format) } by {
      each_byte_has_its_mark(marks, entry, at)
    }
  }

  prove every format: Format {
    if fit.as_decimal.has(format) {
      lacks(entry, decimal_byte(format), marks[first].start, marks[last - 1].start)
    }
  } by {
    prove every at in marks[first].start..marks[last - 1].start {
      entry[at] != decimal_byte(format)
    } by {
      each_byte_has_its_mark(marks, entry, at)
    }
  }
}

spec fn are_groups(marks: [Mark], from: Int, to: Int, format: Format) -> Bool {
  require 0 <= from and to <= marks.size

  every k in from..to {
    marks[k].kind == :digits or number.is_group_mark(marks[k].kind, format)
  }
}

spec fn lacks(entry: [u8], byte: u8, from: Int, to: Int) -> Bool {
  require 0 <= from and to <= entry.size

  every at in from..to { entry[at] != byte }
}
