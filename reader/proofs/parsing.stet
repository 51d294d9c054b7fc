part of parsing

// Whether this is what a layout that's true of its entry says.
pub spec fn Parsed.comes_from(self, found: Layout) -> Bool {
  found.is_true()
    and @finding == :clue(found.clue)
    and @unsigned == worth(digits_of(found.entry), rank(found.entry, found.decimal_at))
}

// The layout that `parse` goes by, in the entry as it was written and not in a trimmed outline.
pub spec fn written_layout(padded: [u8], dashes: Dashes) -> Layout {
  opaque

  require padded.size <= 1 << 48 and parse(padded, dashes).finding is :clue(_)
  claim result.entry == padded and parse(padded, dashes).comes_from(result)
  claim if dashes == :never_zeros { result.filler_size == 0 }

  proof unfold parse(padded, dashes)

  if padded.size < row_size { return short_layout(padded, dashes) }
  entry = padded.trim_chars(padding)
  found = if entry.size < row_size {
    short_layout(entry, dashes)
  } else {
    layout_of(entry, dashes) catch _ { never }
  }

  offset = padded.size - padded.trim_start_chars(padding).size
  (left, right) = (padded[..offset], padded[offset + entry.size..])
  prove padded == left + entry + right
  prove every byte in left { byte is ' ' | '\t' | '\r' | '\n' }
  prove every byte in right { byte is ' ' | '\t' | '\r' | '\n' }
  proof layout.padding_doesnt_move_marks(found, padded, offset)
  prove digits_of(left) == [] and digits_of(right) == []
  prove digits_of(padded) == digits_of(entry)
  prove padded[..offset + found.decimal_at] == left + entry[..found.decimal_at]
  prove left.count(byte => byte.is_digit()) == 0
  found.moved(padded, offset)
}

spec fn short_layout(entry: [u8], dashes: Dashes) -> Layout {
  opaque

  require entry.size < row_size and parse_row(shape.row_of(entry), dashes).finding is :clue(_)
  claim result.entry == entry and parse_row(shape.row_of(entry), dashes).comes_from(result)
  claim if dashes == :never_zeros { result.filler_size == 0 }

  row = shape.row_of(entry)
  found = layout_of(outline(shape.of_row(row).low), dashes) catch _ { never }
  prove found.entry.size <= entry.size
  proof layout.digits_dont_move_marks(found, entry)
  proof shape.same_ranks(entry, found.entry, found.decimal_at)
  prove row[..] == entry + row[entry.size..]
  prove digits_of(row[entry.size..]) == []
  Layout { ..found, entry }
}

pub proof fn dashes_make_no_blanks(entry: [u8], dashes: Dashes) {
  claim (parse(entry, dashes).finding == :malformed(:blank))
    == (parse(entry, :never_zeros).finding == :malformed(:blank))
}
