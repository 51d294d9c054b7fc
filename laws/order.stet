// Laws on order: that shuffling the entries, or giving them as lines, changes no answer.

part of proved

// Whether two reports say the same of one entry in each.
spec fn agree(a: Report, a_at: Int, b: Report, b_at: Int) -> Bool {
  a.readings.get(a_at) == b.readings.get(b_at)
    and every part: Part { a.proving(part).has(a_at) == b.proving(part).has(b_at) }
}

// Whether these are the same entries, and those at the positions to skip haven't moved.
spec fn is_reordering(entries: [Str], shuffled: [Str], settings: Settings) -> Bool {
  is_permutation(entries, shuffled)
    and every at in settings.skip_positions { entries.get(at) == shuffled.get(at) }
}

pub proof fn order_changes_nothing_else(
  entries: [Str],
  shuffled: [Str],
  known: Convention,
  settings: Settings,
) {
  require is_reordering(entries, shuffled, settings)

  spec (a, b) = (read(entries, known, settings), read(shuffled, known, settings))
  spec skips = settings.skip_positions
  claim a.convention == b.convention
  claim every from in 0..entries.size {
    every to in 0..shuffled.size {
      if entries[from] == shuffled[to] and skips.has(from) == skips.has(to) {
        agree(a, from, b, to)
      }
    }
  }

  columns_are_reordered(entries, shuffled, settings)
  reports_agree(a, column(entries, settings), b, column(shuffled, settings), known, settings.unit())
}

pub proof fn order_changes_no_sum(
  entries: [Str],
  shuffled: [Str],
  known: Convention,
  settings: Settings,
) {
  spec (a, b) = (read(entries, known, settings), read(shuffled, known, settings))

  require is_reordering(entries, shuffled, settings)
  require every at in 0..entries.size {
    is_item(a.readings, settings.total, at) or entries.get(at) == shuffled.get(at)
  }

  claim (a.sum() succeeds) == (b.sum() succeeds)
  claim if a.sum() returns sum { b.sum() == sum }
  claim (a.check() == :agrees) == (b.check() == :agrees)

  spec (one, other) = (column(entries, settings), column(shuffled, settings))
  columns_are_reordered(entries, shuffled, settings)
  reports_agree(a, one, b, other, known, settings.unit())
  prove every at in 0..entries.size {
    is_item(a.readings, a.total, at) or a.readings[at] == b.readings[at]
  } by {
    prove is_item(a.readings, a.total, at) or one[at] == other[at]
  }

  reordered_items_add_up_alike(a, b)
  a_last_blank_is_below_the_total(a, entries, known, settings)
  a_last_blank_is_below_the_total(b, shuffled, known, settings)
}

pub proof fn lines_are_read_as_entries(
  text: [u8],
  entries: [Str],
  known: Convention,
  settings: Settings,
) {
  spec written = lines_of(text.strip_prefix("\u{feff}") else text)

  require written.size == entries.size
    and every at in 0..entries.size { written[at] == entries[at].bytes }

  spec (a, b) = (read_lines(text, known, settings), read(entries, known, settings))
  claim a.convention == b.convention and a.readings.size == entries.size and a.total == b.total
  claim a.ends_in_blank == b.ends_in_blank
  claim every at in 0..entries.size { agree(a, at, b, at) }

  spec parsed = column(entries, settings)
  prove written.map(line => parse(line, settings.dashes()))
    == entries.map(entry => parse(entry, settings.dashes()))
  reports_agree(a, parsed, b, parsed, known, settings.unit())
}
