// Lemmas on skipping, totals and sums, for the laws on columns and on order.

part of proved

proof fn leaves_nothing_if_skipped(
  report: Report,
  entries: [Str],
  known: Convention,
  settings: Settings,
  at: Int,
) {
  require 0 <= at < entries.size and report.is_of(column(entries, settings), known, settings.unit())
  claim if report.readings[at] == :skipped { column(entries, settings)[at] == parsing.skipped }
  claim if report.readings[at] == :skipped {
    every part: Part { not report.proving(part).has(at) }
  }

  is_read_alone(report, entries, known, settings, at)
}

proof fn columns_are_alike(
  a: Report,
  entries: [Str],
  b: Report,
  others: [Str],
  known: Convention,
  settings: Settings,
) {
  spec (one, other) = (column(entries, settings), column(others, settings))

  require a.is_of(one, known, settings.unit()) and b.is_of(other, known, settings.unit())
  require entries.size == others.size and every at in 0..entries.size {
    entries[at] == others[at] or (a.readings.get(at) == :skipped and b.readings.get(at) == :skipped)
  }

  claim one == other

  prove every at in 0..entries.size { one[at] == other[at] } by {
    leaves_nothing_if_skipped(a, entries, known, settings, at)
    leaves_nothing_if_skipped(b, others, known, settings, at)
  }
}

proof fn one_column_has_one_report(
  a: Report,
  b: Report,
  entries: [Parsed],
  known: Convention,
  unit: Unit,
) {
  require a.is_of(entries, known, unit) and b.is_of(entries, known, unit)
  claim a.readings == b.readings and a.convention == b.convention
  claim every part: Part { a.proving(part) == b.proving(part) }

  reports_agree(a, entries, b, entries, known, unit)
}

proof fn items_are_above_the_total(report: Report) {
  spec (readings, end) = (report.readings, report.above_total().size)
  claim every at in 0..readings.size { is_total(readings, report.total, at) == (at == end) }
  claim every at in 0..readings.size {
    is_item(readings, report.total, at) == (at < end and readings[at] != :skipped)
  }
}

proof fn values_are_the_items(readings: [Reading], total: StatedTotal?, end: Int, count: Int) {
  require 0 <= end <= readings.size and 0 <= count <= readings.size
  require every at in 0..readings.size {
    is_item(readings, total, at) == (at < end and readings[at] != :skipped)
  }

  claim range_list(0, count).sum(at => item_value(readings, total, at))
    == amounts.values_in(readings[..min(count, end)]).sum()
  decreases count

  if count > 0 { values_are_the_items(readings, total, end, count - 1) }
}

proof fn agrees_if_it_adds_up(report: Report) {
  claim (report.check() == :agrees) == adds_up(report.readings, report.total)

  // This ties the laws' own statement of the items to the one in the code.
  items_are_above_the_total(report)
  values_are_the_items(
    report.readings,
    report.total,
    report.above_total().size,
    report.readings.size,
  )
}

proof fn a_last_blank_is_below_the_total(
  report: Report,
  entries: [Str],
  known: Convention,
  settings: Settings,
) {
  require report.is_of(column(entries, settings), known, settings.unit())
  require report.total == settings.total
    and report.ends_in_blank == settings.skips_last_blank(report.readings)

  spec (listed, end, size) =
    (settings.skip_positions, report.above_total().size, report.readings.size)
  spec has_unlisted = any at in end + 1..size { not listed.has(at) }
  claim has_unlisted == (report.ends_in_blank and report.total_position() is not none)
  claim has_unlisted == has_blank_below_total(report.readings, settings)

  // If any entry below the total isn't listed, then neither is the one that the code looks at.
  one_unlisted_is_the_last(listed, end + 1, size)
}

proof fn one_unlisted_is_the_last(listed: [Int], start: Int, end: Int) {
  claim (every at in start..end { listed.has(at) }) or any at in start..end {
    not listed.has(at) and every later in at + 1..end { listed.has(later) }
  }

  decreases end - start

  if start < end { one_unlisted_is_the_last(listed, start + 1, end) }
}

proof fn reordered_items_add_up_alike(a: Report, b: Report) {
  require a.total == b.total and is_permutation(a.readings, b.readings)
  require every at in 0..a.readings.size {
    is_item(a.readings, a.total, at) or a.readings.get(at) == b.readings.get(at)
  }

  claim a.total_position() == b.total_position() and a.total_reading() == b.total_reading()
  claim amounts.are_converted(a.readings) == amounts.are_converted(b.readings)
  claim amounts.are_converted(a.above_total()) == amounts.are_converted(b.above_total())
  claim amounts.values_in(a.above_total()).sum() == amounts.values_in(b.above_total()).sum()

  spec end = a.above_total().size
  prove a.readings[end..] == b.readings[end..]
  prove b.readings == b.readings[..end] + b.readings[end..]
  prove is_permutation(a.readings[..end], b.readings[..end])

  // A plain sum over each list is known not to depend on its order.
  values_are_summed_one_by_one(a.above_total())
  values_are_summed_one_by_one(b.above_total())
}

proof fn values_are_summed_one_by_one(readings: [Reading]) {
  claim amounts.values_in(readings).sum()
    == readings.sum(reading => if reading is :cents(cents) { cents } else { 0 })
  decreases readings.size

  if readings.size > 0 { values_are_summed_one_by_one(readings[..readings.size - 1]) }
}
