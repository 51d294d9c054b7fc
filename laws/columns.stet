// Laws on columns: what's skipped, which entry is the total, and when a column agrees.

part of proved

pub proof fn only_what_was_asked_is_skipped(
  entries: [Str],
  known: Convention,
  settings: Settings,
  at: Size,
) {
  require at < entries.size

  spec (report, usual) = (read(entries, known, settings), read(entries, known))
  spec is_skipped = report.readings.get(at) == :skipped
  claim is_skipped
    == (settings.skip_positions.has(at)
      or (settings.skip_blanks and usual.readings.get(at) == :unreadable(:blank)))
  claim if is_skipped {
    every part: Part { not report.proving(part).has(at) }
  }

  is_read_alone(report, entries, known, settings, at)
  is_read_alone(usual, entries, known, Settings {}, at)
  leaves_nothing_if_skipped(report, entries, known, settings, at)
  parsing.dashes_make_no_blanks(entries[at], settings.dashes())
}

pub proof fn what_is_skipped_changes_nothing(
  entries: [Str],
  others: [Str],
  known: Convention,
  settings: Settings,
) {
  spec (a, b) = (read(entries, known, settings), read(others, known, settings))

  require entries.size == others.size and every at in 0..entries.size {
    entries[at] == others[at] or (a.readings.get(at) == :skipped and b.readings.get(at) == :skipped)
  }

  // Every other answer is worked out from these.
  claim a.readings == b.readings and a.convention == b.convention and a.total == b.total
  claim a.ends_in_blank == b.ends_in_blank
  claim every part: Part { a.proving(part) == b.proving(part) }

  columns_are_alike(a, entries, b, others, known, settings)
  one_column_has_one_report(a, b, column(entries, settings), known, settings.unit())
}

pub proof fn the_total_changes_no_reading(entries: [Str], known: Convention, settings: Settings) {
  spec (a, b) =
    (read(entries, known, settings), read(entries, known, Settings { ..settings, total: none }))
  claim a.readings == b.readings and a.convention == b.convention

  one_column_has_one_report(a, b, column(entries, settings), known, settings.unit())
}

// The total and the items, from README.md. The code finds them its own way, so a slip in one shows.
spec fn is_total(readings: [Reading], total: StatedTotal?, at: Int) -> Bool {
  total == :last_entry
    and 0 <= at < readings.size
    and readings[at] != :skipped
    and every later in at + 1..readings.size { readings[later] == :skipped }
}

spec fn is_item(readings: [Reading], total: StatedTotal?, at: Int) -> Bool {
  0 <= at < readings.size and readings[at] != :skipped and not is_total(readings, total, at)
}

spec fn item_value(readings: [Reading], total: StatedTotal?, at: Int) -> Int {
  if is_item(readings, total, at) and readings[at] is :cents(cents) { cents } else { 0 }
}

spec fn adds_up(readings: [Reading], total: StatedTotal?) -> Bool {
  sum = range_list(0, readings.size).sum(at => item_value(readings, total, at))
  (every at in 0..readings.size {
    if is_item(readings, total, at) { readings[at] is :cents(_) }
  })
    and sum.abs() <= Int.max_value()
    and ((total is some(:cents(given)) and given == sum) or any at in 0..readings.size {
      is_total(readings, total, at) and readings[at] is :cents(written) and written == sum
    })
}

pub proof fn a_column_agrees_only_if_it_adds_up(
  entries: [Str],
  known: Convention,
  settings: Settings,
) {
  spec report = read(entries, known, settings)
  claim (report.check() == :agrees) == adds_up(report.readings, settings.total)

  agrees_if_it_adds_up(report)
}

// Every entry below the total is skipped, so one that isn't listed was skipped for being blank.
spec fn has_blank_below_total(readings: [Reading], settings: Settings) -> Bool {
  any total_at in 0..readings.size {
    is_total(readings, settings.total, total_at)
      and any at in total_at + 1..readings.size { not settings.skip_positions.has(at) }
  }
}

// Such a blank may be the total's own cell, and then an item has been taken for it.
pub proof fn an_empty_total_never_goes_unchecked(
  entries: [Str],
  known: Convention,
  settings: Settings,
) {
  spec report = read(entries, known, settings)
  spec may_be_empty = has_blank_below_total(report.readings, settings)
  claim if may_be_empty { (report.all_cents() succeeds) == (report.check() == :agrees) }
  claim if may_be_empty { (report.sum() succeeds) == (report.check() == :agrees) }
  claim if report.all_cents() fails TotalMayBeMissing(_) { may_be_empty }
  claim if report.sum() fails TotalMayBeMissing(_) { may_be_empty }

  a_last_blank_is_below_the_total(report, entries, known, settings)
}
