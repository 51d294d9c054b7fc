// Laws on values: that each is what its entry's digits say, and is never out by a factor of 1,000.

part of proved

// Whether the entry's last `places` digits come after this format's decimal mark, and no other two
// have that mark between them.
spec fn has_places(entry: [u8], format: Format, places: Int) -> Bool {
  mark: u8 = if format.decimal_mark == :point { '.' } else { ',' }
  count = digits_of(entry).size
  0 <= places <= count
    and (places == 0
      or any at in 0..entry.size { entry[at] == mark and rank(entry, at) == count - places })
    and every at in 0..entry.size {
      entry[at] != mark
        or rank(entry, at) == 0
        or rank(entry, at) == count
        or rank(entry, at) == count - places
    }
}

// How many cents a figure of 1 is worth.
spec fn cents_in_one(settings: Settings) -> Int {
  if settings.figures_are_in_cents { 1 } else { 100 }
}

// Whether an entry's digits say exactly this many cents in a format, leaving its sign aside.
spec fn says(entry: [u8], format: Format, settings: Settings, cents: Int) -> Bool {
  digits = digits_of(entry)
  digits.size > 0 and any places in 0..digits.size + 1 {
    has_places(entry, format, places)
      and cents * 10.power(places) == cents_in_one(settings) * leading(digits, digits.size)
  }
}

// Whether an entry has no digits, and has a dash or –.– but no other hyphen or parenthesis.
spec fn is_dash_for_zero(entry: [u8]) -> Bool {
  layout.has_no_digits(entry) and any start in 0..entry.size {
    any end in 0..entry.size + 1 {
      is_for_zero(entry, start, end) and signs.keeps_sign(entry, :unsigned, start, end)
    }
  }
}

pub proof fn nothing_is_rounded_or_guessed(
  entries: [Str],
  known: Convention,
  settings: Settings,
  at: Size,
) {
  require at < entries.size

  spec report = read(entries, known, settings)
  claim report.readings.size == entries.size
  claim if report.readings[at] is :cents(cents) {
    not report.convention.formats.is_empty()
      and ((every format in report.convention.formats {
        says(entries[at], format, settings, cents.abs())
      }) or (settings.dashes_are_zeros and is_dash_for_zero(entries[at]) and cents == 0))
  }

  if report.readings[at] is :cents(cents) {
    spec (entry, verdict) =
      (parse(entries[at], settings.dashes()), report.verdict(column(entries, settings), known))
    is_read_alone(report, entries, known, settings, at)
    spec found = parsing.written_layout(entries[at], settings.dashes())
    if found.start == found.end {
      a_dash_is_worth_nothing(entry, found)
    } else {
      prove every format in report.convention.formats {
        says(entries[at], format, settings, cents.abs())
      } by {
        a_layout_says_its_cents(entry, found, verdict, format, settings, cents)
      }
    }
  }
}

// The harm, of the entries as they were written: a figure doesn't vanish from the books.
pub proof fn only_zero_becomes_zero(
  entries: [Str],
  known: Convention,
  settings: Settings,
  at: Size,
) {
  require at < entries.size and read(entries, known, settings).readings.get(at) == :cents(0)
  claim entries[at].bytes.has('0') or (settings.dashes_are_zeros and is_dash_for_zero(entries[at]))
  claim not entries[at].bytes.any(byte => byte is '1'..='9')

  spec all = digits_of(entries[at])
  nothing_is_rounded_or_guessed(entries, known, settings, at)
  if not (settings.dashes_are_zeros and is_dash_for_zero(entries[at])) {
    prove says(entries[at], read(entries, known, settings).convention.formats[0], settings, 0)
    prove every k in 0..all.size { all[k] == '0' } by {
      digits.more_digits_are_worth_more(all, k + 1, all.size)
    }
  }
}

// One entry that needs the other decimal mark is enough to keep 1,234 from being out by 1,000.
pub proof fn a_thousandfold_error_is_never_risked(
  entries: [Str],
  known: Convention,
  settings: Settings,
  at: Size,
  other: Size,
  mark: DecimalMark,
) {
  spec parsed = column(entries, settings)

  require at < entries.size and other < entries.size
  require parsed[at].finding is :clue(clue) and clue.fit.is_ambiguous()
  require parsed[other].finding is :clue(shown)
    and vote.says_yes(shown, :needs_mark(mark, known.formats))

  spec report = read(entries, known, settings)
  claim if report.readings.get(at) is some(:cents(_)) {
    report.convention.formats.any(format => format.decimal_mark == mark)
  }

  prove report.readings[at]
    == settings.unit().applied_to(settling.final_reading(parsed[at], report.verdict(parsed, known)))
  prove answer(parsed, :needs_mark(mark, known.formats)) > 0
}

// Whatever the other entries are, 1,000 is worth all its digits, with no places, or has no value,
// until the caller rules out every format that reads it so.
pub proof fn thousands_never_shrink(
  entries: [Str],
  known: Convention,
  settings: Settings,
  at: Size,
  format: Format,
) {
  require at < entries.size and vote.allows(known.formats, format)
  require parse(entries[at], settings.dashes()).finding is :clue(clue)
    and clue.fit.as_whole.has(format)

  spec (report, all) = (read(entries, known, settings), digits_of(entries[at]))
  claim if report.readings.get(at) is some(:cents(cents)) {
    cents.abs() == cents_in_one(settings) * leading(all, all.size)
  }

  if report.readings[at] is :cents(cents) {
    spec entry = parse(entries[at], settings.dashes())
    is_read_alone(report, entries, known, settings, at)
    a_whole_number_has_no_places(parsing.written_layout(entries[at], settings.dashes()), format)
    digits.worth_is_exact(all, all.size)
    if entry.finding is :clue(clue) and entry.unsigned is :cents(magnitude) {
      thousands_keep_their_size(
        clue,
        magnitude,
        report.verdict(column(entries, settings), known),
        format,
      )
    }

    prove entry.unsigned is :cents(magnitude)
      and magnitude * cents_in_one(settings) == 100 * cents.abs()
  }
}

// Whatever the other entries are, 1'500.000 has no value until the caller lists a format.
pub proof fn millions_never_shrink(
  entries: [Str],
  known: Convention,
  settings: Settings,
  at: Size,
) {
  require at < entries.size and known.formats.is_empty()
  require parse(entries[at], settings.dashes()).finding is :clue(clue) and clue.may_be_millions

  spec report = read(entries, known, settings)
  claim report.readings.get(at) is some(:doubtful(_) | :conflict(_) | :skipped)

  is_read_alone(report, entries, known, settings, at)
}

// A value that has no exact hundredth is refused, since nothing may be rounded.
spec fn is_scaled_down(reading: Reading, usual: Reading) -> Bool {
  :cents(whole) = usual else return reading == usual
  if whole % 100 != 0 { return reading == :unreadable(:fraction_of_cent) }
  reading is :cents(cents) and cents * 100 == whole
}

pub proof fn cents_change_only_the_values(entries: [Str], known: Convention, settings: Settings) {
  require settings.figures_are_in_cents

  spec without = Settings { ..settings, figures_are_in_cents: false }
  spec (report, usual) = (read(entries, known, settings), read(entries, known, without))
  claim report.convention == usual.convention and report.total == usual.total
  claim every part: Part { report.proving(part) == usual.proving(part) }
  claim report.conflicts() == usual.conflicts()
  claim report.readings.size == usual.readings.size
    and every at in 0..entries.size { is_scaled_down(report.readings[at], usual.readings[at]) }

  units_share_a_verdict(report, usual, column(entries, settings), known)
}
