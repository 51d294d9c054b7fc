// Laws about `read`, in terms of the entries as they were written, and about the step that decides
// whether one is converted. This file is only here for its proofs.

part proofs/columns, proofs/laws

import ./amounts { Report, Settings, StatedTotal, TotalMayBeMissing, read, read_lines }
import ./reader/convention { Convention, DecimalMark, Format, Negative, Part, Problem, Reading }
import ./reader/currencies
import ./reader/dashes { is_for_cents, is_for_zero }
import ./reader/digits { Magnitude, digits_of, leading, rank }
import ./reader/layout { Clue, Layout }
import ./reader/lines { lines_of }
import ./reader/parsing { Parsed, parse }
import ./reader/pieces { answer }
import ./reader/ruling { rule }
import ./reader/settling
import ./reader/signs { Sign, factor }
import ./reader/units { Unit }
import ./reader/vote { Question, Verdict }

// What a sign means, from NOTES.md. The code has its own table, so a slip in one shows.
spec fn meaning(sign: Sign, style: Negative) -> Int? {
  is_ledger = style is :credit | :debit
  match sign {
    :unsigned | :dash_for_cents => 1
    :leading_minus | :minus_before_decimal_mark if style == :leading_minus => -1
    :trailing_minus | :minus_after_abbreviation if style == :trailing_minus => -1
    :parentheses if style == :parentheses => -1
    :credit if is_ledger => if style == :credit { -1 } else { 1 }
    :debit if is_ledger => if style == :debit { -1 } else { 1 }
    else => none
  }
}

pub proof fn signs_have_their_meanings(sign: Sign, style: Negative) {
  claim factor(sign, style) == meaning(sign, style)
}

// Whether an entry is worth exactly this many cents in one convention.
spec fn is_worth(clue: Clue, magnitude: Int, format: Format, style: Negative, cents: Int) -> Bool {
  sign = meaning(clue.sign, style) else return false
  if not clue.fit.has(format) { return false }
  scale = if clue.fit.is_ambiguous() and clue.fit.as_decimal.has(format) { 1000 } else { 1 }
  cents * scale == sign * magnitude
}

spec fn all_agree(clue: Clue, magnitude: Int, verdict: Verdict, cents: Int) -> Bool {
  survivors = verdict.survivors
  not survivors.formats.is_empty()
    and not survivors.negatives.is_empty()
    and every format in survivors.formats {
      every style in survivors.negatives { is_worth(clue, magnitude, format, style, cents) }
    }
}

pub proof fn converts_only_what_all_agree_on(clue: Clue, magnitude: Magnitude, verdict: Verdict) {
  claim if rule(clue, verdict).apply(:cents(magnitude)) is :cents(cents) {
    all_agree(clue, magnitude, verdict, cents)
  }
}

// Whether the survivors give an entry three places, though `known` allows it to be thousands.
spec fn may_be_shrunk(clue: Clue, verdict: Verdict) -> Bool {
  (every format in verdict.survivors.formats { clue.fit.as_decimal.has(format) })
    and any format: Format {
      vote.allows(verdict.known.formats, format) and clue.fit.as_whole.has(format)
    }
}

// Whether an entry is like –.50 or 50 Fr.–, and `known` allows a style in which that's no minus.
spec fn may_be_no_debt(clue: Clue, known: Convention) -> Bool {
  clue.sign is :minus_before_decimal_mark | :minus_after_abbreviation and any style: Negative {
    vote.allows(known.negatives, style) and meaning(clue.sign, style) is none
  }
}

// Zero is left out because 0 DR stays in doubt with the other DR amounts.
pub proof fn converts_what_all_agree_on(
  clue: Clue,
  magnitude: Magnitude,
  verdict: Verdict,
  cents: Int,
) {
  require magnitude > 0 and all_agree(clue, magnitude, verdict, cents)
  require not (clue.fit.is_ambiguous() and verdict.is_decimal_mark_disputed)
  require not may_be_shrunk(clue, verdict) and not may_be_no_debt(clue, verdict.known)
  require not (clue.may_be_millions and verdict.known.formats.is_empty())
  require not (clue.sign == :dash_for_cents and verdict.may_minus_trail)
  require clue.currency is none
    or (verdict.survivors.currencies.size == 1
      and clue.fits_currency(verdict.survivors.currencies[0]))

  claim rule(clue, verdict).apply(:cents(magnitude)) == :cents(cents)
}

pub proof fn unreadable_digits_get_no_value(clue: Clue, problem: Problem, verdict: Verdict) {
  claim rule(clue, verdict).apply(:unreadable(problem)) is not :cents(_)
}

// The harm, from the accountant's side: a figure doesn't vanish from the books, and no total mixes
// one currency with another.
pub proof fn money_never_becomes_zero(clue: Clue, magnitude: Magnitude, verdict: Verdict) {
  claim if magnitude > 0 { rule(clue, verdict).apply(:cents(magnitude)) != :cents(0) }
}

pub proof fn a_debt_never_becomes_an_asset(clue: Clue, magnitude: Magnitude, verdict: Verdict) {
  claim if rule(clue, verdict).apply(:cents(magnitude)) is :cents(cents) {
    if clue.sign is :leading_minus | :minus_before_decimal_mark | :trailing_minus
        | :minus_after_abbreviation | :parentheses {
      cents <= 0
    }
  }

  claim if rule(clue, verdict).apply(:cents(magnitude)) is :cents(cents) {
    if clue.sign is :unsigned | :dash_for_cents { cents >= 0 }
  }
}

pub proof fn currencies_are_never_mixed(a: Clue, b: Clue, verdict: Verdict) {
  require rule(a, verdict) is :convert(_) and rule(b, verdict) is :convert(_)

  claim if a.currency is some(first) and b.currency is some(second) {
    currencies.names[first] == currencies.names[second]
  }
}

spec fn is_misfit(clue: Clue, survivors: Convention) -> Bool {
  not survivors.formats.any(format => clue.fit.has(format))
    or not survivors.negatives.any(style => meaning(clue.sign, style) is not none)
    or (clue.currency is some(at)
      and not survivors.currencies.any(name => name == currencies.names[at]))
}

pub proof fn a_misfit_is_a_conflict(clue: Clue, magnitude: Magnitude, verdict: Verdict) {
  claim (rule(clue, verdict).apply(:cents(magnitude)) is :conflict(_))
    == is_misfit(clue, verdict.survivors)
}

pub proof fn a_proof_fits_every_survivor(clue: Clue, survivors: Convention) {
  spec (formats, styles) = (survivors.formats, survivors.negatives)
  claim ruling.is_proof(clue, survivors, :format)
    == (formats.size > 0
      and formats.all(format => clue.fit.has(format))
      and any format: Format { not clue.fit.has(format) })
  claim ruling.is_proof(clue, survivors, :negative)
    == (styles.size > 0
      and styles.all(style => meaning(clue.sign, style) is not none)
      and any style: Negative { meaning(clue.sign, style) is none })
  claim ruling.is_proof(clue, survivors, :currency)
    == (clue.currency is some(at)
      and survivors.currencies.size > 0
      and survivors.currencies.all(name => name == currencies.names[at]))
}

// Whether two clues vote alike, and are proofs and conflicts alike.
spec fn are_same_evidence(a: Clue, b: Clue, verdict: Verdict) -> Bool {
  survivors = verdict.survivors
  (every question: Question { vote.says_yes(a, question) == vote.says_yes(b, question) })
    and every part: Part {
      ruling.is_proof(a, survivors, part) == ruling.is_proof(b, survivors, part)
        and (rule(a, verdict) == :conflict(part)) == (rule(b, verdict) == :conflict(part))
    }
}

// 1'500.000 is evidence just as 1'500.00 is.
pub proof fn millions_vote_as_usual(clue: Clue, verdict: Verdict) {
  claim are_same_evidence(clue, Clue { ..clue, may_be_millions: false }, verdict)
}

// 50 Fr.– is evidence just as 50 Fr. – is.
pub proof fn a_closing_dash_votes_as_a_trailing_minus(clue: Clue, verdict: Verdict) {
  require clue.sign == :minus_after_abbreviation
  claim are_same_evidence(clue, Clue { ..clue, sign: :trailing_minus }, verdict)
}

// What the parser finds in each entry, or else that it's skipped.
spec fn column(entries: [Str], settings: Settings) -> [Parsed] {
  claim result.size == entries.size

  settings.applied_to(entries.map(entry => parse(entry, settings.dashes())))
}

// Whether the entry's last `places` digits come after this format's decimal mark, and no other two
// have that mark between them.
spec fn has_places(entry: [u8], format: Format, places: Int) -> Bool {
  mark: u8 = if format.decimal_mark == :point { '.' } else { ',' }
  count = digits_of(entry).size
  0 <= places <= count
    and (places == 0
      or any at in 0..entry.size { entry[at] == mark and rank(entry, at) == count - places })
    and every at in 0..entry.size {
      entry[at] != mark
        or rank(entry, at) == 0
        or rank(entry, at) == count
        or rank(entry, at) == count - places
    }
}

// How many cents a figure of 1 is worth.
spec fn cents_in_one(settings: Settings) -> Int {
  if settings.figures_are_in_cents { 1 } else { 100 }
}

// Whether an entry's digits say exactly this many cents in a format, leaving its sign aside.
spec fn says(entry: [u8], format: Format, settings: Settings, cents: Int) -> Bool {
  digits = digits_of(entry)
  digits.size > 0 and any places in 0..digits.size + 1 {
    has_places(entry, format, places)
      and cents * 10.power(places) == cents_in_one(settings) * leading(digits, digits.size)
  }
}

// Whether an entry has no digits, and has a dash or –.– but no other hyphen or parenthesis.
spec fn is_dash_for_zero(entry: [u8]) -> Bool {
  layout.has_no_digits(entry) and any start in 0..entry.size {
    any end in 0..entry.size + 1 {
      is_for_zero(entry, start, end) and signs.keeps_sign(entry, :unsigned, start, end)
    }
  }
}

// Whether this byte is part of an ending like ,- or /- that's straight after the last digit.
spec fn is_dash_for_cents(entry: [u8], at: Int) -> Bool {
  last = entry.find_last_where(byte => byte.is_digit()) else return false
  any end in 0..entry.size + 1 { is_for_cents(entry, last + 1, end) and last < at < end }
}

pub proof fn nothing_is_rounded_or_guessed(
  entries: [Str],
  known: Convention,
  settings: Settings,
  at: Size,
) {
  require at < entries.size

  spec report = read(entries, known, settings)
  claim report.readings.size == entries.size
  claim if report.readings[at] is :cents(cents) {
    not report.convention.formats.is_empty()
      and ((every format in report.convention.formats {
        says(entries[at], format, settings, cents.abs())
      }) or (settings.dashes_are_zeros and is_dash_for_zero(entries[at]) and cents == 0))
  }

  if report.readings[at] is :cents(cents) {
    spec (entry, verdict) =
      (parse(entries[at], settings.dashes()), report.verdict(column(entries, settings), known))
    is_read_alone(report, entries, known, settings, at)
    spec found = parsing.written_layout(entries[at], settings.dashes())
    if found.start == found.end {
      a_dash_is_worth_nothing(entry, found)
    } else {
      prove every format in report.convention.formats {
        says(entries[at], format, settings, cents.abs())
      } by {
        a_layout_says_its_cents(entry, found, verdict, format, settings, cents)
      }
    }
  }
}

// The harms, of the entries as they were written.
pub proof fn only_zero_becomes_zero(
  entries: [Str],
  known: Convention,
  settings: Settings,
  at: Size,
) {
  require at < entries.size and read(entries, known, settings).readings.get(at) == :cents(0)
  claim entries[at].bytes.has('0') or (settings.dashes_are_zeros and is_dash_for_zero(entries[at]))
  claim not entries[at].bytes.any(byte => byte is '1'..='9')

  spec all = digits_of(entries[at])
  nothing_is_rounded_or_guessed(entries, known, settings, at)
  if not (settings.dashes_are_zeros and is_dash_for_zero(entries[at])) {
    prove says(entries[at], read(entries, known, settings).convention.formats[0], settings, 0)
    prove every k in 0..all.size { all[k] == '0' } by {
      digits.more_digits_are_worth_more(all, k + 1, all.size)
    }
  }
}

pub proof fn a_minus_or_a_parenthesis_is_never_lost(
  entries: [Str],
  known: Convention,
  settings: Settings,
  at: Size,
  sign_at: Size,
) {
  require at < entries.size and entries[at].bytes.get(sign_at) is some('-' | '(' | ')')
  require not (settings.dashes_are_zeros and is_dash_for_cents(entries[at], sign_at))

  spec report = read(entries, known, settings)
  claim if report.readings.get(at) is some(:cents(cents)) { cents <= 0 }

  if report.readings[at] is :cents(_) {
    spec (entry, verdict) =
      (parse(entries[at], settings.dashes()), report.verdict(column(entries, settings), known))
    is_read_alone(report, entries, known, settings, at)
    spec found = parsing.written_layout(entries[at], settings.dashes())
    if found.start == found.end {
      a_dash_is_worth_nothing(entry, found)
    } else if entry.unsigned is :cents(magnitude) {
      prove found.entry.find_last_where(byte => byte.is_digit()) == found.end - 1
      prove not (found.end <= sign_at < found.end + found.filler_size)
      a_debt_never_becomes_an_asset(found.clue, magnitude, verdict)
    }
  }
}

// Whether two reports say the same of one entry in each.
spec fn agree(a: Report, a_at: Int, b: Report, b_at: Int) -> Bool {
  a.readings.get(a_at) == b.readings.get(b_at)
    and every part: Part { a.proving(part).has(a_at) == b.proving(part).has(b_at) }
}

// Whether these are the same entries, and those at the positions to skip haven't moved.
spec fn is_reordering(entries: [Str], shuffled: [Str], settings: Settings) -> Bool {
  is_permutation(entries, shuffled)
    and every at in settings.skip_positions { entries.get(at) == shuffled.get(at) }
}

pub proof fn order_changes_nothing_else(
  entries: [Str],
  shuffled: [Str],
  known: Convention,
  settings: Settings,
) {
  require is_reordering(entries, shuffled, settings)

  spec (a, b) = (read(entries, known, settings), read(shuffled, known, settings))
  spec skips = settings.skip_positions
  claim a.convention == b.convention
  claim every from in 0..entries.size {
    every to in 0..shuffled.size {
      if entries[from] == shuffled[to] and skips.has(from) == skips.has(to) {
        agree(a, from, b, to)
      }
    }
  }

  columns_are_reordered(entries, shuffled, settings)
  reports_agree(a, column(entries, settings), b, column(shuffled, settings), known, settings.unit())
}

pub proof fn lines_are_read_as_entries(
  text: [u8],
  entries: [Str],
  known: Convention,
  settings: Settings,
) {
  spec written = lines_of(text.strip_prefix("\u{feff}") else text)

  require written.size == entries.size
    and every at in 0..entries.size { written[at] == entries[at].bytes }

  spec (a, b) = (read_lines(text, known, settings), read(entries, known, settings))
  claim a.convention == b.convention and a.readings.size == entries.size and a.total == b.total
  claim a.ends_in_blank == b.ends_in_blank
  claim every at in 0..entries.size { agree(a, at, b, at) }

  spec parsed = column(entries, settings)
  prove written.map(line => parse(line, settings.dashes()))
    == entries.map(entry => parse(entry, settings.dashes()))
  reports_agree(a, parsed, b, parsed, known, settings.unit())
}

pub proof fn every_misfit_is_reported(
  entries: [Str],
  known: Convention,
  settings: Settings,
  at: Size,
) {
  require at < entries.size

  spec (report, entry) = (read(entries, known, settings), column(entries, settings)[at])
  claim report.conflicts().has(at)
    == (entry.finding is :clue(clue) and is_misfit(clue, report.convention))
  claim report.conflicts().has(at) == (report.readings.get(at) is some(:conflict(_)))

  spec verdict = report.verdict(column(entries, settings), known)
  prove report.readings[at] == settings.unit().applied_to(settling.final_reading(entry, verdict))
  conflicts_are_listed(report, at)
  if entry.finding is :clue(clue) {
    a_misfit_is_a_conflict(clue, 0, verdict)
    prove (settling.final_reading(entry, verdict) is :conflict(_))
      == (rule(clue, verdict) is :conflict(_))
  }
}

// One entry that needs the other decimal mark is enough to keep 1,234 from being out by 1,000.
pub proof fn a_thousandfold_error_is_never_risked(
  entries: [Str],
  known: Convention,
  settings: Settings,
  at: Size,
  other: Size,
  mark: DecimalMark,
) {
  spec parsed = column(entries, settings)

  require at < entries.size and other < entries.size
  require parsed[at].finding is :clue(clue) and clue.fit.is_ambiguous()
  require parsed[other].finding is :clue(shown)
    and vote.says_yes(shown, :needs_mark(mark, known.formats))

  spec report = read(entries, known, settings)
  claim if report.readings.get(at) is some(:cents(_)) {
    report.convention.formats.any(format => format.decimal_mark == mark)
  }

  prove report.readings[at]
    == settings.unit().applied_to(settling.final_reading(parsed[at], report.verdict(parsed, known)))
  prove answer(parsed, :needs_mark(mark, known.formats)) > 0
}

// Whatever the other entries are, 1,000 is worth all its digits, with no places, or has no value,
// until the caller rules out every format that reads it so.
pub proof fn thousands_never_shrink(
  entries: [Str],
  known: Convention,
  settings: Settings,
  at: Size,
  format: Format,
) {
  require at < entries.size and vote.allows(known.formats, format)
  require parse(entries[at], settings.dashes()).finding is :clue(clue)
    and clue.fit.as_whole.has(format)

  spec (report, all) = (read(entries, known, settings), digits_of(entries[at]))
  claim if report.readings.get(at) is some(:cents(cents)) {
    cents.abs() == cents_in_one(settings) * leading(all, all.size)
  }

  if report.readings[at] is :cents(cents) {
    spec entry = parse(entries[at], settings.dashes())
    is_read_alone(report, entries, known, settings, at)
    a_whole_number_has_no_places(parsing.written_layout(entries[at], settings.dashes()), format)
    digits.worth_is_exact(all, all.size)
    if entry.finding is :clue(clue) and entry.unsigned is :cents(magnitude) {
      thousands_keep_their_size(
        clue,
        magnitude,
        report.verdict(column(entries, settings), known),
        format,
      )
    }

    prove entry.unsigned is :cents(magnitude)
      and magnitude * cents_in_one(settings) == 100 * cents.abs()
  }
}

// Whatever the other entries are, 1'500.000 has no value until the caller lists a format.
pub proof fn millions_never_shrink(
  entries: [Str],
  known: Convention,
  settings: Settings,
  at: Size,
) {
  require at < entries.size and known.formats.is_empty()
  require parse(entries[at], settings.dashes()).finding is :clue(clue) and clue.may_be_millions

  spec report = read(entries, known, settings)
  claim report.readings.get(at) is some(:doubtful(_) | :conflict(_) | :skipped)

  is_read_alone(report, entries, known, settings, at)
}

// Whatever the other entries are, –.50 has no value until the caller rules out every style but the
// leading minus, and nor has 50 Fr.– until only the trailing minus is left.
pub proof fn a_doubtful_minus_is_never_guessed_at(
  entries: [Str],
  known: Convention,
  settings: Settings,
  at: Size,
  minus: Negative,
) {
  require at < entries.size
  require parse(entries[at], settings.dashes()).finding is :clue(clue)
    and (clue.sign, minus) is (:minus_before_decimal_mark, :leading_minus)
      | (:minus_after_abbreviation, :trailing_minus)

  spec report = read(entries, known, settings)
  claim if report.readings.get(at) is some(:cents(cents)) {
    cents <= 0 and every style: Negative { known.negatives.has(style) == (style == minus) }
  }

  is_read_alone(report, entries, known, settings, at)
}

// 12,- has no value if the caller lists the trailing minus, or lists no style and an entry has one.
pub proof fn a_trailing_minus_is_never_taken_for_zeros(
  entries: [Str],
  known: Convention,
  settings: Settings,
  at: Size,
  other: Size,
) {
  spec parsed = column(entries, settings)

  require at < entries.size and other < entries.size
  require parsed[at].finding is :clue(clue) and clue.sign == :dash_for_cents
  require known.negatives.has(:trailing_minus)
    or (known.negatives.is_empty()
      and parsed[other].finding is :clue(shown)
      and shown.sign is :trailing_minus | :minus_after_abbreviation)

  spec report = read(entries, known, settings)
  claim report.readings.get(at) is some(:conflict(_) | :doubtful(:format | :negative))

  prove report.readings[at]
    == settings.unit().applied_to(settling.final_reading(parsed[at], report.verdict(parsed, known)))
  prove report.verdict(parsed, known).may_minus_trail
}

pub proof fn only_what_was_asked_is_skipped(
  entries: [Str],
  known: Convention,
  settings: Settings,
  at: Size,
) {
  require at < entries.size

  spec (report, usual) = (read(entries, known, settings), read(entries, known))
  spec is_skipped = report.readings.get(at) == :skipped
  claim is_skipped
    == (settings.skip_positions.has(at)
      or (settings.skip_blanks and usual.readings.get(at) == :unreadable(:blank)))
  claim if is_skipped {
    every part: Part { not report.proving(part).has(at) }
  }

  is_read_alone(report, entries, known, settings, at)
  is_read_alone(usual, entries, known, Settings {}, at)
  leaves_nothing_if_skipped(report, entries, known, settings, at)
  parsing.dashes_make_no_blanks(entries[at], settings.dashes())
}

pub proof fn what_is_skipped_changes_nothing(
  entries: [Str],
  others: [Str],
  known: Convention,
  settings: Settings,
) {
  spec (a, b) = (read(entries, known, settings), read(others, known, settings))

  require entries.size == others.size and every at in 0..entries.size {
    entries[at] == others[at] or (a.readings.get(at) == :skipped and b.readings.get(at) == :skipped)
  }

  // Every other answer is worked out from these.
  claim a.readings == b.readings and a.convention == b.convention and a.total == b.total
  claim a.ends_in_blank == b.ends_in_blank
  claim every part: Part { a.proving(part) == b.proving(part) }

  columns_are_alike(a, entries, b, others, known, settings)
  one_column_has_one_report(a, b, column(entries, settings), known, settings.unit())
}

pub proof fn the_total_changes_no_reading(entries: [Str], known: Convention, settings: Settings) {
  spec (a, b) =
    (read(entries, known, settings), read(entries, known, Settings { ..settings, total: none }))
  claim a.readings == b.readings and a.convention == b.convention

  one_column_has_one_report(a, b, column(entries, settings), known, settings.unit())
}

// A value that has no exact hundredth is refused, since nothing may be rounded.
spec fn is_scaled_down(reading: Reading, usual: Reading) -> Bool {
  :cents(whole) = usual else return reading == usual
  if whole % 100 != 0 { return reading == :unreadable(:fraction_of_cent) }
  reading is :cents(cents) and cents * 100 == whole
}

pub proof fn cents_change_only_the_values(entries: [Str], known: Convention, settings: Settings) {
  require settings.figures_are_in_cents

  spec without = Settings { ..settings, figures_are_in_cents: false }
  spec (report, usual) = (read(entries, known, settings), read(entries, known, without))
  claim report.convention == usual.convention and report.total == usual.total
  claim every part: Part { report.proving(part) == usual.proving(part) }
  claim report.conflicts() == usual.conflicts()
  claim report.readings.size == usual.readings.size
    and every at in 0..entries.size { is_scaled_down(report.readings[at], usual.readings[at]) }

  units_share_a_verdict(report, usual, column(entries, settings), known)
}

// The total and the items, from NOTES.md. The code finds them its own way, so a slip in one shows.
spec fn is_total(readings: [Reading], total: StatedTotal?, at: Int) -> Bool {
  total == :last_entry
    and 0 <= at < readings.size
    and readings[at] != :skipped
    and every later in at + 1..readings.size { readings[later] == :skipped }
}

spec fn is_item(readings: [Reading], total: StatedTotal?, at: Int) -> Bool {
  0 <= at < readings.size and readings[at] != :skipped and not is_total(readings, total, at)
}

spec fn item_value(readings: [Reading], total: StatedTotal?, at: Int) -> Int {
  if is_item(readings, total, at) and readings[at] is :cents(cents) { cents } else { 0 }
}

spec fn adds_up(readings: [Reading], total: StatedTotal?) -> Bool {
  sum = range_list(0, readings.size).sum(at => item_value(readings, total, at))
  (every at in 0..readings.size {
    if is_item(readings, total, at) { readings[at] is :cents(_) }
  })
    and sum.abs() <= Int.max_value()
    and ((total is some(:cents(given)) and given == sum) or any at in 0..readings.size {
      is_total(readings, total, at) and readings[at] is :cents(written) and written == sum
    })
}

pub proof fn a_column_agrees_only_if_it_adds_up(
  entries: [Str],
  known: Convention,
  settings: Settings,
) {
  spec report = read(entries, known, settings)
  claim (report.check() == :agrees) == adds_up(report.readings, settings.total)

  agrees_if_it_adds_up(report)
}

// Every entry below the total is skipped, so one that isn't listed was skipped for being blank.
spec fn has_blank_below_total(readings: [Reading], settings: Settings) -> Bool {
  any total_at in 0..readings.size {
    is_total(readings, settings.total, total_at)
      and any at in total_at + 1..readings.size { not settings.skip_positions.has(at) }
  }
}

// Such a blank may be the total's own cell, and then an item has been taken for it.
pub proof fn an_empty_total_never_goes_unchecked(
  entries: [Str],
  known: Convention,
  settings: Settings,
) {
  spec report = read(entries, known, settings)
  spec may_be_empty = has_blank_below_total(report.readings, settings)
  claim if may_be_empty { (report.all_cents() succeeds) == (report.check() == :agrees) }
  claim if may_be_empty { (report.sum() succeeds) == (report.check() == :agrees) }
  claim if report.all_cents() fails TotalMayBeMissing(_) { may_be_empty }
  claim if report.sum() fails TotalMayBeMissing(_) { may_be_empty }

  a_last_blank_is_below_the_total(report, entries, known, settings)
}

pub proof fn order_changes_no_sum(
  entries: [Str],
  shuffled: [Str],
  known: Convention,
  settings: Settings,
) {
  spec (a, b) = (read(entries, known, settings), read(shuffled, known, settings))

  require is_reordering(entries, shuffled, settings)
  require every at in 0..entries.size {
    is_item(a.readings, settings.total, at) or entries.get(at) == shuffled.get(at)
  }

  claim (a.sum() succeeds) == (b.sum() succeeds)
  claim if a.sum() returns sum { b.sum() == sum }
  claim (a.check() == :agrees) == (b.check() == :agrees)

  spec (one, other) = (column(entries, settings), column(shuffled, settings))
  columns_are_reordered(entries, shuffled, settings)
  reports_agree(a, one, b, other, known, settings.unit())
  prove every at in 0..entries.size {
    is_item(a.readings, a.total, at) or a.readings[at] == b.readings[at]
  } by {
    prove is_item(a.readings, a.total, at) or one[at] == other[at]
  }

  reordered_items_add_up_alike(a, b)
  a_last_blank_is_below_the_total(a, entries, known, settings)
  a_last_blank_is_below_the_total(b, shuffled, known, settings)
}
