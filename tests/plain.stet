// The plain parser that the package has to match. It tries each convention on each entry's text,
// and shares no code with the package, only its public types and its list of currencies.

import amounts {
  Check, Convention, Difference, Format, Negative, Part, Problem, Reading, Settings, Unconverted,
}
import ../reader/currencies
import ./outcome { Column, Outcome, Sum }

// `signs` has the signs as they're written, with N for the number, as in "(N)".
data Entry {
  number: Text,
  signs: Text,
  currency: Text?,
  has_minus_before_mark: Bool,
  has_dash_after_mark: Bool,
  has_minus_after_point: Bool,
}

type Parsed = entry(Entry) | malformed(Problem) | skipped

// A number's digits, on each side of its decimal mark.
data Digits { whole: Text, fraction: Text }

const digit = ascii_set("0123456789")

fn parse(written: Str, dashes_are_zeros: Bool) -> Entry fails Problem {
  var text = copy written
  for space in ["\u{a0}", "\u{2009}", "\u{202f}"] { text = text.replace(space, " ") }
  text = text.replace("\u{2019}", "'").replace("\u{2013}", "-").replace("\u{2212}", "-")
  if text.trim_chars(ascii_set(" \t\r\n")).is_empty() { fail :blank }
  as_written = copy text
  if dashes_are_zeros { text = with_zeros(text) }

  var start = text.find_in(digit) else fail :no_digits
  end = 1 + (text.bytes.find_last_where(byte => byte.is_digit()) else never)
  follows_rupee_point = ["₹.", "₨."].any(sign => text[..start].ends_with(sign))
  if start > 0 and text[start - 1] is '.' | ',' and not follows_rupee_point {
    if text[..start - 1].char_list().last()
        is not some('a'..='z' | 'A'..='Z' | '/' | '\u{c0}'..='\u{4ff}') {
      start -= 1
    }
  }

  number = text[start..end]
  if Format.all.all(format => digits_in(number, format) is none) { fail :bad_number }

  (sign_before, currency_before) = parse_side(text[..start])
  (sign_after, currency_after) = parse_side(text[end..])
  if currency_before is not none and currency_after is not none { fail :bad_symbol }
  signs = "{sign_before}N{sign_after}"
  if Negative.all.all(style => sign_in(signs, style) is none) { fail :bad_sign }
  before_digits = text[..start].cut('-').1 else ""
  (after_digits, after_minus) = text[end..].cut('-')
  if before_digits.has('\t') or (after_minus is not none and after_digits.has('\t')) {
    fail :minus_past_tab
  }

  has_minus_before_mark = text.contains("-.") or text.contains("-,")
  has_dash_after_mark = as_written.bytes.find_last_where(byte => byte.is_digit()) is some(last)
    and as_written.get(last + 1) is some('.' | ',')
  Entry {
    number,
    signs,
    currency: currency_before else currency_after,
    has_minus_before_mark,
    has_dash_after_mark,
    has_minus_after_point: currency_after is some(name)
      and name.ends_with(".")
      and text[end..].contains("{name}-"),
  }
}

// An em dash that's left in the text is an unknown symbol.
fn with_zeros(text: Str) -> Text {
  if text.bytes.find_last_where(byte => byte.is_digit()) is some(last) {
    [mark, ..] = text[last + 1..].bytes else return text
    if mark is not '.' | ',' | '/' { return text }
    var rest = text[last + 2..], count = 0
    while (rest.strip_prefix("-") else rest.strip_prefix("—")) is some(shorter) {
      rest = shorter
      count += 1
    }

    if mark == '/' and count == 1 { return "{text[..last + 1]}.00{rest}" }
    if mark != '/' and count is 1 | 2 { return "{text[..last + 2]}00{rest}" }
  } else {
    all_alike = text.replace("—", "-")
    for filler in ["-.-", "-,-", "-"] {
      (before, rest) = all_alike.cut_text(filler)
      after = rest else continue
      around = "{before} {after}"
      name = around.trim_chars(ascii_set(" \t\r\n"))
      if name.is_empty() or currencies.names.has(name) { return "{before}0{after}" }
    }
  }

  text
}

fn parse_side(text: Str) -> (Text, Text?) fails Problem {
  var spaced = text.replace("\t", " ").replace("\r", " ").replace("\n", " ")
  for mark in ["-", "+", "(", ")", ",", "'"] { spaced = spaced.replace(mark, " {mark} ") }

  var sign = "", currency: Text? = none
  for word in spaced.split(' ').filter(word => not word.is_empty()) {
    if word[0] is '.' | ',' | '\'' { fail :bad_number }
    if ["-", "+", "(", ")", "CR", "CR.", "DR", "DR."].has(word.upper_ascii()) {
      if not sign.is_empty() { fail :bad_sign }
      sign = word.upper_ascii().replace(".", "")
    } else {
      if currency is not none or not currencies.names.has(word) { fail :bad_symbol }
      currency = word
    }
  }

  (sign, currency)
}

// The group mark and the decimal mark.
table marks_of(format: Format) -> (u8, u8) {
  :comma_point or :indian => (',', '.')
  :point_comma            => ('.', ',')
  :space_point            => (' ', '.')
  :space_comma            => (' ', ',')
  :apostrophe_point       => ('\'', '.')
  :apostrophe_comma       => ('\'', ',')
}

// Takes the group marks out, and accepts the number if the format would put them back in their
// places.
fn digits_in(number: Str, format: Format) -> Digits? {
  (group_mark, decimal_mark) = marks_of(format)
  (grouped, after_mark) = number.bytes.cut(decimal_mark)
  whole = grouped.filter(byte => byte != group_mark)
  fraction = after_mark else ""
  if not concat([whole, fraction]).all(byte => byte.is_digit()) { return none }

  var regrouped = List<u8>()
  for at, byte in whole {
    left = whole.size - at
    starts_group = if format == :indian { left >= 3 and left % 2 == 1 } else { left % 3 == 0 }
    if at > 0 and starts_group { regrouped.push(group_mark) }
    regrouped.push(byte)
  }

  if grouped != whole and (grouped != regrouped or grouped.starts_with(['0', group_mark])) {
    return none
  }

  Digits { whole: whole.utf8_lossy(), fraction: fraction.utf8_lossy() }
}

fn sign_in(signs: Str, style: Negative) -> Int? {
  match signs {
    "N" | "+N" | "N+" => 1
    "-N" if style == :leading_minus => -1
    "N-" if style == :trailing_minus => -1
    "(N)" if style == :parentheses => -1
    "CRN" | "NCR" if style is :credit | :debit => if style == :credit { -1 } else { 1 }
    "DRN" | "NDR" if style is :credit | :debit => if style == :debit { -1 } else { 1 }
    else => none
  }
}

fn value_of(digits: Digits, sign: Int, is_in_cents: Bool) -> Reading {
  fraction = digits.fraction.trim_end_chars("0").pad_end(2, '0')
  if fraction.size > 2 { return :unreadable(:fraction_of_cent) }
  cents = "{digits.whole}{fraction}".to_int() else return :unreadable(:too_large)
  if not is_in_cents { return :cents(sign * cents) }

  // The figure itself counts the cents.
  if fraction != "00" { return :unreadable(:fraction_of_cent) }
  :cents(sign * ("0{digits.whole}".to_int() else never))
}

fn parse_at(position: Int, text: Str, settings: Settings) -> Parsed {
  if settings.skip_positions.has(position) { return :skipped }
  (Parsed.entry(parse(text, settings.dashes_are_zeros))) catch problem {
    if problem == :blank and settings.skip_blanks { :skipped } else { :malformed(problem) }
  }
}

pub fn read(texts: [Str], known: Convention, settings: Settings = Settings {}) -> Outcome {
  parsed = List.filled_by(texts.size, at => parse_at(at, texts[at], settings))
  entries = parsed.filter_map(one => if one is :entry(entry) { entry } else { none })

  formats = Format.all.filter(format => known.formats.is_empty() or known.formats.has(format))
  var styles =
    Negative.all.filter(style => known.negatives.is_empty() or known.negatives.has(style))
  if styles.has(:credit) and entries.any(entry => entry.signs.contains("CR")) {
    styles.retain(style => style != :debit)
  }

  seen = entries.filter_map(entry => entry.currency)
  names = Set.of(if known.currencies.is_empty() { seen } else { known.currencies }).keys().sorted()
  convention = Convention {
    formats: winners(
      formats,
      format => entries.count(entry => digits_in(entry.number, format) is not none),
    ),
    negatives: winners(
      styles,
      style => entries.count(entry => sign_in(entry.signs, style) is not none),
    ),
    currencies: winners(names, name => entries.count(entry => entry.currency == name)),
  }

  // The decimal marks that some entry can't do without.
  shown = entries.filter_map(entry => {
    fitting = formats.filter(format => digits_in(entry.number, format) is not none)
    only(fitting.map(format => marks_of(format).1))
  })

  may_minus_trail = known.negatives.has(:trailing_minus)
    or (known.negatives.is_empty() and entries.any(entry => entry.signs == "N-"))

  var readings = List<Reading>(), proofs = List.filled(3, List<Int>()), conflicts = List<Int>()
  for position, one in parsed {
    match one {
      :malformed(problem) => readings.push(:unreadable(problem))
      :skipped => readings.push(:skipped)
      :entry(entry) => {
        reading =
          judge(entry, known, convention, shown, may_minus_trail, settings.figures_are_in_cents)
        readings.push(reading)
        if reading is :conflict(_) { conflicts.push(position) }
        for part in Part.all {
          if proves(entry, convention, part) { proofs[Int(part)].push(position) }
        }
      }
    }
  }

  Outcome { readings, convention, proofs, conflicts, column: add_up(readings, settings) }
}

pub fn add_up(readings: [Reading], settings: Settings) -> Column {
  kept = List.filled_by(readings.size, at => at).filter(at => readings[at] != :skipped)
  var items = copy kept
  total: Reading? = match settings.total {
    none => none
    some(:cents(cents)) => :cents(cents)
    some(:last_entry) => items.pop().map(at => readings[at])
  }

  values = items.filter_map(at => if readings[at] is :cents(cents) { cents } else { none })
  sum = sum_of(values)
  check: Check = if total is none {
    :unchecked(:no_total)
  } else if kept.first_where(at => readings[at] is not :cents(_)) is some(position) {
    :unchecked(:no_value(position))
  } else if sum is :cents(found) and total is some(:cents(wanted)) {
    if found == wanted { :agrees } else { :differs(Difference { sum: found, total: wanted }) }
  } else {
    :unchecked(:sum_too_large)
  }

  if items.first_where(at => readings[at] is not :cents(_)) is some(position) {
    entry = Unconverted { position, reading: readings[position] }
    return Column { values: :unconverted(entry), sum: :unconverted(entry), check }
  }

  if settings.total == :last_entry and check != :agrees and kept.last() is some(position) {
    for later in position + 1..readings.size {
      if settings.skip_positions.has(later) { continue }
      return Column {
        values: :total_may_be_missing(position),
        sum: if sum == :sum_too_large { sum } else { :total_may_be_missing(position) },
        check,
      }
    }
  }

  Column { values: :all(values), sum, check }
}

fn sum_of(values: [Int]) -> Sum {
  exact = values.sum(value => i128(value))
  if "{exact}".trim_prefix("-").to_int() is none { :sum_too_large } else { :cents(Int(exact)) }
}

fn winners<T: Copy + Owned>(choices: [T], votes: fn(T) -> Int) -> List<T> {
  most = choices.map(votes).max() else 0
  choices.filter(choice => votes(choice) == most)
}

// Returns the item that a list consists of, if it has just one, however many times.
fn only<T: Copy + Equal>(items: [T]) -> T? {
  first = try items.first()
  if items.all(item => item == first) { first } else { none }
}

// A conflict is named before a doubt. Of either kind, the format comes before the sign, and the
// sign before the currency. But three places raise a doubt only if the vote has left no other.
fn judge(
  entry: Entry,
  known: Convention,
  convention: Convention,
  shown: [u8],
  may_minus_trail: Bool,
  is_in_cents: Bool,
) -> Reading {
  numbers = convention.formats.filter_map(format => digits_in(entry.number, format))
  signs = convention.negatives.filter_map(style => sign_in(entry.signs, style))
  if numbers.is_empty() { return :conflict(:format) }
  if signs.is_empty() { return :conflict(:negative) }
  if entry.currency is some(name) and not convention.currencies.has(name) {
    return :conflict(:currency)
  }

  if numbers.size < convention.formats.size { return :doubtful(:format) }
  number = only(numbers) else return :doubtful(:format)
  has_two_meanings = only(Format.all.filter_map(format => digits_in(entry.number, format))) is none
  if has_two_meanings and shown.any(mark => mark != marks_of(convention.formats[0]).1) {
    return :doubtful(:format)
  }

  is_sign_open = signs.size < convention.negatives.size
    or only(signs) is none
    or (entry.has_dash_after_mark and entry.signs == "N" and may_minus_trail)
  is_currency_open = entry.currency is not none and convention.currencies.size > 1
  if not is_sign_open and not is_currency_open and has_unconfirmed_places(entry, number, known) {
    return :doubtful(:format)
  }

  if is_sign_open or has_unconfirmed_minus(entry, known) { return :doubtful(:negative) }
  if is_currency_open { return :doubtful(:currency) }
  value_of(number, signs[0], is_in_cents)
}

// Whether the three digits after the decimal mark may be a group, as in 1,000 or 1'500.000.
fn has_unconfirmed_places(entry: Entry, number: Digits, known: Convention) -> Bool {
  if number.fraction.size != 3 { return false }
  allowed = Format.all.filter(format => known.formats.is_empty() or known.formats.has(format))
  as_thousands = Digits { whole: number.whole + number.fraction, fraction: "" }
  allowed.any(format => digits_in(entry.number, format) == as_thousands)
    or (known.formats.is_empty() and entry.number.has('\''))
}

// Whether the minus may be only a dash, as in –.50 or 50 Fr.–.
fn has_unconfirmed_minus(entry: Entry, known: Convention) -> Bool {
  (entry.has_minus_before_mark and only(known.negatives) != :leading_minus)
    or (entry.has_minus_after_point and only(known.negatives) != :trailing_minus)
}

fn proves(entry: Entry, convention: Convention, part: Part) -> Bool {
  match part {
    :format => {
      ruled_out = Format.all.filter(format => digits_in(entry.number, format) is none)
      not ruled_out.is_empty() and not convention.formats.any(format => ruled_out.has(format))
    }
    :negative => {
      ruled_out = Negative.all.filter(style => sign_in(entry.signs, style) is none)
      not ruled_out.is_empty() and not convention.negatives.any(style => ruled_out.has(style))
    }
    :currency => entry.currency is some(name) and convention.currencies == [name]
  }
}
