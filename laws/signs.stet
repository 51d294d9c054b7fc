// Laws on signs: what each means, that none is lost, and when a dash is left in doubt.

part of proved

// What a sign means, from NOTES.md. The code has its own table, so a slip in one shows.
spec fn meaning(sign: Sign, style: Negative) -> Int? {
  is_ledger = style is :credit | :debit
  match sign {
    :unsigned | :dash_for_cents => 1
    :leading_minus | :minus_before_decimal_mark if style == :leading_minus => -1
    :trailing_minus | :minus_after_abbreviation if style == :trailing_minus => -1
    :parentheses if style == :parentheses => -1
    :credit if is_ledger => if style == :credit { -1 } else { 1 }
    :debit if is_ledger => if style == :debit { -1 } else { 1 }
    else => none
  }
}

pub proof fn signs_have_their_meanings(sign: Sign, style: Negative) {
  claim factor(sign, style) == meaning(sign, style)
}

pub proof fn a_debt_never_becomes_an_asset(clue: Clue, magnitude: Magnitude, verdict: Verdict) {
  claim if rule(clue, verdict).apply(:cents(magnitude)) is :cents(cents) {
    if clue.sign is :leading_minus | :minus_before_decimal_mark | :trailing_minus
        | :minus_after_abbreviation | :parentheses {
      cents <= 0
    }
  }

  claim if rule(clue, verdict).apply(:cents(magnitude)) is :cents(cents) {
    if clue.sign is :unsigned | :dash_for_cents { cents >= 0 }
  }
}

// Whether this byte is part of an ending like ,- or /- that's straight after the last digit.
spec fn is_dash_for_cents(entry: [u8], at: Int) -> Bool {
  last = entry.find_last_where(byte => byte.is_digit()) else return false
  any end in 0..entry.size + 1 { is_for_cents(entry, last + 1, end) and last < at < end }
}

pub proof fn a_minus_or_a_parenthesis_is_never_lost(
  entries: [Str],
  known: Convention,
  settings: Settings,
  at: Size,
  sign_at: Size,
) {
  require at < entries.size and entries[at].bytes.get(sign_at) is some('-' | '(' | ')')
  require not (settings.dashes_are_zeros and is_dash_for_cents(entries[at], sign_at))

  spec report = read(entries, known, settings)
  claim if report.readings.get(at) is some(:cents(cents)) { cents <= 0 }

  if report.readings[at] is :cents(_) {
    spec (entry, verdict) =
      (parse(entries[at], settings.dashes()), report.verdict(column(entries, settings), known))
    is_read_alone(report, entries, known, settings, at)
    spec found = parsing.written_layout(entries[at], settings.dashes())
    if found.start == found.end {
      a_dash_is_worth_nothing(entry, found)
    } else if entry.unsigned is :cents(magnitude) {
      prove found.entry.find_last_where(byte => byte.is_digit()) == found.end - 1
      prove not (found.end <= sign_at < found.end + found.filler_size)
      a_debt_never_becomes_an_asset(found.clue, magnitude, verdict)
    }
  }
}

// Whatever the other entries are, –.50 has no value until the caller rules out every style but the
// leading minus, and nor has 50 Fr.– until only the trailing minus is left.
pub proof fn a_doubtful_minus_is_never_guessed_at(
  entries: [Str],
  known: Convention,
  settings: Settings,
  at: Size,
  minus: Negative,
) {
  require at < entries.size
  require parse(entries[at], settings.dashes()).finding is :clue(clue)
    and (clue.sign, minus) is (:minus_before_decimal_mark, :leading_minus)
      | (:minus_after_abbreviation, :trailing_minus)

  spec report = read(entries, known, settings)
  claim if report.readings.get(at) is some(:cents(cents)) {
    cents <= 0 and every style: Negative { known.negatives.has(style) == (style == minus) }
  }

  is_read_alone(report, entries, known, settings, at)
}

// 12,- has no value if the caller lists the trailing minus, or lists no style and an entry has one.
pub proof fn a_trailing_minus_is_never_taken_for_zeros(
  entries: [Str],
  known: Convention,
  settings: Settings,
  at: Size,
  other: Size,
) {
  spec parsed = column(entries, settings)

  require at < entries.size and other < entries.size
  require parsed[at].finding is :clue(clue) and clue.sign == :dash_for_cents
  require known.negatives.has(:trailing_minus)
    or (known.negatives.is_empty()
      and parsed[other].finding is :clue(shown)
      and shown.sign is :trailing_minus | :minus_after_abbreviation)

  spec report = read(entries, known, settings)
  claim report.readings.get(at) is some(:conflict(_) | :doubtful(:format | :negative))

  prove report.readings[at]
    == settings.unit().applied_to(settling.final_reading(parsed[at], report.verdict(parsed, known)))
  prove report.verdict(parsed, known).may_minus_trail
}
