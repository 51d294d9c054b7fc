// Laws about the step that decides whether an entry is converted. They hold for any clue, any
// digits and any surviving conventions. This file is only here for its proofs.

import ./reader/convention { Format, Negative, Problem, Reading }
import ./reader/currencies
import ./reader/digits { Magnitude }
import ./reader/layout { Clue, Sign, factor }
import ./reader/ruling { rule }
import ./reader/vote { Verdict }

// What a sign means, from NOTES.md. The code has its own table, so a slip in one shows.
spec fn meaning(sign: Sign, style: Negative) -> Int? {
  is_ledger = style is :credit | :debit
  match sign {
    :unsigned => 1
    :leading_minus if style == :leading_minus => -1
    :trailing_minus if style == :trailing_minus => -1
    :parentheses if style == :parentheses => -1
    :credit if is_ledger => if style == :credit { -1 } else { 1 }
    :debit if is_ledger => if style == :debit { -1 } else { 1 }
    else => none
  }
}

pub proof fn signs_have_their_meanings(sign: Sign, style: Negative) {
  claim factor(sign, style) == meaning(sign, style)
}

// Whether an entry is worth exactly this many cents in one convention.
spec fn is_worth(clue: Clue, magnitude: Int, format: Format, style: Negative, cents: Int) -> Bool {
  sign = meaning(clue.sign, style) else return false
  if not clue.fit.has(format) { return false }
  scale = if clue.fit.is_ambiguous() and clue.fit.as_decimal.has(format) { 1000 } else { 1 }
  cents * scale == sign * magnitude
}

spec fn all_agree(clue: Clue, magnitude: Int, verdict: Verdict, cents: Int) -> Bool {
  survivors = verdict.survivors
  not survivors.formats.is_empty()
    and not survivors.negatives.is_empty()
    and every format in survivors.formats {
      every style in survivors.negatives { is_worth(clue, magnitude, format, style, cents) }
    }
}

pub proof fn converts_only_what_all_agree_on(clue: Clue, magnitude: Magnitude, verdict: Verdict) {
  claim if rule(clue, verdict).apply(:cents(magnitude)) is :cents(cents) {
    all_agree(clue, magnitude, verdict, cents)
  }
}

// Zero is left out because 0 DR stays in doubt with the other DR amounts.
pub proof fn converts_what_all_agree_on(
  clue: Clue,
  magnitude: Magnitude,
  verdict: Verdict,
  cents: Int,
) {
  require magnitude > 0 and all_agree(clue, magnitude, verdict, cents)
  require not (clue.fit.is_ambiguous() and verdict.is_decimal_mark_disputed)
  require clue.currency is none
    or (verdict.survivors.currencies.size == 1
      and clue.fits_currency(verdict.survivors.currencies[0]))

  claim rule(clue, verdict).apply(:cents(magnitude)) == :cents(cents)
}

pub proof fn unreadable_digits_get_no_value(clue: Clue, problem: Problem, verdict: Verdict) {
  claim rule(clue, verdict).apply(:unreadable(problem)) is not :cents(_)
}

// The harm, from the accountant's side: a figure doesn't vanish from the books, and no total mixes
// one currency with another.
pub proof fn money_never_becomes_zero(clue: Clue, magnitude: Magnitude, verdict: Verdict) {
  claim if magnitude > 0 { rule(clue, verdict).apply(:cents(magnitude)) != :cents(0) }
}

pub proof fn a_debt_never_becomes_an_asset(clue: Clue, magnitude: Magnitude, verdict: Verdict) {
  claim if rule(clue, verdict).apply(:cents(magnitude)) is :cents(cents) {
    if clue.sign is :leading_minus | :trailing_minus | :parentheses { cents <= 0 }
  }

  claim if rule(clue, verdict).apply(:cents(magnitude)) is :cents(cents) {
    if clue.sign == :unsigned { cents >= 0 }
  }
}

pub proof fn currencies_are_never_mixed(a: Clue, b: Clue, verdict: Verdict) {
  require rule(a, verdict) is :convert(_) and rule(b, verdict) is :convert(_)

  claim if a.currency is some(first) and b.currency is some(second) {
    currencies.names[first] == currencies.names[second]
  }
}

pub proof fn a_misfit_is_a_conflict(clue: Clue, magnitude: Magnitude, verdict: Verdict) {
  spec survivors = verdict.survivors
  claim (rule(clue, verdict).apply(:cents(magnitude)) is :conflict(_))
    == (not survivors.formats.any(format => clue.fit.has(format))
      or not survivors.negatives.any(style => clue.fits_negative(style))
      or (clue.currency is not none
        and not survivors.currencies.any(name => clue.fits_currency(name))))
}
