// Laws on one clue: when `rule` converts an entry, given what the parser found and any verdict.

part of proved

// Whether an entry is worth exactly this many cents in one convention.
spec fn is_worth(clue: Clue, magnitude: Int, format: Format, style: Negative, cents: Int) -> Bool {
  sign = meaning(clue.sign, style) else return false
  if not clue.fit.has(format) { return false }
  scale = if clue.fit.is_ambiguous() and clue.fit.as_decimal.has(format) { 1000 } else { 1 }
  cents * scale == sign * magnitude
}

spec fn all_agree(clue: Clue, magnitude: Int, verdict: Verdict, cents: Int) -> Bool {
  survivors = verdict.survivors
  not survivors.formats.is_empty()
    and not survivors.negatives.is_empty()
    and every format in survivors.formats {
      every style in survivors.negatives { is_worth(clue, magnitude, format, style, cents) }
    }
}

pub proof fn converts_only_what_all_agree_on(clue: Clue, magnitude: Magnitude, verdict: Verdict) {
  claim if rule(clue, verdict).apply(:cents(magnitude)) is :cents(cents) {
    all_agree(clue, magnitude, verdict, cents)
  }
}

// Whether the survivors give an entry three places, though `known` allows it to be thousands.
spec fn may_be_shrunk(clue: Clue, verdict: Verdict) -> Bool {
  (every format in verdict.survivors.formats { clue.fit.as_decimal.has(format) })
    and any format: Format {
      vote.allows(verdict.known.formats, format) and clue.fit.as_whole.has(format)
    }
}

// Whether an entry is like –.50 or 50 Fr.–, and `known` allows a style in which that's no minus.
spec fn may_be_no_debt(clue: Clue, known: Convention) -> Bool {
  clue.sign is :minus_before_decimal_mark | :minus_after_abbreviation and any style: Negative {
    vote.allows(known.negatives, style) and meaning(clue.sign, style) is none
  }
}

// Zero is left out because 0 DR stays in doubt with the other DR amounts.
pub proof fn converts_what_all_agree_on(
  clue: Clue,
  magnitude: Magnitude,
  verdict: Verdict,
  cents: Int,
) {
  require magnitude > 0 and all_agree(clue, magnitude, verdict, cents)
  require not (clue.fit.is_ambiguous() and verdict.is_decimal_mark_disputed)
  require not may_be_shrunk(clue, verdict) and not may_be_no_debt(clue, verdict.known)
  require not (clue.may_be_millions and verdict.known.formats.is_empty())
  require not (clue.sign == :dash_for_cents and verdict.may_minus_trail)
  require clue.currency is none
    or (verdict.survivors.currencies.size == 1
      and clue.fits_currency(verdict.survivors.currencies[0]))

  claim rule(clue, verdict).apply(:cents(magnitude)) == :cents(cents)
}

pub proof fn unreadable_digits_get_no_value(clue: Clue, problem: Problem, verdict: Verdict) {
  claim rule(clue, verdict).apply(:unreadable(problem)) is not :cents(_)
}

// The harm, from the accountant's side: a figure doesn't vanish from the books, and no total mixes
// one currency with another.
pub proof fn money_never_becomes_zero(clue: Clue, magnitude: Magnitude, verdict: Verdict) {
  claim if magnitude > 0 { rule(clue, verdict).apply(:cents(magnitude)) != :cents(0) }
}

pub proof fn currencies_are_never_mixed(a: Clue, b: Clue, verdict: Verdict) {
  require rule(a, verdict) is :convert(_) and rule(b, verdict) is :convert(_)

  claim if a.currency is some(first) and b.currency is some(second) {
    currencies.names[first] == currencies.names[second]
  }
}
