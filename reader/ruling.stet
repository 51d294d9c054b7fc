// Decides whether an entry may be converted, now that its source's convention has been chosen.

import ./convention { Convention, Format, Negative, Part, Problem, Reading }
import ./digits { Magnitude }
import ./layout { Clue }
import ./signs { Factor, Sign }
import ./vote { Verdict }

// What to do with every entry that has the same finding.
pub type Ruling =
  | convert(Conversion)
  | doubtful(Part)
  | conflict(Part)
  | malformed(Problem)
  | skipped

// `is_thousandths` is for an entry such as 1,234 whose separator turned out to be a decimal mark.
pub data Conversion { factor: Factor, is_thousandths: Bool }

// How many of one part's surviving choices an entry fits.
type Standing = fits_all | fits_some | fits_none

fn standing(clue: Clue, survivors: Convention, part: Part) -> Standing {
  match part {
    :format => standing_among(survivors.formats, format => clue.fit.has(format))
    :negative => standing_among(survivors.negatives, style => clue.fits_negative(style))
    :currency => {
      if clue.currency is none { return :fits_all }
      standing_among(survivors.currencies, name => clue.fits_currency(name))
    }
  }
}

inline fn standing_among<T>(choices: [T], fits: fn(T) -> Bool) -> Standing {
  if not choices.any(fits) {
    :fits_none
  } else if choices.all(fits) {
    :fits_all
  } else {
    :fits_some
  }
}

pub fn is_proof(clue: Clue, survivors: Convention, part: Part) -> Bool {
  rules_something_out = match part {
    :format => Format.all.any(format => not clue.fit.has(format))
    :negative => clue.sign is not :unsigned | :dash_for_cents
    :currency => clue.currency is not none
  }

  rules_something_out and standing(clue, survivors, part) == :fits_all
}

// Each reason not to convert an entry is tried in turn, and the first that applies is named.
// They have the same numbers in NOTES.md.
pub fn rule(clue: Clue, verdict: Verdict) -> Ruling {
  // 1. It fits none of the survivors, in its format, or else its sign, or else its currency.
  survivors = verdict.survivors
  for part in Part.all {
    if standing(clue, survivors, part) == :fits_none { return :conflict(part) }
  }

  // 2. The vote leaves its format open. A wrong guess at 1,234 would be out by a factor of 1,000,
  // so for that a majority isn't enough.
  is_whole = survivors.formats.all(format => clue.fit.as_whole.has(format))
  is_decimal = survivors.formats.all(format => clue.fit.as_decimal.has(format))
  if is_whole == is_decimal { return :doubtful(:format) }
  if clue.fit.is_ambiguous() and verdict.is_decimal_mark_disputed { return :doubtful(:format) }

  // 3. The vote leaves its sign open, or it's like 12,- in a source where a minus may trail.
  is_positive = survivors.negatives.all(style => signs.factor(clue.sign, style) == 1)
  is_negative = survivors.negatives.all(style => signs.factor(clue.sign, style) == -1)
  if is_positive == is_negative { return :doubtful(:negative) }
  if clue.sign == :dash_for_cents and verdict.may_minus_trail { return :doubtful(:negative) }

  // 4. The vote leaves its currency open. If reason 6 applies too, the sign is named instead.
  is_minus_in_doubt = may_be_no_minus(clue.sign, verdict.known)
  if standing(clue, survivors, :currency) == :fits_some {
    return :doubtful(if is_minus_in_doubt { :negative } else { :currency })
  }

  // 5. It would have three places, which only the caller can confirm. One stray entry can leave
  // only formats in which 1,000 is 1.00, and no vote can show that 1'500.000 isn't millions.
  is_thousandths = is_decimal and clue.fit.is_ambiguous()
  if is_thousandths and may_be_thousands(clue, verdict.known.formats) { return :doubtful(:format) }
  if clue.may_be_millions and verdict.known.formats.is_empty() { return :doubtful(:format) }

  // 6. It's like –.50 or 50 Fr.–, whose dash only the caller can confirm as a minus.
  if is_minus_in_doubt { return :doubtful(:negative) }

  :convert(Conversion { factor: if is_negative { -1 } else { 1 }, is_thousandths })
}

fn may_be_thousands(clue: Clue, known: [Format]) -> Bool {
  Format.all.any(
    format => clue.fit.as_whole.has(format) and (known.is_empty() or known.has(format))
  )
}

fn may_be_no_minus(sign: Sign, known: Convention) -> Bool {
  match sign {
    :minus_before_decimal_mark => not gives_only(known, :leading_minus)
    :minus_after_abbreviation => not gives_only(known, :trailing_minus)
    else => false
  }
}

fn gives_only(known: Convention, style: Negative) -> Bool {
  not known.negatives.is_empty() and known.negatives.all(listed => listed == style)
}

// Whether the scan's readings can stand. They have their sign's usual meaning, and 1,234 is whole.
pub fn Ruling.upholds(self, sign: Sign) -> Bool {
  self == :convert(Conversion { factor: signs.usual_factor(sign), is_thousandths: false })
}

// Only a conversion looks at the scan's reading, which may have left the cache by now.
pub inline fn Ruling.revise(self, edit reading: Reading) {
  proved require self is not :convert(_) or reading != :cents(Int.min_value())

  if self is not :convert(_) {
    reading = @apply(:cents(0))
  } else if reading is :cents(cents) {
    reading = @apply(:cents(cents.abs()))
  }
}

// `unsigned` is the entry's magnitude in cents, or else why its digits couldn't be read.
pub inline fn Ruling.apply(self, unsigned: Reading) -> Reading {
  require unsigned is not :cents(magnitude) or magnitude >= 0
  claim never panics

  match self {
    :doubtful(part) => :doubtful(part)
    :conflict(part) => :conflict(part)
    :malformed(problem) => :unreadable(problem)
    :skipped => :skipped
    :convert(conversion) => if unsigned is :cents(cents) {
      conversion.apply(cents)
    } else {
      unsigned
    }
  }
}

inline fn Conversion.apply(self, magnitude: Magnitude) -> Reading {
  if not @is_thousandths { return :cents(magnitude * @factor) }
  if magnitude % 1000 != 0 { return :unreadable(:fraction_of_cent) }
  :cents(magnitude / 1000 * @factor)
}
