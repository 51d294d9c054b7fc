// Reads an entry's sign and its currency from the marks on each side of its number.

part proofs/affixes

import ./convention { Problem }
import ./currencies { Currency }
import ./marks { Mark, cover, each_byte_has_its_mark }
import ./signs { Sign, keeps_sign }

// What the two sides say together.
pub data Affixes { sign: Sign, currency: Currency? }

// What is written on one side of the number.
type Affix { sign: SignMark? = none, currency: Currency? = none }
type SignMark = minus | plus | open | close | credit | debit

// The number is the marks from `first` to `last`.
pub inline fn around(entry: [u8], marks: [Mark], first: Size, last: Size) -> Affixes fails Problem {
  proved require cover(marks, entry, entry.size) and first <= last < marks.size
  proved require every k in first..last + 1 { marks[k].kind is not :minus | :open | :close }
  claim never panics
  claim terminates
  claim if succeeds { keeps_sign(entry, result.sign, 0, 0) }
  claim if fails problem { problem is not :blank | :no_digits }

  before = affix(entry, marks[..first])
  after = affix(entry, marks[last + 1..])
  if before.currency is not none and after.currency is not none { fail :bad_symbol }
  sign = sign_of(before.sign, after.sign) else fail :bad_sign
  proof affixes_have_every_sign(entry, marks, first, last, before, after, sign)

  currency = before.currency else after.currency
  if sign.is_minus() and marks.find_where(mark => mark.kind == :minus) is some(minus_at) {
    if has_tab_between(entry, marks[minus_at], marks[first]) { fail :minus_past_tab }
    return Affixes { sign: doubtful_minus(marks, minus_at, first) else sign, currency }
  }

  Affixes { sign, currency }
}

// A tab separates cells, so a minus beyond one may be the dash of an empty cell.
fn has_tab_between(entry: [u8], a: Mark, b: Mark) -> Bool {
  proved require a.start <= entry.size and b.start <= entry.size

  entry[min(a.start, b.start)..max(a.start, b.start)].has('\t')
}

// Returns none unless the minus stands where it may be only a dash, as in –.50 or 50 Fr.–. The
// number starts at mark `first`.
fn doubtful_minus(marks: [Mark], minus_at: Size, first: Size) -> Sign? {
  proved require minus_at < marks.size and first < marks.size
  claim if result is some(sign) { sign.is_minus() }

  if minus_at + 1 == first and marks[first].kind != :digits { return :minus_before_decimal_mark }

  // After the number, a point can only be the end of a currency.
  if minus_at > first and marks[minus_at - 1].kind == :point { return :minus_after_abbreviation }
  none
}

spec fn Affix.has_noted(self, mark: Mark) -> Bool {
  match mark.kind {
    :minus => @sign == :minus
    :open => @sign == :open
    :close => @sign == :close
    else => true
  }
}

fn affix(entry: [u8], marks: [Mark]) -> Affix fails Problem {
  proved require every mark in marks { mark.start < mark.end <= entry.size }
  proved require every at in 1..marks.size { marks[at - 1].end == marks[at].start }
  claim if succeeds {
    every mark in marks { result.has_noted(mark) }
  }

  var found = Affix {}, at = 0
  while at < marks.size {
    mark = marks[at]
    at += 1
    match mark.kind {
      :space | :padding => {}
      :minus => found.add_sign(:minus)
      :plus => found.add_sign(:plus)
      :open => found.add_sign(:open)
      :close => found.add_sign(:close)
      :symbol => {
        while at < marks.size and marks[at].kind is :symbol | :point {
          invariant every k in 0..at { found.has_noted(marks[k]) }

          at += 1
        }

        found.add_word(entry[mark.start..marks[at - 1].end])
      }

      // This refuses 12,- too, which is twelve in some books and minus twelve in others. If dashes
      // may be zeros, it's then read again with them written out.
      :digits | :point | :comma | :apostrophe => fail Problem.bad_number
    }
  }

  found
}

fn Affix.add_sign(edit self, sign: SignMark) fails Problem {
  if @sign is not none { fail :bad_sign }
  @sign = sign
}

fn Affix.add_word(edit self, word: [u8]) fails Problem {
  letters = word.strip_suffix(".") else word
  if letters.equals_no_case_ascii("CR") {
    @add_sign(:credit)
  } else if letters.equals_no_case_ascii("DR") {
    @add_sign(:debit)
  } else {
    if @currency is not none { fail :bad_symbol }
    @currency = currencies.find(word) else fail :bad_symbol
  }
}

// Two signs, as in (-5), might cancel or might repeat each other, so they're refused.
table sign_of(before: SignMark?, after: SignMark?) -> Sign? {
  none or :plus | none    => :unsigned
  none          | :plus   => :unsigned
  :minus        | none    => :leading_minus
  none          | :minus  => :trailing_minus
  :open         | :close  => :parentheses
  :credit       | none    => :credit
  none          | :credit => :credit
  :debit        | none    => :debit
  none          | :debit  => :debit
  _             | _       => none
}
