// Works out what an entry's marks say about its convention, and where its digits are.

import ./convention { Negative, Problem }
import ./currencies { Currency }
import ./marks { Mark, locate }
import ./number { Fit }

pub type Sign = unsigned | leading_minus | trailing_minus | parentheses | credit | debit

// What a sign multiplies an amount by in each style, or none if it doesn't belong to that style.
pub table factor(sign: Sign, style: Negative) -> Factor? {
  :unsigned       | _               => 1
  :leading_minus  | :leading_minus  => -1
  :trailing_minus | :trailing_minus => -1
  :parentheses    | :parentheses    => -1
  :credit         | :credit         => -1
  :credit         | :debit          => 1
  :debit          | :credit         => 1
  :debit          | :debit          => -1
  _               | _               => none
}

pub type Factor = Int where it == 1 or it == -1

// What a sign usually turns out to mean. The scan assumes this, so that few readings are revised.
pub table usual_factor(sign: Sign) -> Factor {
  :unsigned or :debit => 1
  else                => -1
}

// All that an entry says about how its client writes money.
pub data Clue { fit: Fit, sign: Sign, currency: Currency? }

pub fn Clue.fits_negative(self, style: Negative) -> Bool { factor(@sign, style) is not none }

pub fn Clue.fits_currency(self, name: Str) -> Bool {
  if @currency is some(at) { currencies.names[at] == name } else { true }
}

// The number is at `start..end`. `decimal_at` is `end` if it has no decimal mark, and also if it
// may have none, as with 1,234.
pub data Layout { entry: [u8], clue: Clue, start: Size, decimal_at: Size, end: Size }
  where start <= decimal_at <= end <= entry.size

// What is written on one side of the number.
type Affix { sign: SignMark? = none, currency: Currency? = none }
type SignMark = minus | plus | open | close | credit | debit

// `marks` is only scratch space, which saves an allocation for each entry.
pub fn of_entry(entry: [u8], edit marks: List<Mark>) -> Layout fails Problem {
  from entry

  locate(entry, edit marks)
  first_digits = marks.find_where(mark => mark.kind == :digits) else {
    fail if marks.all(is_blank) { Problem.blank } else { Problem.no_digits }
  }

  last = marks.find_last_where(mark => mark.kind == :digits) else never
  first = if has_bare_decimal_mark(entry, marks, first_digits) {
    first_digits - 1
  } else {
    first_digits
  }

  fit = number.fit(entry, marks[first..last + 1])
  if fit.is_empty() { fail Problem.bad_number }

  before = affix(entry, marks[..first])
  after = affix(entry, marks[last + 1..])
  if before.currency is not none and after.currency is not none { fail Problem.bad_symbol }
  sign = sign_of(before.sign, after.sign) else fail Problem.bad_sign

  end = marks[last].end
  Layout {
    entry,
    clue: Clue { fit, sign, currency: before.currency else after.currency },
    start: marks[first].start,
    decimal_at: if fit.as_whole.is_empty() { marks[last - 1].start } else { end },
    end,
  }
}

fn is_blank(mark: Mark) -> Bool { mark.kind is :space | :padding }

// Whether the number starts like .50. A point after a letter ends an abbreviation instead, since
// Rs.50 is fifty rupees.
fn has_bare_decimal_mark(entry: [u8], marks: [Mark], first_digits: Size) -> Bool {
  if first_digits == 0 { return false }
  mark = marks[first_digits - 1]
  number.decimal_mark(mark.kind) is not none and not ends_in_letter(entry[..mark.start])
}

// Two-byte characters from 0xc3 on are the letters of zł and руб. The slash is that of S/.
fn ends_in_letter(text: [u8]) -> Bool {
  (text.last() is some(last) and (last.is_letter() or last == '/'))
    or (text.get(text.size - 2) is some(lead) and 0xc3 <= lead <= 0xdf)
}

fn affix(entry: [u8], marks: [Mark]) -> Affix fails Problem {
  var found = Affix {}, at = 0
  while at < marks.size {
    mark = marks[at]
    at += 1
    match mark.kind {
      :space | :padding => {}
      :minus => found.add_sign(:minus)
      :plus => found.add_sign(:plus)
      :open => found.add_sign(:open)
      :close => found.add_sign(:close)
      :symbol => {
        while at < marks.size and marks[at].kind is :symbol | :point { at += 1 }
        found.add_word(entry[mark.start..marks[at - 1].end])
      }

      // This refuses 12,- too, which is twelve in some books and minus twelve in others.
      :digits | :point | :comma | :apostrophe => fail Problem.bad_number
    }
  }

  found
}

fn Affix.add_sign(edit self, sign: SignMark) fails Problem {
  if @sign is not none { fail :bad_sign }
  @sign = sign
}

fn Affix.add_word(edit self, word: [u8]) fails Problem {
  letters = word.strip_suffix(".") else word
  if letters.equals_no_case_ascii("CR") {
    @add_sign(:credit)
  } else if letters.equals_no_case_ascii("DR") {
    @add_sign(:debit)
  } else {
    if @currency is not none { fail :bad_symbol }
    @currency = currencies.find(word) else fail :bad_symbol
  }
}

// Two signs, as in (-5), might cancel or might repeat each other, so they're refused.
table sign_of(before: SignMark?, after: SignMark?) -> Sign? {
  none or :plus | none    => :unsigned
  none          | :plus   => :unsigned
  :minus        | none    => :leading_minus
  none          | :minus  => :trailing_minus
  :open         | :close  => :parentheses
  :credit       | none    => :credit
  none          | :credit => :credit
  :debit        | none    => :debit
  none          | :debit  => :debit
  _             | _       => none
}
