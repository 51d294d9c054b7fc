// The signs that an entry can have, and what each means in each negative style.

import ./convention { Negative }

// Three of these have a dash that may or may not be a minus. Each votes as the plain sign that's
// listed before it, and ruling.stet says when it's left in doubt.
pub type Sign =
  | unsigned
  | dash_for_cents  // 12,- with no other sign, whose dash could be a trailing minus.
  | leading_minus
  | minus_before_decimal_mark  // Fr. –.50 or -,50 €, which is plus 0.50 in Swiss and German books.
  | trailing_minus
  | minus_after_abbreviation  // 50 Fr.–, straight after the point, which is often plus fifty.
  | parentheses
  | credit
  | debit

pub fn Sign.is_minus(self) -> Bool {
  self is :leading_minus | :minus_before_decimal_mark | :trailing_minus | :minus_after_abbreviation
}

// What a sign multiplies an amount by in each style, or none if it doesn't belong to that style.
pub table factor(sign: Sign, style: Negative) -> Factor? {
  :unsigned                  | _               => 1
  :dash_for_cents            | _               => 1
  :leading_minus             | :leading_minus  => -1
  :minus_before_decimal_mark | :leading_minus  => -1
  :trailing_minus            | :trailing_minus => -1
  :minus_after_abbreviation  | :trailing_minus => -1
  :parentheses               | :parentheses    => -1
  :credit                    | :credit         => -1
  :credit                    | :debit          => 1
  :debit                     | :credit         => 1
  :debit                     | :debit          => -1
  _                          | _               => none
}

pub type Factor = Int where it == 1 or it == -1

// What a sign usually turns out to mean. The scan assumes this, so that few readings are revised.
pub table usual_factor(sign: Sign) -> Factor {
  :unsigned or :dash_for_cents or :debit => 1
  else                                   => -1
}

// Whether the sign accounts for every parenthesis, and for every hyphen outside the filler.
pub spec fn keeps_sign(entry: [u8], sign: Sign, filler_start: Int, filler_end: Int) -> Bool {
  every at in 0..entry.size {
    (entry[at] != '-'
        or filler_start <= at < filler_end
        or sign is :leading_minus | :minus_before_decimal_mark | :trailing_minus
          | :minus_after_abbreviation)
      and (entry[at] is not '(' | ')' or sign == :parentheses)
  }
}
