// The ways that a client may write money, and what can come of reading an entry.

pub type DecimalMark = point | comma
pub type GroupMark = comma | point | space | apostrophe

// How the digits are written. The last group before the decimal mark always has three digits, and
// `group_size` is for those before it. Every format also allows an amount with no grouping.
pub table Format | group_mark: GroupMark | decimal_mark: DecimalMark | group_size: Int
    | example: Str {
  comma_point      | :comma      | :point | 3 | "1,234,567.89"
  point_comma      | :point      | :comma | 3 | "1.234.567,89"
  space_point      | :space      | :point | 3 | "1 234 567.89"
  space_comma      | :space      | :comma | 3 | "1 234 567,89"
  apostrophe_point | :apostrophe | :point | 3 | "1'234'567.89"
  apostrophe_comma | :apostrophe | :comma | 3 | "1'234'567,89"
  indian           | :comma      | :point | 2 | "12,34,567.89"
}

// How an amount is marked as negative.
pub table Negative | example: Str {
  leading_minus    | "-5"
  trailing_minus   | "5-"
  parentheses      | "(5)"
  credit           | "5 CR"  // DR is positive, as in a ledger.
  debit            | "5 DR"  // CR is positive, as on a bank statement.
}

// The choices that remain for each part of a convention. A list with one item is settled, and an
// empty one means that nothing is known. A report's convention is a guess, but one that's given as
// `known` is trusted, so that should hold only what the client has confirmed.
pub data Convention {
  formats: List<Format> = [],
  negatives: List<Negative> = [],
  currencies: List<Text> = [],
}

// Returns none unless all the formats have the same one.
pub fn Convention.decimal_mark(self) -> DecimalMark? {
  mark = (try @formats.first()).decimal_mark
  if @formats.all(format => format.decimal_mark == mark) { mark } else { none }
}

// The three parts of a convention, each of which is worked out by itself.
pub type Part = format | negative | currency

pub type Reading =
  | cents(Int)
  | doubtful(Part)  // The source doesn't settle a part that this entry's value depends on.
  | conflict(Part)  // The entry fits none of the surviving conventions.
  | unreadable(Problem)
  | skipped  // The caller asked to leave it out.

// Why an entry can't be read.
pub table Problem  | message: Str {
  blank            | "it's blank"
  no_digits        | "it has no digits"
  bad_number       | "its digits and separators fit no format"
  bad_symbol       | "it has an unknown word or symbol, or two currencies"
  bad_sign         | "it has two signs, or an unmatched parenthesis"
  fraction_of_cent | "it isn't a whole number of cents"
  too_large        | "it has more cents than an Int can hold"
  minus_past_tab   | "a tab separates its minus from its digits"
}

pub Reading is Shown {
  fn text(self) -> Text {
    match self {
      :cents(cents) => "{cents} cents"
      :doubtful(part) => "in doubt: the source doesn't settle its {noun(part)}"
      :conflict(part) => "in conflict: its {noun(part)} isn't the source's"
      :unreadable(problem) => "unreadable: {problem.message}"
      :skipped => "skipped"
    }
  }
}

table noun(part: Part) -> Str {
  :format   => "number format"
  :negative => "sign style"
  :currency => "currency"
}
