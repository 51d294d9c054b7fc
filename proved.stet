// The package's laws. This module is only here for its proofs. The laws are in laws/, by subject,
// and the lemmas that prove them are in proofs/. Each of NOTES.md's numbered rules is listed here
// with its main laws, except rule 5, which is tested against tests/plain.stet.
//
// laws/clues.stet: when one entry is converted
//   Rule 1   converts_only_what_all_agree_on
//   Rule 3   unreadable_digits_get_no_value, money_never_becomes_zero
// laws/values.stet: what an entry's digits are worth
//   Rule 2   nothing_is_rounded_or_guessed
//   Rule 3   only_zero_becomes_zero
//   Rule 7   thousands_never_shrink, millions_never_shrink
//   Rule 12  cents_change_only_the_values
// laws/signs.stet: what signs mean, and the dashes that are left in doubt
//   Rule 2   a_minus_or_a_parenthesis_is_never_lost
//   Rule 8   a_doubtful_minus_is_never_guessed_at
// laws/evidence.stet: proofs and conflicts
//   Rule 6   every_misfit_is_reported
// laws/order.stet: shuffled entries, and lines
//   Rule 4   order_changes_nothing_else, order_changes_no_sum
// laws/columns.stet: skipping, totals and the check
//   Rule 9   a_column_agrees_only_if_it_adds_up
//   Rule 10  an_empty_total_never_goes_unchecked
//   Rule 11  only_what_was_asked_is_skipped, what_is_skipped_changes_nothing

part laws/clues, laws/columns, laws/evidence, laws/order, laws/signs, laws/values
part proofs/columns, proofs/order, proofs/readings

import ./amounts { Report, Settings, StatedTotal, TotalMayBeMissing, read, read_lines }
import ./reader/convention { Convention, DecimalMark, Format, Negative, Part, Problem, Reading }
import ./reader/currencies
import ./reader/dashes { is_for_cents, is_for_zero }
import ./reader/digits { Magnitude, digits_of, leading, rank }
import ./reader/layout { Clue, Layout }
import ./reader/lines { lines_of }
import ./reader/parsing { Parsed, parse }
import ./reader/pieces { answer }
import ./reader/ruling { rule }
import ./reader/settling
import ./reader/signs { Sign, factor }
import ./reader/units { Unit }
import ./reader/vote { Question, Verdict }

// What the parser finds in each entry, or else that it's skipped.
spec fn column(entries: [Str], settings: Settings) -> [Parsed] {
  claim result.size == entries.size

  settings.applied_to(entries.map(entry => parse(entry, settings.dashes())))
}
