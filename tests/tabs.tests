// Debit and credit columns that were pasted together, with a tab between their cells.

import amounts { Settings, read, read_lines }
import ./helpers/compare { expect_match }

test "an empty cell's dash isn't a minus, and has no vote" {
  settings = Settings { dashes_are_zeros: each(false, true) }
  report = read_lines("120.00\t-\n–\t500.00\n-$ \t5.00\n(7.00)\n", settings: settings)
  expect report.readings[..3].all(reading => reading == :unreadable(:minus_past_tab))
  expect report.readings[3] == :cents(-700) and report.conflicts().is_empty()
  expect report.convention.negatives == [:parentheses] and report.convention.currencies.is_empty()
}

test "nor is it in a long entry, or beside other dashes" {
  entry = each("-{" ".repeat(70)}\t5.00", "12,-\t-", "-\t12/-", "50\tFr.–", "\u{2212}\t.50")
  expect read([entry], settings: Settings { dashes_are_zeros: true }).readings
    == [:unreadable(:minus_past_tab)]
}

test "tabs elsewhere are still padding" {
  entry = each("\t-5.00\t", "$\t-5.00", "- 5.00", "5.00-\t$", "-5.00\t$", "(\t5.00)", "5.00\tCR")
  expect read([entry]).all_cents() == [-500]
  expect read(["$\t-", "5.-\t$"], settings: Settings { dashes_are_zeros: true }).all_cents()
    == [0, 500]
}

test "an entry that's malformed anyway keeps its reason" {
  expect read(["-\t", "-\t5k", "-\t5-", "-\t1,,5"]).readings == [
    :unreadable(:no_digits),
    :unreadable(:bad_symbol),
    :unreadable(:bad_sign),
    :unreadable(:bad_number),
  ]
}

test "every short entry with tabs matches the plain parser" {
  pieces = ["", "1", ".", "\t", "\n", "-", "–", "kr."]
  start = each(pieces) + each(pieces)
  settings = Settings { dashes_are_zeros: each(false, true) }
  for third in pieces {
    for fourth in pieces {
      for end in ["", "-"] {
        expect_match(["{start}{third}{fourth}{end}"], settings: settings)
      }
    }
  }
}
