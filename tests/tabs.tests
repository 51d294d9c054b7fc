// Debit and credit columns that were pasted together, with a tab between their cells.

import amounts { Settings, read, read_lines }

test "an empty cell's dash isn't a minus, and has no vote" {
  settings = Settings { dashes_are_zeros: each(false, true) }
  report = read_lines("120.00\t-\n–\t500.00\n-$ \t5.00\n(7.00)\n", settings: settings)
  expect report.readings[..3].all(reading => reading is :unreadable(_))
  expect report.readings[3] == :cents(-700) and report.conflicts().is_empty()
  expect report.convention.negatives == [:parentheses] and report.convention.currencies.is_empty()
}

test "nor is it in a long entry, or beside other dashes" {
  entry = each("-{" ".repeat(70)}\t5.00", "12,-\t-", "-\t12/-", "50\tFr.–", "\u{2212}\t.50")
  expect read([entry], settings: Settings { dashes_are_zeros: true }).readings[0] is :unreadable(_)
}

test "tabs elsewhere are still padding" {
  entry = each("\t-5.00\t", "$\t-5.00", "- 5.00", "5.00-\t$", "-5.00\t$", "(\t5.00)", "5.00\tCR")
  expect read([entry]).all_cents() == [-500]
  expect read(["$\t-", "5.-\t$"], settings: Settings { dashes_are_zeros: true }).all_cents()
    == [0, 500]
}
