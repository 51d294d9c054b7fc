// Compares the package with the plain parser.

import amounts { Convention, Settings }
import ../outcome { outcome_of }
import ../plain

// Both `read` and `read_lines` have to say all that the plain parser does.
pub fn expect_match(
  entries: [Str],
  known: Convention = Convention {},
  settings: Settings = Settings {},
) {
  expected = plain.read(entries, known, settings)
  expect outcome_of(amounts.read(entries, known, settings)) == expected

  // A CR is padding just as a line break is, so it can stand in for one inside an entry.
  lines = entries.map(entry => entry.replace("\n", "\r") + "\n").join("")
  expect outcome_of(amounts.read_lines("\u{feff}{lines}", known, settings)) == expected
}
