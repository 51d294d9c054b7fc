// Prints a digest of the results for each source of the year-end import, and for some that are cut
// into pieces in unusual ways. The argument says who reads them: `plain`, `read` or `read_lines`.

import amounts { Convention, Settings }
import parallel
import ../bench/hashing { mix, mix_readings }
import ../bench/practice
import ./outcome { Outcome, outcome_of }
import ./plain

type Reader = plain | read | read_lines

fn main() {
  reader = Reader.from_name(Env.args().first()?.utf8() else "") else panic("name a reader")
  texts = practice.year_end().flat_map(of_kind => of_kind) + unusual_sources()

  // This gives 1,230 three places, so that every such reading has to be revised.
  decimal_comma = Convention { formats: [:point_comma] }
  var lines =
    digests(reader, texts, Convention {}) + digests(reader, unusual_sources(), decimal_comma)
  column = Settings {
    skip_positions: [0, 1498, 4999, 8192, 8193, 65_533, 65_534, 65_536],
    skip_blanks: true,
    dashes_are_zeros: true,
    total: :last_entry,
  }

  lines += digests(
    reader,
    unusual_sources() + long_columns() + empty_totals(),
    Convention {},
    column,
  )
  in_cents = Settings { ..column, figures_are_in_cents: true }
  lines += digests(reader, unusual_sources() + long_columns() + [till()], Convention {}, in_cents)
  for at, line in lines { Console.print("source {at}: {line}") }
}

fn digests(
  reader: Reader,
  texts: [Text],
  known: Convention,
  settings: Settings = Settings {},
) -> List<Text> {
  match reader {
    :plain => parallel.map(texts, text => digest(plain.read(text.lines(), known, settings)))
    :read => texts.map(text => digest(outcome_of(amounts.read(text.lines(), known, settings))))
    :read_lines => texts.map(text => digest(outcome_of(amounts.read_lines(text, known, settings))))
  }
}

fn unusual_sources() -> List<Text> {
  // Only the last piece knows the decimal mark, on which every other reading depends.
  late = [1499, 1500, 5000, 65_536, 65_537].flat_map(size => {
    ["0,5", "0.5"].map(last => "1,230\n".repeat(size - 1) + last)
  })

  // `read_lines` chooses its cuts by the text's size, so these have huge pieces, or empty ones.
  short_lines = ["\n".repeat(300_000), "7\n\n-\n1,5\n".repeat(100_000)]
  long_lines = ["{" ".repeat(200_000)}1,50\n".repeat(3), "1{",234".repeat(50_000)}"]

  // Each entry that gets no value has a neighbor that's nearly alike, and does.
  lookalikes = "1'500.000\n1'500.00\n50 Fr.–\n50 Fr. –\n120.00\t-\n120.00 -\n".repeat(20_000)
  late + short_lines + long_lines + [lookalikes]
}

// Only the total can have the trailing minus that puts every dash for cents in doubt.
fn long_columns() -> List<Text> {
  items = "1.234,-\n\n € -   \n-45,–– €\n—,—\n2.500\n\n".repeat(20_000)
  ["87,10", "87,10-"].map(total => "Amount\n{items}{total}{"\n".repeat(40_000)}")
}

// Every item has a value, so the blanks at the end decide whether the column has a sum.
fn empty_totals() -> List<Text> {
  ["7", "700000"].map(last => "Amount\n{"7\n".repeat(100_007)}{last}{"\n".repeat(40_000)}")
}

// Every entry has a value when figures are in cents, so the whole column is added up.
fn till() -> Text {
  List.filled_by(200_000, at => "{(at * 7919).zero_pad(10)}{"-".repeat(at % 2)}\n").join("")
}

fn digest(outcome: Outcome) -> Text {
  var hash: u64 = 0
  mix_readings(edit hash, outcome.readings)
  for positions in outcome.proofs + [outcome.conflicts] {
    mix(edit hash, positions.size)
    for position in positions { mix(edit hash, position) }
  }

  column = outcome.column
  if column.values is :all(values) {
    for value in values { mix(edit hash, value) }
  }

  "{outcome.readings.size} readings, digest {hash.hex(16)}, {outcome.convention}"
    + ", sum {column.sum}, {column.check}"
}
