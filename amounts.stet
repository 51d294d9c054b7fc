// Works out how one client writes money, and reads that client's amounts as exact cents.

pub module

import ./reader/convention
import ./reader/ruling
import ./reader/scanner { Scan }
import ./reader/vote { Tally }

pub type Convention = convention.Convention
pub type DecimalMark = convention.DecimalMark
pub type Format = convention.Format
pub type GroupMark = convention.GroupMark
pub type Negative = convention.Negative
pub type Part = convention.Part
pub type Problem = convention.Problem
pub type Reading = convention.Reading

pub type Report {
  // One for each entry, in the entries' order.
  pub readonly readings: List<Reading>,

  // The choices that survived.
  pub readonly convention: Convention,

  scan: Scan,
}

// The first entry that has no value. `position` counts from 0.
pub data Unconverted { position: Int, reading: Reading }

Unconverted is Shown {
  fn text(self) -> Text { "the entry at position {@position} is {@reading}" }
}

// Reads all the amounts from one source. `known` rules out whatever it doesn't list, in each part
// for which it lists anything.
pub fn read(entries: [Str], known: Convention = Convention {}) -> Report {
  var readings = List.filled(entries.size, Reading.cents(0))
  scan = scanner.scan_entries(entries, edit readings)
  settle(readings, scan, known)
}

// Reads a source that has one entry on each line of UTF-8 text, with or without a byte-order mark.
// A blank line is an entry too, so an entry's position is always its line number less one.
pub fn read_lines(text: [u8], known: Convention = Convention {}) -> Report {
  body = text.strip_prefix("\u{feff}") else text
  var readings = List.filled(scanner.count_lines(body), Reading.cents(0))
  scan = scanner.scan_lines(body, edit readings)
  settle(readings, scan, known)
}

fn settle(take readings: List<Reading>, take scan: Scan, known: Convention) -> Report {
  var counts = List<Size>.filled(scan.findings.size, 0), tallies = List<Tally>()
  for id in scan.ids { counts[id] += 1 }
  for id, finding in scan.findings {
    if finding is :clue(clue) { tallies.push(Tally { clue, count: counts[id] }) }
  }

  verdict = vote.decide(tallies, known)
  rulings = scan.findings.map(finding => {
    if finding is :clue(clue) { some(ruling.rule(clue, verdict)) } else { none }
  })

  for at, id in scan.ids {
    if scan.findings[id] is :malformed(problem) { readings[at] = :unreadable(problem) }
    if rulings[id] is some(decided) { readings[at] = decided.apply(readings[at]) }
  }

  Report { readings, convention: verdict.survivors, scan }
}

// Returns every entry's value, or fails if even one has none.
pub fn Report.all_cents(self) -> List<Int> fails Unconverted {
  var values = List<Int>()
  for position, reading in @readings {
    :cents(value) = reading else fail Unconverted { position, reading }
    values.push(value)
  }

  values
}

// Returns the positions of the entries that prove one part of the convention. Each fits all of that
// part's surviving choices, and rules out another.
pub fn Report.proofs(self, part: Part) -> List<Int> {
  is_proof = @scan.findings.map(finding => {
    finding is :clue(clue) and ruling.is_proof(clue, @convention, part)
  })

  positions_where(@scan.ids, id => is_proof[id])
}

// Returns the positions of the entries that fit none of the surviving conventions.
pub fn Report.conflicts(self) -> List<Int> {
  positions_where(@readings, reading => reading is :conflict(_))
}

inline fn positions_where<T>(items: [T], matches: fn(T) -> Bool) -> List<Int> {
  var positions = List<Int>()
  for position, item in items {
    if matches(item) { positions.push(position) }
  }

  positions
}
