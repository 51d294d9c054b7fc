// Works out how one client writes money, and reads that client's amounts as exact cents.

pub module

import ./reader/convention
import ./reader/evidence { Evidence, Role }
import ./reader/scanner { Scan }
import ./reader/settling
import ./reader/vote { Tally }

pub type Convention = convention.Convention
pub type DecimalMark = convention.DecimalMark
pub type Format = convention.Format
pub type GroupMark = convention.GroupMark
pub type Negative = convention.Negative
pub type Part = convention.Part
pub type Problem = convention.Problem
pub type Reading = convention.Reading

pub type Report {
  // One for each entry, in the entries' order.
  pub readonly readings: List<Reading>,

  // The choices that survived.
  pub readonly convention: Convention,

  found: Evidence,
}

// The first entry that has no value. `position` counts from 0.
pub data Unconverted { position: Int, reading: Reading }

Unconverted is Shown {
  fn text(self) -> Text { "the entry at position {@position} is {@reading}" }
}

// Reads all the amounts from one source. `known` rules out whatever it doesn't list, in each part
// for which it lists anything.
pub fn read(entries: [Str], known: Convention = Convention {}) -> Report {
  var readings = List.filled(entries.size, Reading.cents(0))
  scan = scanner.scan_entries(entries, edit readings)
  settle(readings, scan, known)
}

// Reads a source that has one entry on each line of UTF-8 text, with or without a byte-order mark.
// A blank line is an entry too, so an entry's position is always its line number less one.
pub fn read_lines(text: [u8], known: Convention = Convention {}) -> Report {
  body = text.strip_prefix("\u{feff}") else text
  var readings = List.filled(scanner.count_lines(body), Reading.cents(0))
  scan = scanner.scan_lines(body, edit readings)
  settle(readings, scan, known)
}

fn settle(take readings: List<Reading>, scan: Scan, known: Convention) -> Report {
  var tallies = List<Tally>()
  for id, finding in scan.findings {
    if finding is :clue(clue) { tallies.push(Tally { clue, count: scan.counts[id] }) }
  }

  verdict = vote.decide(tallies, known)
  found = settling.settle(scan, verdict, 0, edit readings)
  Report { readings, convention: verdict.survivors, found }
}

// Returns every entry's value, or fails if even one has none.
pub fn Report.all_cents(self) -> List<Int> fails Unconverted {
  var values = List<Int>()
  for position, reading in @readings {
    :cents(value) = reading else fail Unconverted { position, reading }
    values.push(value)
  }

  values
}

// Returns the positions of the entries that prove one part of the convention. Each fits all of that
// part's surviving choices, and rules out another.
pub fn Report.proofs(self, part: Part) -> List<Int> { @positions(evidence.proof_of(part)) }

// Returns the positions of the entries that fit none of the surviving conventions.
pub fn Report.conflicts(self) -> List<Int> { @positions(evidence.conflict) }

fn Report.positions(self, role: Role) -> List<Int> {
  var positions = List.filled(@found.counts[role], 0)
  @found.write(role, edit positions)
  positions
}
