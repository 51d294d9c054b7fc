// Works out how one client writes money, and reads that client's amounts as exact cents.

pub module

import ./reader/convention
import ./reader/layout { Clue }
import ./reader/ruling
import ./reader/scanner { ClueId, Scan }
import ./reader/vote

pub type Convention = convention.Convention
pub type DecimalMark = convention.DecimalMark
pub type Format = convention.Format
pub type GroupMark = convention.GroupMark
pub type Negative = convention.Negative
pub type Part = convention.Part
pub type Problem = convention.Problem
pub type Reading = convention.Reading

pub type Report {
  // One for each entry, in the entries' order.
  pub readonly readings: List<Reading>,

  // The choices that survived.
  pub readonly convention: Convention,

  clue_ids: List<ClueId>,
  clues: List<Clue>,
}

// The first entry that has no value. `position` counts from 0.
pub data Unconverted { position: Int, reading: Reading }

Unconverted is Shown {
  fn text(self) -> Text { "the entry at position {@position} is {@reading}" }
}

// Reads all the amounts from one source. `known` rules out whatever it doesn't list, in each part
// for which it lists anything.
pub fn read(entries: [Str], known: Convention = Convention {}) -> Report {
  settle(scanner.scan_entries(entries), known)
}

// Reads a source that has one entry on each line of UTF-8 text, with or without a byte-order mark.
// A blank line is an entry too, so an entry's position is always its line number less one.
pub fn read_lines(text: [u8], known: Convention = Convention {}) -> Report {
  settle(scanner.scan_lines(text.strip_prefix("\u{feff}") else text), known)
}

fn settle(take scan: Scan, known: Convention) -> Report {
  verdict = vote.decide(scan.tallies, known)
  rulings = scan.tallies.map(tally => ruling.rule(tally.clue, verdict))
  for at, id in scan.clue_ids {
    if id != scanner.no_clue { scan.readings[at] = rulings[id].apply(scan.readings[at]) }
  }

  Report {
    readings: take scan.readings,
    convention: verdict.survivors,
    clue_ids: take scan.clue_ids,
    clues: scan.tallies.map(tally => tally.clue),
  }
}

// Returns every entry's value, or fails if even one has none.
pub fn Report.all_cents(self) -> List<Int> fails Unconverted {
  var values = List<Int>()
  for position, reading in @readings {
    :cents(value) = reading else fail Unconverted { position, reading }
    values.push(value)
  }

  values
}

// Returns the positions of the entries that prove one part of the convention. Each fits all of that
// part's surviving choices, and rules out another.
pub fn Report.proofs(self, part: Part) -> List<Int> {
  is_proof = @clues.map(clue => ruling.is_proof(clue, @convention, part))
  positions_where(@clue_ids, id => id != scanner.no_clue and is_proof[id])
}

// Returns the positions of the entries that fit none of the surviving conventions.
pub fn Report.conflicts(self) -> List<Int> {
  positions_where(@readings, reading => reading is :conflict(_))
}

inline fn positions_where<T>(items: [T], matches: fn(T) -> Bool) -> List<Int> {
  var positions = List<Int>()
  for position, item in items {
    if matches(item) { positions.push(position) }
  }

  positions
}
