// Works out how one client writes money, and reads that client's amounts as exact cents.

pub module

import ./reader/convention
import ./reader/evidence { Evidence, Role }
import ./reader/pieces { Pieces, Settled }
import ./reader/vote

pub type Convention = convention.Convention
pub type DecimalMark = convention.DecimalMark
pub type Format = convention.Format
pub type GroupMark = convention.GroupMark
pub type Negative = convention.Negative
pub type Part = convention.Part
pub type Problem = convention.Problem
pub type Reading = convention.Reading

pub type Report {
  // One for each entry, in the entries' order.
  pub readonly readings: List<Reading>,

  // The choices that survived.
  pub readonly convention: Convention,

  found: List<Evidence>,
}

// The first entry that has no value. `position` counts from 0.
pub data Unconverted { position: Int, reading: Reading }

Unconverted is Shown {
  fn text(self) -> Text { "the entry at position {@position} is {@reading}" }
}

// Reads all the amounts from one source. `known` rules out whatever it doesn't list, in each part
// for which it lists anything.
pub fn read(entries: [Str], known: Convention = Convention {}) -> Report {
  settle(pieces.of_entries(entries), known)
}

// Reads a source that has one entry on each line of UTF-8 text, with or without a byte-order mark.
// A blank line is an entry too, so an entry's position is always its line number less one.
pub fn read_lines(text: [u8], known: Convention = Convention {}) -> Report {
  settle(pieces.of_lines(text.strip_prefix("\u{feff}") else text), known)
}

fn settle(take source: Pieces, known: Convention) -> Report {
  verdict = vote.decide(source.tallies(), known)
  Settled { readings, evidence: found } = source.settle(verdict)
  Report { readings, convention: verdict.survivors, found }
}

// Returns every entry's value, or fails if even one has none.
pub fn Report.all_cents(self) -> List<Int> fails Unconverted {
  claim succeeds == @readings.all(reading => reading is :cents(_))
  claim if succeeds {
    result.size == @readings.size and every at, value in result { @readings[at] == :cents(value) }
  }

  claim if fails Unconverted { position, reading } {
    @readings.find_where(each => each is not :cents(_)) == position
      and @readings.get(position) == reading
  }

  var values = List<Int>()
  values.reserve_exact(@readings.size)
  for position, reading in @readings {
    :cents(value) = reading else fail Unconverted { position, reading }
    values.push(value)
  }

  values
}

// Returns the positions of the entries that prove one part of the convention. Each fits all of that
// part's surviving choices, and rules out another.
pub fn Report.proofs(self, part: Part) -> List<Int> {
  evidence.positions(@found, evidence.proof_of(part))
}

// Returns the positions of the entries that fit none of the surviving conventions.
pub fn Report.conflicts(self) -> List<Int> { evidence.positions(@found, evidence.conflict) }
