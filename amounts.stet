// Works out how one client writes money, and reads that client's amounts as exact cents.

pub module

import ./reader/convention
import ./reader/ruling
import ./reader/scanner { Scan }
import ./reader/vote

pub type Convention = convention.Convention
pub type DecimalMark = convention.DecimalMark
pub type Format = convention.Format
pub type GroupMark = convention.GroupMark
pub type Negative = convention.Negative
pub type Part = convention.Part
pub type Problem = convention.Problem
pub type Reading = convention.Reading

pub type Report {
  // One for each entry, in the entries' order.
  pub readonly readings: List<Reading>,

  // The choices that survived.
  pub readonly convention: Convention,
}

// Reads all the amounts from one source. `known` rules out whatever it doesn't list, in each part
// for which it lists anything.
pub fn read(entries: [Str], known: Convention = Convention {}) -> Report {
  settle(scanner.scan_entries(entries), known)
}

fn settle(take scan: Scan, known: Convention) -> Report {
  verdict = vote.decide(scan.tallies, known)
  rulings = scan.tallies.map(tally => ruling.rule(tally.clue, verdict))
  for at, id in scan.clue_ids {
    if id != scanner.no_clue { scan.readings[at] = rulings[id].apply(scan.readings[at]) }
  }

  Report { readings: take scan.readings, convention: verdict.survivors }
}
