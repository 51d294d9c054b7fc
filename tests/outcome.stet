// All that a report says, in a form that the plain parser can give too.

import amounts { Convention, Part, Reading, Report }

pub data Outcome {
  readings: List<Reading>,
  convention: Convention,
  proofs: List<List<Int>>,  // One list for each Part.
  conflicts: List<Int>,
}

pub fn outcome_of(report: Report) -> Outcome {
  Outcome {
    readings: report.readings,
    convention: report.convention,
    proofs: Part.all.map(part => report.proofs(part)),
    conflicts: report.conflicts(),
  }
}
