// All that a report says, in a form that the plain parser can give too.

import amounts {
  Check, Convention, Part, Reading, Report, SumTooLarge, TotalMayBeMissing, Unconverted,
}

pub data Outcome {
  readings: List<Reading>,
  convention: Convention,
  proofs: List<List<Int>>,  // One list for each Part.
  conflicts: List<Int>,
  column: Column,
}

pub data Column { values: Values, sum: Sum, check: Check }
pub type Values = all(List<Int>) | stopped(Unconverted) | unsure_of_total(Int)
pub type Sum = cents(Int) | stopped(Unconverted) | too_large | unsure_of_total(Int)

pub fn outcome_of(report: Report) -> Outcome {
  Outcome {
    readings: report.readings,
    convention: report.convention,
    proofs: Part.all.map(part => report.proofs(part)),
    conflicts: report.conflicts(),
    column: column_of(report),
  }
}

fn column_of(report: Report) -> Column {
  values = (Values.all(report.all_cents())) catch failure {
    match failure {
      Unconverted(entry) => :stopped(entry)
      TotalMayBeMissing(taken) => :unsure_of_total(taken.position)
    }
  }

  sum = (Sum.cents(report.sum())) catch failure {
    match failure {
      Unconverted(entry) => :stopped(entry)
      SumTooLarge(_) => :too_large
      TotalMayBeMissing(taken) => :unsure_of_total(taken.position)
    }
  }

  Column { values, sum, check: report.check() }
}
