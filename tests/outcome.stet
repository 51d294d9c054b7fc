// All that a report says, in a form that the plain parser can give too.

import amounts {
  Check, Convention, Part, Reading, Report, SumTooLarge, TotalMayBeMissing, Unconverted,
}

pub data Outcome {
  readings: List<Reading>,
  convention: Convention,
  proofs: List<List<Int>>,  // One list for each Part.
  conflicts: List<Int>,
  column: Column,
}

pub data Column { values: Values, sum: Sum, check: Check }

// After the first, each case is the package's failure of that name.
pub type Values = all(List<Int>) | unconverted(Unconverted) | total_may_be_missing(Int)
pub type Sum = cents(Int) | unconverted(Unconverted) | sum_too_large | total_may_be_missing(Int)

pub fn outcome_of(report: Report) -> Outcome {
  Outcome {
    readings: report.readings,
    convention: report.convention,
    proofs: Part.all.map(part => report.proofs(part)),
    conflicts: report.conflicts(),
    column: column_of(report),
  }
}

fn column_of(report: Report) -> Column {
  values = (Values.all(report.all_cents())) catch failure {
    match failure {
      Unconverted(entry) => :unconverted(entry)
      TotalMayBeMissing(taken) => :total_may_be_missing(taken.position)
    }
  }

  sum = (Sum.cents(report.sum())) catch failure {
    match failure {
      Unconverted(entry) => :unconverted(entry)
      SumTooLarge(_) => :sum_too_large
      TotalMayBeMissing(taken) => :total_may_be_missing(taken.position)
    }
  }

  Column { values, sum, check: report.check() }
}
