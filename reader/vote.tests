import ./layout
import ./marks { Mark }

fn verdict(entries: [Str], known: Convention = Convention {}) -> Verdict {
  var tallies = List<Tally>(), found = List<Mark>()
  for entry in entries {
    tallies.push(Tally { clue: layout.of_entry(entry, edit found).clue, count: 1 })
  }

  decide(tallies, known)
}

test "each entry rules out formats, until one remains" {
  expect verdict([]).survivors.formats == Format.all
  expect verdict(["1,234"]).survivors.decimal_mark() is none
  expect verdict(["1,234", "0.50"]).survivors.formats == [:comma_point, :indian]
  expect verdict(["1,234", "0.50"]).survivors.decimal_mark() == :point
  expect verdict(["1,234", "0.50", "100,000"]).survivors.formats == [:comma_point]
}

test "the majority wins a conflict, and a tie keeps both sides" {
  expect verdict(["5-", "(5)", "6-", "7"]).survivors.negatives == [:trailing_minus]
  expect verdict(["5-", "(5)", "7"]).survivors.negatives == [:trailing_minus, :parentheses]
  expect verdict(["€5", "$5", "5 €", "5"]).survivors.currencies == ["€"]
  expect verdict(["€5", "$5"]).survivors.currencies == ["$", "€"]
}

test "CR is negative unless the caller says that DR is" {
  expect verdict(["5 CR", "5 DR"]).survivors.negatives == [:credit]
  expect verdict(["5 DR", "5"]).survivors.negatives == [:credit, :debit]
  expect verdict(["5 CR"], Convention { negatives: [:debit] }).survivors.negatives == [:debit]
}

test "only an outvoted decimal mark is a dispute" {
  expect verdict(["1,50", "2,50", "3.50"]).is_decimal_mark_disputed
  expect not verdict(["1.000,50", "2.000,50", "3 000,50"]).is_decimal_mark_disputed
  expect not verdict(["1,50", "3.50"], Convention {
    formats: [:point_comma],
  }).is_decimal_mark_disputed
}
