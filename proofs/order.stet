// Lemmas on shuffled entries, for the laws on order.

part of proved

proof fn columns_are_reordered(entries: [Str], shuffled: [Str], settings: Settings) {
  require is_reordering(entries, shuffled, settings)
  claim is_permutation(column(entries, settings), column(shuffled, settings))

  spec unskipped = Settings { ..settings, skip_positions: [] }
  skipping_keeps_a_permutation(
    column(entries, unskipped),
    column(shuffled, unskipped),
    settings.skip_positions,
  )
}

proof fn skipping_keeps_a_permutation(a: [Parsed], b: [Parsed], positions: [Int]) {
  require is_permutation(a, b) and every at in positions { a.get(at) == b.get(at) }
  claim is_permutation(parsing.skipping(a, positions), parsing.skipping(b, positions))
  decreases positions.size

  if positions.size > 0 {
    skipping_keeps_a_permutation(a, b, positions[..positions.size - 1])
  }
}

proof fn reports_agree(
  a: Report,
  a_entries: [Parsed],
  b: Report,
  b_entries: [Parsed],
  known: Convention,
  unit: Unit,
) {
  require a.is_of(a_entries, known, unit)
    and b.is_of(b_entries, known, unit)
    and is_permutation(a_entries, b_entries)
  claim a.convention == b.convention and a.verdict(a_entries, known) == b.verdict(b_entries, known)
  claim is_permutation(a.readings, b.readings)
  claim every from in 0..a_entries.size {
    every to in 0..b_entries.size {
      if a_entries[from] == b_entries[to] { agree(a, from, b, to) }
    }
  }

  spec (one, other) = (a.verdict(a_entries, known), b.verdict(b_entries, known))
  prove every question: Question { answer(a_entries, question) == answer(b_entries, question) }
  vote.the_rules_leave_one_verdict(one, other, known, question => answer(b_entries, question))
  prove every part: Part {
    every at in 0..a_entries.size {
      a.proving(part).has(at) == settling.has_role(a_entries[at], one, Int(part))
    }
  }

  prove every part: Part {
    every at in 0..b_entries.size {
      b.proving(part).has(at) == settling.has_role(b_entries[at], one, Int(part))
    }
  }
}
