part of catalog

proof fn keys_differ(a: Finding, b: Finding) {
  require is_possible(a) and is_possible(b)
  claim if key_of(a) == key_of(b) { a == b }
}

pub proof fn plan_reads_its_rows(plan: Plan, findings: [Finding], row: Row, dashes: Dashes) {
  require plan.is_right(findings, dashes) and plan.shape.has_layout_of(row)

  spec parsed = parse_row(row, dashes)
  claim parsed.finding == findings[plan.signed_id.abs()]
  claim if parsed.finding is :clue(_) {
    if plan.shape.misfits(row) == 0 {
      parsed.unsigned is :cents(cents)
        and cents == shape.spelled(plan.shape.digits(row), 0, shape.max_digits)
    } else {
      parsed.unsigned == :unreadable(:fraction_of_cent)
    }
  }

  spec low = plan.shape.low
  shape.accepts_its_own_rows(plan.shape, row)
  prove shape.of_row(row).low == low
  if layout_of(outline(low), dashes) returns found {
    shape.picks_the_cents(plan.shape, row, rank(low, found.decimal_at))
  }
}
