// Lemmas on how one entry gets its reading, for the laws on values, signs and evidence.

part of proved

proof fn is_read_alone(
  report: Report,
  entries: [Str],
  known: Convention,
  settings: Settings,
  at: Size,
) {
  require at < entries.size and report.is_of(column(entries, settings), known, settings.unit())

  spec entry = parse(entries[at], settings.dashes())
  claim report.readings[at]
    == if settings.skip_positions.has(at)
        or (settings.skip_blanks and entry.finding == :malformed(:blank)) {
          Reading.skipped
        } else {
          settings.unit().applied_to(
            settling.final_reading(entry, report.verdict(column(entries, settings), known))
          )
        }
}

proof fn conflicts_are_listed(report: Report, at: Size) {
  claim report.conflicts().has(at) == (report.readings.get(at) is some(:conflict(_)))

  prove at >= report.readings.size or range_list(0, report.readings.size)[at] == at
}

proof fn a_dash_is_worth_nothing(entry: Parsed, found: Layout) {
  require entry.comes_from(found) and found.start == found.end
  claim entry.unsigned == :cents(0) and found.filler_size > 0 and is_dash_for_zero(found.entry)
}

proof fn a_layout_says_its_cents(
  entry: Parsed,
  found: Layout,
  verdict: Verdict,
  format: Format,
  settings: Settings,
  cents: Int,
) {
  require entry.comes_from(found)
    and found.start < found.end
    and verdict.survivors.formats.has(format)

  spec usual = rule(found.clue, verdict).apply(entry.unsigned)

  require settings.unit().applied_to(usual) is :cents(value) and value == cents

  claim says(found.entry, format, settings, cents.abs())

  spec (text, fit) = (found.entry, found.clue.fit)
  spec count = digits_of(text).size
  spec mark_at = if fit.is_ambiguous() and fit.as_decimal.has(format) {
    found.end - 4
  } else {
    found.decimal_at
  }

  spec places = count - rank(text, mark_at)
  a_layout_has_its_places(found, format, mark_at)
  digits.worth_is_exact(digits_of(text), rank(text, found.decimal_at))
  if entry.unsigned is :cents(magnitude) and usual is :cents(unscaled) {
    converts_only_what_all_agree_on(found.clue, magnitude, verdict)
    prove is_worth(found.clue, magnitude, format, verdict.survivors.negatives[0], unscaled)
    prove unscaled.abs() * 10.power(places) == 100 * leading(digits_of(text), count)
    prove cents.abs() * 10.power(places) == cents_in_one(settings) * leading(digits_of(text), count)
  }
}

proof fn a_layout_has_its_places(found: Layout, format: Format, mark_at: Int) {
  spec (text, fit) = (found.entry, found.clue.fit)
  spec count = digits_of(text).size
  spec is_thousandths = fit.is_ambiguous() and fit.as_decimal.has(format)

  require found.is_true() and found.start < found.end and fit.has(format)
  require mark_at == if is_thousandths { found.end - 4 } else { found.decimal_at }

  claim count > 0
    and 0 <= mark_at <= text.size
    and has_places(text, format, count - rank(text, mark_at))
  claim if is_thousandths {
    rank(text, found.decimal_at) == count and rank(text, mark_at) == count - 3
  }

  prove found.has_decimal_mark_of(format)
  digits.same_rank(text, found.end, text.size)
  prove rank(text, found.end) == count
  digits.digit_is_at_its_rank(text, found.end - 1)
  if mark_at < found.end {
    digits.rank_only_grows(text, mark_at + 1, found.end)
    digits.digit_is_at_its_rank(text, mark_at)
  }

  prove every at in 0..found.start { rank(text, at) == 0 }
  prove every at in found.end..text.size { rank(text, at) == count }
}

proof fn a_whole_number_has_no_places(found: Layout, format: Format) {
  require found.is_true() and found.clue.fit.as_whole.has(format)
  claim rank(found.entry, found.decimal_at) == digits_of(found.entry).size
}

proof fn thousands_keep_their_size(
  clue: Clue,
  magnitude: Magnitude,
  verdict: Verdict,
  format: Format,
) {
  require vote.allows(verdict.known.formats, format) and clue.fit.as_whole.has(format)
  claim if rule(clue, verdict).apply(:cents(magnitude)) is :cents(cents) {
    cents.abs() == magnitude
  }
}

proof fn units_share_a_verdict(a: Report, b: Report, entries: [Parsed], known: Convention) {
  require a.is_of(entries, known, :cent) and b.is_of(entries, known, :whole)
  claim a.verdict(entries, known) == b.verdict(entries, known)
  claim amounts.conflicts_in(a.readings) == amounts.conflicts_in(b.readings)

  spec (one, other) = (a.verdict(entries, known), b.verdict(entries, known))
  vote.the_rules_leave_one_verdict(one, other, known, question => answer(entries, question))
  filter_same(
    range_list(0, entries.size),
    at => a.readings.get(at) is some(:conflict(_)),
    at => b.readings.get(at) is some(:conflict(_)),
  )
}
