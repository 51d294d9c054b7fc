// The terms that the claims in amounts.stet and the laws are stated in. They never run.

part of amounts

// The entries, once those that these settings name have been skipped.
internal spec fn Settings.applied_to(self, entries: [Parsed]) -> [Parsed] {
  skipping(if @skip_blanks { skipping_blanks(entries) } else { entries }, @skip_positions)
}

// Whether the last entry whose position isn't listed was skipped, which takes a blank.
internal spec fn Settings.skips_last_blank(self, readings: [Reading]) -> Bool {
  any at in 0..readings.size {
    readings[at] == :skipped
      and not @skip_positions.has(at)
      and every later in at + 1..readings.size { @skip_positions.has(later) }
  }
}

internal spec fn conflicts_in(readings: [Reading]) -> [Int] {
  range_list(0, readings.size).filter(at => readings.get(at) is some(:conflict(_)))
}

internal spec fn are_converted(readings: [Reading]) -> Bool {
  readings.all(reading => reading is :cents(_) | :skipped)
}

internal spec fn values_in(readings: [Reading]) -> [Int] {
  readings.filter_map(reading => if reading is :cents(cents) { cents } else { none })
}

// Whether the report is what comes of voting first, and then reading each entry by itself.
internal spec fn Report.is_of(self, entries: [Parsed], known: Convention, unit: Unit) -> Bool {
  verdict = @verdict(entries, known)
  vote.is_verdict(verdict, known, question => answer(entries, question))
    and @readings == entries.map(entry => unit.applied_to(final_reading(entry, verdict)))
    and every part: Part {
      @proving(part) == with_role(entries, verdict, evidence.proof_of(part))
    }
}

internal spec fn Report.verdict(self, entries: [Parsed], known: Convention) -> Verdict {
  is_disputed = vote.is_disputed(@convention, known, question => answer(entries, question))
  may_minus_trail = vote.may_trail(known, answer(entries, :has_trailing_minus))
  Verdict { known, survivors: @convention, is_decimal_mark_disputed: is_disputed, may_minus_trail }
}

internal spec fn Report.proving(self, part: Part) -> [Int] {
  in_pieces(@found, evidence.proof_of(part))
}

internal spec fn Unconverted.is_first_in(self, readings: [Reading]) -> Bool {
  readings.find_where(each => each is not :cents(_) | :skipped) == @position
    and readings.get(@position) == @reading
}

// Whether a blank lies below the total, and the column doesn't agree.
internal spec fn Report.may_lack_total(self) -> Bool {
  @ends_in_blank and @total_position() is not none and @check() != :agrees
}
