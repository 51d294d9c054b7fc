part of settling

spec fn Outcome.is_for(self, finding: Finding, verdict: Verdict) -> Bool {
  opaque
  match finding {
    :malformed(problem) => @ruling == :malformed(problem) and @flags == revise_flag
    :skipped => @ruling == :skipped and @flags == revise_flag
    :clue(clue) => @ruling == ruling.rule(clue, verdict)
      and has_bit(@flags, role_count) != @ruling.upholds(clue.sign)
      and has_bit(@flags, evidence.conflict) == (@ruling is :conflict(_))
      and every part: Part {
        has_bit(@flags, Int(part)) == ruling.is_proof(clue, verdict.survivors, part)
      }
  }
}

spec fn are_outcomes(
  outcomes: [Outcome],
  flags_by_id: FlagsById,
  scan: Scan,
  verdict: Verdict,
) -> Bool {
  outcomes.size == scan.findings.size
    and flags_by_id[shuffled_ids] == revise_flag
    and every id in 0..outcomes.size {
      outcomes[id].is_for(scan.findings[id], verdict)
        and (id >= shuffled_ids or flags_by_id[id] == outcomes[id].flags)
    }
}

// Whether the readings before `end` are final, and the rest are as the scan left them.
spec fn is_settled_up_to(
  end: Int,
  entries: [Parsed],
  verdict: Verdict,
  scan: Scan,
  readings: [Reading],
) -> Bool {
  readings.size == entries.size and scan.has_ids(entries.size) and every at in 0..entries.size {
    scan.findings[scan.ids[at]] == entries[at].finding
      and if at < end {
        readings[at] == final_reading(entries[at], verdict)
      } else {
        entries[at].is_scanned_as(entries[at].finding, readings[at])
      }
  }
}

proof fn outcome_settles_its_entries(
  outcome: Outcome,
  entry: Parsed,
  verdict: Verdict,
  scanned: Reading,
) {
  require outcome.is_for(entry.finding, verdict) and entry.is_scanned_as(entry.finding, scanned)
  claim every role in 0..role_count {
    has_bit(outcome.flags, role) == has_role(entry, verdict, role)
  }

  claim has_bit(outcome.flags, role_count) or scanned == final_reading(entry, verdict)
}
