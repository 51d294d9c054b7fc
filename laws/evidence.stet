// Laws on evidence: which entries prove the convention, and which conflict with it.

part of proved

spec fn is_misfit(clue: Clue, survivors: Convention) -> Bool {
  not survivors.formats.any(format => clue.fit.has(format))
    or not survivors.negatives.any(style => meaning(clue.sign, style) is not none)
    or (clue.currency is some(at)
      and not survivors.currencies.any(name => name == currencies.names[at]))
}

pub proof fn a_misfit_is_a_conflict(clue: Clue, magnitude: Magnitude, verdict: Verdict) {
  claim (rule(clue, verdict).apply(:cents(magnitude)) is :conflict(_))
    == is_misfit(clue, verdict.survivors)
}

pub proof fn every_misfit_is_reported(
  entries: [Str],
  known: Convention,
  settings: Settings,
  at: Size,
) {
  require at < entries.size

  spec (report, entry) = (read(entries, known, settings), column(entries, settings)[at])
  claim report.conflicts().has(at)
    == (entry.finding is :clue(clue) and is_misfit(clue, report.convention))
  claim report.conflicts().has(at) == (report.readings.get(at) is some(:conflict(_)))

  spec verdict = report.verdict(column(entries, settings), known)
  prove report.readings[at] == settings.unit().applied_to(settling.final_reading(entry, verdict))
  conflicts_are_listed(report, at)
  if entry.finding is :clue(clue) {
    a_misfit_is_a_conflict(clue, 0, verdict)
    prove (settling.final_reading(entry, verdict) is :conflict(_))
      == (rule(clue, verdict) is :conflict(_))
  }
}

pub proof fn a_proof_fits_every_survivor(clue: Clue, survivors: Convention) {
  spec (formats, styles) = (survivors.formats, survivors.negatives)
  claim ruling.is_proof(clue, survivors, :format)
    == (formats.size > 0
      and formats.all(format => clue.fit.has(format))
      and any format: Format { not clue.fit.has(format) })
  claim ruling.is_proof(clue, survivors, :negative)
    == (styles.size > 0
      and styles.all(style => meaning(clue.sign, style) is not none)
      and any style: Negative { meaning(clue.sign, style) is none })
  claim ruling.is_proof(clue, survivors, :currency)
    == (clue.currency is some(at)
      and survivors.currencies.size > 0
      and survivors.currencies.all(name => name == currencies.names[at]))
}

// Whether two clues vote alike, and are proofs and conflicts alike.
spec fn are_same_evidence(a: Clue, b: Clue, verdict: Verdict) -> Bool {
  survivors = verdict.survivors
  (every question: Question { vote.says_yes(a, question) == vote.says_yes(b, question) })
    and every part: Part {
      ruling.is_proof(a, survivors, part) == ruling.is_proof(b, survivors, part)
        and (rule(a, verdict) == :conflict(part)) == (rule(b, verdict) == :conflict(part))
    }
}

// 1'500.000 is evidence just as 1'500.00 is.
pub proof fn millions_vote_as_usual(clue: Clue, verdict: Verdict) {
  claim are_same_evidence(clue, Clue { ..clue, may_be_millions: false }, verdict)
}

// 50 Fr.– is evidence just as 50 Fr. – is.
pub proof fn a_closing_dash_votes_as_a_trailing_minus(clue: Clue, verdict: Verdict) {
  require clue.sign == :minus_after_abbreviation
  claim are_same_evidence(clue, Clue { ..clue, sign: :trailing_minus }, verdict)
}
