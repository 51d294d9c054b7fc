// Works out how one client writes money, and reads that client's amounts as exact cents.

pub module

// No entry, whatever its bytes, can stop the caller's program.
must not panic

import ./reader/convention
import ./reader/evidence { Evidence, in_pieces, role_count }
import ./reader/lines { lines_of }
import ./reader/parsing { Parsed, parse, skipping, skipping_blanks }
import ./reader/pieces { Pieces, Settled, answer, with_role }
import ./reader/settling { final_reading }
import ./reader/vote { Verdict }

pub type Convention = convention.Convention
pub type DecimalMark = convention.DecimalMark
pub type Format = convention.Format
pub type GroupMark = convention.GroupMark
pub type Negative = convention.Negative
pub type Part = convention.Part
pub type Problem = convention.Problem
pub type Reading = convention.Reading

// How to read a column that holds more than amounts. Each setting is off by default.
pub data Settings {
  // They count from 0. Repeats and positions outside the source are ignored.
  skip_positions: List<Int> = [],
  skip_blanks: Bool = false,
}

// The entries, once those that these settings name have been skipped.
internal spec fn Settings.applied_to(self, entries: [Parsed]) -> [Parsed] {
  skipping(if @skip_blanks { skipping_blanks(entries) } else { entries }, @skip_positions)
}

pub type Report {
  // One for each entry, in the entries' order.
  pub readonly readings: List<Reading>,

  // The choices that survived.
  pub readonly convention: Convention,

  found: List<Evidence>,
}
  claim in_pieces(@found, evidence.conflict) == conflicts_in(@readings)
  claim every role in 0..role_count { in_pieces(@found, role).size <= @readings.size }

internal spec fn conflicts_in(readings: [Reading]) -> [Int] {
  range_list(0, readings.size).filter(at => readings.get(at) is some(:conflict(_)))
}

internal spec fn values_in(readings: [Reading]) -> [Int] {
  readings.filter_map(reading => if reading is :cents(cents) { cents } else { none })
}

// Whether the report is what comes of voting first, and then reading each entry by itself.
internal spec fn Report.is_of(self, entries: [Parsed], known: Convention) -> Bool {
  verdict = @verdict(entries, known)
  vote.is_verdict(verdict, known, question => answer(entries, question))
    and @readings == entries.map(entry => final_reading(entry, verdict))
    and every part: Part {
      @proving(part) == with_role(entries, verdict, evidence.proof_of(part))
    }
}

internal spec fn Report.verdict(self, entries: [Parsed], known: Convention) -> Verdict {
  is_disputed = vote.is_disputed(@convention, known, question => answer(entries, question))
  Verdict { known, survivors: @convention, is_decimal_mark_disputed: is_disputed }
}

internal spec fn Report.proving(self, part: Part) -> [Int] {
  in_pieces(@found, evidence.proof_of(part))
}

// The first entry that has no value. `position` counts from 0.
pub data Unconverted { position: Int, reading: Reading }

Unconverted is Shown {
  fn text(self) -> Text { "the entry at position {@position} is {@reading}" }
}

// Reads all the amounts from one source. `known` rules out whatever it doesn't list, in each part
// for which it lists anything.
pub fn read(
  entries: [Str],
  known: Convention = Convention {},
  settings: Settings = Settings {},
) -> Report {
  claim result.is_of(settings.applied_to(entries.map(entry => parse(entry))), known)
  claim terminates

  settle(pieces.of_entries(entries), known, settings)
}

// Reads a source that has one entry on each line of UTF-8 text, with or without a byte-order mark.
// A blank line is an entry too, so an entry's position is always its line number less one.
pub fn read_lines(
  text: [u8],
  known: Convention = Convention {},
  settings: Settings = Settings {},
) -> Report {
  spec body = text.strip_prefix("\u{feff}") else text
  claim result.is_of(settings.applied_to(lines_of(body).map(line => parse(line))), known)
  claim terminates

  settle(pieces.of_lines(text.strip_prefix("\u{feff}") else text), known, settings)
}

fn settle(take source: Pieces, known: Convention, settings: Settings) -> Report {
  claim result.is_of(settings.applied_to(old source.entries), known)

  if settings.skip_blanks { source.skip_blanks() }
  source.skip(settings.skip_positions)

  spec entries = source.entries
  tallies = source.tallies()
  verdict = vote.decide(tallies, known)
  proof vote.only_the_answers_matter(
    verdict,
    known,
    question => vote.yes_votes(tallies, question),
    question => answer(entries, question),
  )
  Settled { readings, evidence: found } = source.settle(verdict)
  proof filter_same(
    range_list(0, readings.size),
    at => entries.get(at) is some(entry) and settling.has_role(entry, verdict, evidence.conflict),
    at => readings.get(at) is some(:conflict(_)),
  )
  Report { readings, convention: verdict.survivors, found }
}

// Returns the value of every entry that isn't skipped, or fails if even one has none.
pub fn Report.all_cents(self) -> List<Int> fails Unconverted {
  claim succeeds == @readings.all(reading => reading is :cents(_) | :skipped)
  claim if succeeds { result == values_in(@readings) }
  claim if fails Unconverted { position, reading } {
    @readings.find_where(each => each is not :cents(_) | :skipped) == position
      and @readings.get(position) == reading
  }

  var values = List<Int>()
  values.reserve_exact(@readings.size)
  for position, reading in @readings {
    if reading == :skipped { continue }
    :cents(value) = reading else fail Unconverted { position, reading }
    values.push(value)
  }

  values
}

// Returns the positions of the entries that prove one part of the convention. Each fits all of that
// part's surviving choices, and rules out another.
pub fn Report.proofs(self, part: Part) -> List<Int> {
  claim result == @proving(part)

  evidence.positions(@found, evidence.proof_of(part))
}

// Returns the positions of the entries that fit none of the surviving conventions.
pub fn Report.conflicts(self) -> List<Int> {
  claim result == conflicts_in(@readings)

  evidence.positions(@found, evidence.conflict)
}
