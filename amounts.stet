// Works out how one client writes money, and reads that client's amounts as exact cents.

pub module

// No entry, whatever its bytes, can stop the caller's program.
must not panic

part proofs/amounts, specs/amounts

import ./reader/convention
import ./reader/dashes { Dashes }
import ./reader/evidence { Evidence, in_pieces, role_count }
import ./reader/lines { lines_of }
import ./reader/parsing { Parsed, parse, skipping, skipping_blanks }
import ./reader/pieces { Pieces, Settled, answer, with_role }
import ./reader/settling { final_reading }
import ./reader/units { Unit }
import ./reader/vote { Verdict }

pub type Convention = convention.Convention
pub type DecimalMark = convention.DecimalMark
pub type Format = convention.Format
pub type GroupMark = convention.GroupMark
pub type Negative = convention.Negative
pub type Part = convention.Part
pub type Problem = convention.Problem
pub type Reading = convention.Reading

// Reads all the amounts from one source. `known` rules out whatever it doesn't list, in each part
// for which it lists anything. It's trusted, so give only what the client has confirmed, and never
// a report's convention, which is a guess.
pub fn read(
  entries: [Str],
  known: Convention = Convention {},
  settings: Settings = Settings {},
) -> Report {
  claim result.is_of(
    settings.applied_to(entries.map(entry => parse(entry, settings.dashes()))),
    known,
    settings.unit(),
  )
  claim result.total == settings.total
  claim result.ends_in_blank == settings.skips_last_blank(result.readings)
  claim terminates

  make_report(pieces.of_entries(entries, settings.dashes()), known, settings)
}

// Reads a source that has one entry on each line of UTF-8 text, with or without a byte-order mark.
// A blank line is an entry too, so an entry's position is always its line number less one. As
// with `read`, give as `known` only what the client has confirmed, and never a report's guess.
pub fn read_lines(
  text: [u8],
  known: Convention = Convention {},
  settings: Settings = Settings {},
) -> Report {
  spec body = text.strip_prefix("\u{feff}") else text
  claim result.is_of(
    settings.applied_to(lines_of(body).map(line => parse(line, settings.dashes()))),
    known,
    settings.unit(),
  )
  claim result.total == settings.total
  claim result.ends_in_blank == settings.skips_last_blank(result.readings)
  claim terminates

  make_report(
    pieces.of_lines(text.strip_prefix("\u{feff}") else text, settings.dashes()),
    known,
    settings,
  )
}

// How to read a column that holds more than amounts. Each setting is off by default.
pub data Settings {
  // They count from 0. Repeats and positions outside the source are ignored.
  skip_positions: List<Int> = [],
  skip_blanks: Bool = false,

  // Reads `-` as 0, and `12,-` or `12/-` as twelve.
  dashes_are_zeros: Bool = false,
  total: StatedTotal? = none,

  // Reads `123450` as 1,234.50. A total that's given as `:cents` is taken as it is.
  figures_are_in_cents: Bool = false,
}

// `last_entry` is the last that isn't skipped. It's read, and votes, like any other. If a blank
// is skipped below it, the total may be missing, so only a column that agrees has values or a sum.
pub type StatedTotal = cents(Int) | last_entry

pub type Report {
  // One for each entry, in the entries' order.
  pub readonly readings: List<Reading>,

  // The choices that survived, which are only a guess. Don't give it back as `known`, or it will
  // answer its own doubts, and may turn a doubtful 1,000 into 1.00.
  pub readonly convention: Convention,

  found: List<Evidence>,
  internal total: StatedTotal?,

  // The last entry was skipped for being blank, leaving aside those whose positions are listed.
  internal ends_in_blank: Bool,
}
  claim in_pieces(@found, evidence.conflict) == conflicts_in(@readings)
  claim every role in 0..role_count { in_pieces(@found, role).size <= @readings.size }

// Returns every item's value, or fails if even one has none, or else if the total may be missing.
// The items are the entries that are neither skipped nor the total.
pub fn Report.all_cents(self) -> List<Int> fails Unconverted | TotalMayBeMissing {
  claim succeeds == (are_converted(@above_total()) and not @may_lack_total())
  claim if succeeds { result == values_in(@above_total()) }
  claim if fails Unconverted(entry) { entry.is_first_in(@above_total()) }
  claim if fails TotalMayBeMissing(taken) {
    are_converted(@above_total()) and @total_position() == taken.position
  }

  readings = @above_total()
  var values = List<Int>()
  values.reserve_exact(readings.size)
  for position, reading in readings {
    if reading is :cents(value) {
      values.push(value)
    } else if reading != :skipped {
      fail Unconverted { position, reading }
    }
  }

  // Adding up in the loop above would slow every column down.
  if @ends_in_blank {
    @confirm_total(total_at: readings.size, sum: values.sum(value => i128(value)))
  }

  values
}

// Returns the exact sum of the items. It fails if one has no value, or else if the sum is beyond
// the largest amount either way, or else if the total may be missing.
pub fn Report.sum(self) -> Int fails Unconverted | SumTooLarge | TotalMayBeMissing {
  spec exact = values_in(@above_total()).sum()
  spec can_add = are_converted(@above_total()) and exact.abs() <= Int.max_value()
  claim succeeds == (can_add and not @may_lack_total())
  claim if succeeds { result == exact }
  claim if fails Unconverted(entry) { entry.is_first_in(@above_total()) }
  claim if fails SumTooLarge(_) { are_converted(@above_total()) and not can_add }
  claim if fails TotalMayBeMissing(taken) { can_add and @total_position() == taken.position }

  readings = @above_total()
  sum = sum_of(readings)
  if not is_amount(sum) { fail SumTooLarge {} }
  if @ends_in_blank { @confirm_total(total_at: readings.size, sum: sum) }
  Int(sum)
}

// Compares the sum of the items with the stated total.
pub fn Report.check(self) -> Check {
  spec exact = values_in(@above_total()).sum()
  spec can_add = are_converted(@readings) and exact.abs() <= Int.max_value()
  claim match result {
    :agrees => can_add and @total_reading() is some(:cents(cents)) and cents == exact
    :differs(found) => can_add
      and found.sum == exact
      and found.total != exact
      and @total_reading() == :cents(found.total)
    :unchecked(:no_total) => @total_reading() is none
    :unchecked(:no_value(at)) => @total_reading() is not none
      and @readings.find_where(each => each is not :cents(_) | :skipped) == at
    :unchecked(:sum_too_large) =>
      @total_reading() is not none and are_converted(@readings) and not can_add
  }

  stated = @total_reading() else return :unchecked(:no_total)
  if @readings.find_where(reading => reading is not :cents(_) | :skipped) is some(position) {
    return :unchecked(:no_value(position))
  }

  // By now, the total and every item have a value.
  :cents(total) = stated else never
  sum = sum_of(@above_total()) catch Unconverted(_) { never }
  compare(sum, total)
}

// Returns the positions of the entries that prove one part of the convention. Each fits all of that
// part's surviving choices, and rules out another.
pub fn Report.proofs(self, part: Part) -> List<Int> {
  claim result == @proving(part)

  evidence.positions(@found, evidence.proof_of(part))
}

// Returns the positions of the entries that fit none of the surviving conventions.
pub fn Report.conflicts(self) -> List<Int> {
  claim result == conflicts_in(@readings)

  evidence.positions(@found, evidence.conflict)
}

pub type Check = agrees | differs(Difference) | unchecked(Obstacle)
pub data Difference { sum: Int, total: Int }

// Why a column can't be checked. The first of these that applies is given.
pub type Obstacle =
  | no_total
  | no_value(Int)  // The first position at which an item or the total has none.
  | sum_too_large

// The first entry that has no value. `position` counts from 0.
pub data Unconverted { position: Int, reading: Reading }

Unconverted is Shown {
  fn text(self) -> Text { "the entry at position {@position} is {@reading}" }
}

pub data SumTooLarge {}

SumTooLarge is Shown {
  fn text(self) -> Text { "the sum is beyond the largest amount" }
}

// A blank was skipped below the entry that was taken for the total, and the column doesn't agree.
// So that entry, which is at `position`, may be an item.
pub data TotalMayBeMissing { position: Int }

TotalMayBeMissing is Shown {
  fn text(self) -> Text {
    "the total may be missing: the entry at position {@position} was taken for it"
  }
}

// The rest is private to the package.

internal fn Settings.dashes(self) -> Dashes {
  if @dashes_are_zeros { :may_be_zeros } else { :never_zeros }
}

internal fn Settings.unit(self) -> Unit {
  if @figures_are_in_cents { :cent } else { :whole }
}

// Does all that follows the scan: it skips, votes, settles each reading, and scales it to cents.
fn make_report(take source: Pieces, known: Convention, settings: Settings) -> Report {
  proved require every entry in source.entries {
    entry.finding != :skipped and entry.unsigned != :skipped
  }

  claim result.is_of(settings.applied_to(old source.entries), known, settings.unit())
  claim result.total == settings.total
  claim result.ends_in_blank == settings.skips_last_blank(result.readings)

  // The listed positions go first, since a blank among them can't be an empty total.
  source.skip(settings.skip_positions)
  ends_in_blank = settings.skip_blanks and source.ends_in_blank()
  if settings.skip_blanks { source.skip_blanks() }

  spec entries = source.entries
  prove entries == settings.applied_to(old source.entries)
  verdict = vote_on(source, known)

  var settled = source.settle(verdict)
  settings.unit().apply(edit settled.readings)
  Settled { readings, evidence: found } = take settled
  proof filter_same(
    range_list(0, readings.size),
    at => entries.get(at) is some(entry) and settling.has_role(entry, verdict, evidence.conflict),
    at => readings.get(at) is some(:conflict(_)),
  )
  proof only_a_blank_is_skipped_unlisted(old source.entries, settings, verdict, readings)
  Report { readings, convention: verdict.survivors, found, total: settings.total, ends_in_blank }
}

fn vote_on(source: Pieces, known: Convention) -> Verdict {
  claim vote.is_verdict(result, known, question => answer(source.entries, question))

  tallies = source.tallies()
  verdict = vote.decide(tallies, known)
  proof vote.only_the_answers_matter(
    verdict,
    known,
    question => vote.yes_votes(tallies, question),
    question => answer(source.entries, question),
  )
  verdict
}

// Returns none unless one of the entries is the total.
internal fn Report.total_position(self) -> Size? {
  if @total != :last_entry { return none }
  @readings.find_last_where(reading => reading != :skipped)
}

internal fn Report.total_reading(self) -> Reading? {
  match try @total {
    :cents(given) => :cents(given)
    :last_entry => @readings[try @total_position()]
  }
}

// The items are those of these readings that aren't skipped.
internal fn Report.above_total(self) -> [Reading] {
  @readings[..@total_position() else @readings.size]
}

// Whether a column agrees is decided here alone.
fn compare(sum: i128, total: Int) -> Check {
  if not is_amount(sum) { return :unchecked(:sum_too_large) }
  if sum == total { :agrees } else { :differs(Difference { sum: Int(sum), total }) }
}

// Fails if an entry was taken for the total, and doesn't agree with the items' sum. The total comes
// straight after `above_total`, so callers pass that list's size as `total_at`, which saves a
// second search. If no entry is the total, that's past the end.
fn Report.confirm_total(self, total_at: Size, sum: i128) fails TotalMayBeMissing {
  proved require total_at == (@total_position() else @readings.size)

  taken = @readings.get(total_at) else return
  agrees = taken is :cents(total) and compare(sum, total) == :agrees
  if not agrees { fail TotalMayBeMissing { position: total_at } }
}

fn is_amount(sum: i128) -> Bool { -Int.max_value() <= sum <= Int.max_value() }

// The sum is exact, and may be beyond the largest amount.
fn sum_of(readings: [Reading]) -> i128 fails Unconverted {
  claim succeeds == are_converted(readings)
  claim if succeeds { result == values_in(readings).sum() }
  claim if fails entry { entry.is_first_in(readings) }

  var sum: i128 = 0
  for position, reading in readings {
    invariant sum == values_in(readings[..position]).sum()

    if reading is :cents(value) {
      sum += value
    } else if reading != :skipped {
      fail Unconverted { position, reading }
    }
  }

  sum
}
