// Cuts a large source into pieces, and works on them on several cores. The votes of all the pieces
// are counted together, so the cuts change no result.

part proofs/pieces

import parallel
import ./convention { Reading }
import ./dashes { Dashes }
import ./evidence { Evidence, Role, in_pieces, role_count }
import ./lines { Index, lines_of }
import ./parsing { Parsed, parse, skipping, skipping_blanks }
import ./scanner { Scan }
import ./settling { are_settled, final_reading, has_role }
import ./vote { Question, Tally, Verdict, yes_votes }

// There's a scan for each `piece_size` readings.
pub type Pieces {
  pub readonly entries: ProofOnly<List<Parsed>>,
  readings: List<Reading>,
  piece_size: PieceSize,
  scans: List<Scan>,
}
  claim @entries.size == @readings.size and @scans.size == @readings.size.ceil_div(@piece_size)
  claim are_scans_of(@scans, @entries, @readings, @piece_size)

spec fn are_scans_of(
  scans: [Scan],
  entries: [Parsed],
  readings: [Reading],
  size: PieceSize,
) -> Bool {
  every k in 0..scans.size {
    scans[k].is_of(piece(entries, k, size), piece(readings, k, size))
  }
}

// Short lines could make a piece too large for its findings to have ids, but for this limit.
type PieceSize = Int where 0 < it <= scanner.max_entries

pub data Settled { readings: List<Reading>, evidence: List<Evidence> }

// How many of the entries say yes.
pub spec fn answer(entries: [Parsed], question: Question) -> Int {
  entries.count(entry => entry.finding is :clue(clue) and vote.says_yes(clue, question))
}

// The positions of the entries that have a role.
pub spec fn with_role(entries: [Parsed], verdict: Verdict, role: Role) -> [Int] {
  range_list(0, entries.size)
    .filter(at => entries.get(at) is some(entry) and has_role(entry, verdict, role))
}

// Handing work to other cores takes a few microseconds, which fewer entries than these don't repay.
const fewest_to_scan_apart = 1500
const fewest_to_settle_apart = 5000

const largest_piece = 16_384
const usual_line_size = 16

// Cores mostly come in fours.
fn piece_count(entry_count: Size) -> Int {
  claim result > 0

  if entry_count < fewest_to_scan_apart { return 1 }
  entry_count.ceil_div(largest_piece).round_up(4)
}

pub fn of_entries(entries: [Str], dashes: Dashes) -> Pieces {
  claim result.entries == entries.map(entry => parse(entry, dashes))

  scan_entries(entries, dashes, piece_count(entries.size))
}

pub fn of_lines(text: [u8], dashes: Dashes) -> Pieces {
  claim result.entries == lines_of(text).map(line => parse(line, dashes))

  scan_lines(text, dashes, piece_count(text.size / usual_line_size))
}

fn scan_entries(entries: [Str], dashes: Dashes, count: Int) -> Pieces {
  require count > 0
  claim result.entries == entries.map(entry => parse(entry, dashes))

  scan_each(:entries(entries), dashes, entries.size, count)
}

fn scan_lines(text: [u8], dashes: Dashes, count: Int) -> Pieces {
  require count > 0
  claim result.entries == lines_of(text).map(line => parse(line, dashes))

  index = Index.new(text, count)
  scan_each(:lines(index), dashes, index.line_count(), count)
}

type Source = entries([Str]) | lines(read Index)

spec fn Source.parsed(self, dashes: Dashes) -> [Parsed] {
  match self {
    :entries(entries) => entries.map(entry => parse(entry, dashes))
    :lines(index) => lines_of(index.text).map(line => parse(line, dashes))
  }
}

inline fn Source.scan(self, first: Size, dashes: Dashes, edit readings: [Reading]) -> Scan {
  proved require 0 < readings.size <= scanner.max_entries
    and first + readings.size <= @parsed(dashes).size
  claim result.is_of(@parsed(dashes)[first..first + readings.size], readings)

  match self {
    :entries(entries) =>
      scanner.scan_entries(entries[first..first + readings.size], dashes, edit readings)
    :lines(index) => scanner.scan_lines(index, first, dashes, edit readings)
  }
}

inline fn scan_each(source: Source, dashes: Dashes, entry_count: Size, count: Int) -> Pieces {
  require count > 0
  spec entries = source.parsed(dashes)
  proved require entry_count == entries.size
  claim result.entries == entries

  size: PieceSize = min(entry_count / count + 1, scanner.max_entries)
  var readings = List.filled(entry_count, Reading.cents(0))
  var scans = List.filled(entry_count.ceil_div(size), Scan.empty())

  // parallel.map_parts would do, but it takes twice as long when each part takes 10 microseconds.
  if count > 1 {
    parallel.each_index(scans.size, k => {
      invariant every done in 0..k {
        scans[done].is_of(piece(entries, done, size), piece(readings, done, size))
      }

      scans[k] = source.scan(k * size, dashes, edit readings.chunk_up_to(k, size))
    })
  } else {
    for k in 0..scans.size {
      invariant every done in 0..k {
        scans[done].is_of(piece(entries, done, size), piece(readings, done, size))
      }

      scans[k] = source.scan(k * size, dashes, edit readings.chunk_up_to(k, size))
    }
  }

  Pieces { entries: proof_only(entries), readings, piece_size: size, scans }
}

// Takes back the entries at these positions, which is cheaper than a test of each in the scan.
pub inline fn Pieces.skip(edit self, positions: [Int]) {
  claim @entries == skipping(old @entries, positions)

  for position in positions {
    if 0 <= position < @readings.size { @skip_one(position) }
  }
}

fn Pieces.skip_one(edit self, position: Size) {
  proved require position < @readings.size
  claim @entries == (old @entries).with_item_at(position, parsing.skipped)

  @scans[position / @piece_size].skip(position % @piece_size)
  @entries = proof_only(@entries.with_item_at(position, parsing.skipped))
}

// Whether the last entry that hasn't been skipped is blank.
pub fn Pieces.ends_in_blank(self) -> Bool {
  claim result == parsing.ends_in_blank(@entries)

  for k, scan in reverse @scans {
    invariant parsing.are_skipped_from(@entries, piece_start(@entries.size, k, @piece_size))

    proof ids_give_the_findings(@scans, @entries, @readings, @piece_size, k)
    at = scan.ids.find_last_where(id => scan.findings[id] != :skipped) else continue
    prove parsing.are_skipped_from(@entries, k * @piece_size + at + 1)
    return scan.findings[scan.ids[at]] == :malformed(:blank)
  }

  false
}

pub fn Pieces.skip_blanks(edit self) {
  claim @entries == skipping_blanks(old @entries)

  for edit scan in @scans { scan.skip_blanks() }
  @entries = proof_only(skipping_blanks(@entries))
}

// A clue has a tally for each piece that it's in.
pub fn Pieces.tallies(self) -> List<Tally> {
  claim every question: Question { yes_votes(result, question) == answer(@entries, question) }
  claim yes_votes(result, :has_a_vote) <= 1 << 48

  var tallies = List<Tally>()
  for k, scan in @scans {
    invariant every question: Question {
      yes_votes(tallies, question)
        == answer(@entries[..piece_start(@entries.size, k, @piece_size)], question)
    }

    prove every question: Question {
      answer(@entries[..piece_start(@entries.size, k + 1, @piece_size)], question)
        == answer(@entries[..piece_start(@entries.size, k, @piece_size)], question)
          + ids_that_agree(scan, scan.ids, scan.findings.size, question)
    } by {
      ids_answer_for_entries(
        scan,
        piece(@entries, k, @piece_size),
        piece(@readings, k, @piece_size),
        question,
        scan.ids.size,
      )
    }

    add_tallies(scan, edit tallies)
  }

  tallies
}

inline fn add_tallies(scan: Scan, edit tallies: List<Tally>) {
  claim every question: Question {
    yes_votes(tallies, question)
      == yes_votes(old tallies, question)
        + ids_that_agree(scan, scan.ids, scan.findings.size, question)
  }

  tallies.reserve(scan.findings.size)
  for id, finding in scan.findings {
    invariant every question: Question {
      yes_votes(tallies, question)
        == yes_votes(old tallies, question) + ids_that_agree(scan, scan.ids, id, question)
    }

    count = scan.counts[id]
    if finding is :clue(clue) and count > 0 { tallies.push(Tally { clue, count }) }
  }
}

pub fn Pieces.settle(take self, verdict: Verdict) -> Settled {
  claim result.readings == @entries.map(entry => final_reading(entry, verdict))
  claim every role in 0..role_count {
    in_pieces(result.evidence, role) == with_role(@entries, verdict, role)
  }

  (entries, size) = (@entries, @piece_size)
  scans = take @scans
  var readings = take @readings
  scanned: ProofOnly<List<Reading>> = proof_only(readings)
  var found = List.filled(readings.size.ceil_div(size), Evidence.new(0, []))
  if readings.size >= fewest_to_settle_apart {
    parallel.each_index(found.size, k => {
      invariant are_settled_up_to(k, entries, size, verdict, readings, found)

      found[k] =
        settle_piece(scans, k, size, verdict, edit readings.chunk_up_to(k, size), entries, scanned)
    })
  } else {
    for k in 0..found.size {
      found[k] =
        settle_piece(scans, k, size, verdict, edit readings.chunk_up_to(k, size), entries, scanned)
    }
  }

  proof pieces_join(entries, size, verdict, readings, found, found.size)
  Settled { readings, evidence: found }
}

// Its preconditions are simple, since a parallel pass has to meet them without any proof steps.
inline fn settle_piece(
  scans: [Scan],
  k: Size,
  size: PieceSize,
  verdict: Verdict,
  edit readings: [Reading],
  entries: ProofOnly<List<Parsed>>,
  scanned: ProofOnly<List<Reading>>,
) -> Evidence {
  proved require are_scans_of(scans, entries, scanned, size)
    and k < scans.size
    and k * size <= 1 << 48
  proved require readings == piece(scanned, k, size)
  claim are_settled(piece(entries, k, size), verdict, k * size, readings, result)

  settling.settle(scans[k], verdict, k * size, edit readings, proof_only(piece(entries, k, size)))
}
