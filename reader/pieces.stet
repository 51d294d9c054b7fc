// Cuts a large source into pieces, and works on them on several cores. The votes of all the pieces
// are counted together, so the cuts change no result.

import parallel
import ./convention { Reading }
import ./evidence { Evidence }
import ./lines
import ./scanner { Scan }
import ./settling
import ./vote { Tally, Verdict }

// There's a scan for each `piece_size` readings.
pub data Pieces { readings: List<Reading>, piece_size: Size, scans: List<Scan> }

// Handing work to other cores takes a few microseconds, which fewer entries than these don't repay.
const fewest_to_scan_apart = 1500
const fewest_to_settle_apart = 5000

const largest_piece = 16_384
const usual_line_size = 16

// Cores mostly come in fours.
fn piece_count(entry_count: Size) -> Int {
  if entry_count < fewest_to_scan_apart { return 1 }
  entry_count.ceil_div(largest_piece).round_up(4)
}

pub fn of_entries(entries: [Str]) -> Pieces { scan_entries(entries, piece_count(entries.size)) }
pub fn of_lines(text: [u8]) -> Pieces { scan_lines(text, piece_count(text.size / usual_line_size)) }

fn scan_entries(entries: [Str], count: Int) -> Pieces {
  scan_each(entries.size, count, (first, edit readings) => {
    scanner.scan_entries(entries[first..first + readings.size], edit readings)
  })
}

fn scan_lines(text: [u8], count: Int) -> Pieces {
  index = lines.Index.new(text, count)
  scan_each(index.line_count(), count, (first, edit readings) => {
    scanner.scan_lines(index, first, edit readings)
  })
}

inline fn scan_each(
  entry_count: Size,
  count: Int,
  scan: pure fn(Size, edit [Reading]) -> Scan,
) -> Pieces {
  piece_size = min(entry_count / count + 1, scanner.max_entries)
  var readings = List.filled(entry_count, Reading.cents(0))
  scans = map_pieces(edit readings, piece_size, count > 1, Scan.empty(), scan)
  Pieces { readings, piece_size, scans }
}

// A clue has a tally for each piece that it's in.
pub fn Pieces.tallies(self) -> List<Tally> {
  var tallies = List<Tally>()
  tallies.reserve_exact(@scans.sum(scan => scan.findings.size))
  for scan in @scans {
    for id, finding in scan.findings {
      if finding is :clue(clue) { tallies.push(Tally { clue, count: scan.counts[id] }) }
    }
  }

  tallies
}

pub fn Pieces.settle(edit self, verdict: Verdict) -> List<Evidence> {
  (piece_size, scans) = (@piece_size, @scans[..])
  is_large = @readings.size >= fewest_to_settle_apart
  map_pieces(edit @readings, piece_size, is_large, Evidence.new(0, []), (first, edit readings) => {
    settling.settle(scans[first / piece_size], verdict, first, edit readings)
  })
}

// parallel.map_parts would do, but it takes twice as long when each part takes 10 microseconds.
inline fn map_pieces<T: Owned + Copy>(
  edit readings: [Reading],
  piece_size: Size,
  is_parallel: Bool,
  placeholder: T,
  work: pure fn(Size, edit [Reading]) -> T,
) -> List<T> {
  var results = List.filled(readings.size.ceil_div(piece_size), placeholder)
  if is_parallel {
    parallel.each_index(results.size, k => {
      results[k] = work(k * piece_size, edit readings.chunk_up_to(k, piece_size))
    })
  } else {
    for k in 0..results.size {
      results[k] = work(k * piece_size, edit readings.chunk_up_to(k, piece_size))
    }
  }

  results
}
