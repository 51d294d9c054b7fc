// Cuts a large source into pieces, and works on them on several cores. The votes of all the pieces
// are counted together, so the cuts change no result.

import parallel
import ./convention { Reading }
import ./evidence { Evidence }
import ./scanner { Scan }
import ./settling
import ./vote { Tally, Verdict }

// Piece k has the readings from `bounds[k]` to `bounds[k + 1]`.
pub data Pieces { readings: List<Reading>, bounds: List<Int>, scans: List<Scan> }

// Handing work to other cores takes a few microseconds, which fewer entries than these don't repay.
const fewest_to_scan_apart = 1500
const fewest_to_settle_apart = 8000

const largest_piece = 16_384
const usual_line_size = 16

// Cores mostly come in fours.
fn piece_count(entry_count: Size) -> Int {
  if entry_count < fewest_to_scan_apart { return 1 }
  entry_count.ceil_div(largest_piece).round_up(4)
}

fn even_cuts(size: Size, count: Int) -> List<Int> {
  List.filled_by(count + 1, k => min(k * size.ceil_div(count), size))
}

pub fn of_entries(entries: [Str]) -> Pieces { scan_entries(entries, piece_count(entries.size)) }
pub fn of_lines(text: [u8]) -> Pieces { scan_lines(text, piece_count(text.size / usual_line_size)) }

fn scan_entries(entries: [Str], count: Int) -> Pieces {
  bounds = even_cuts(entries.size, count)
  var readings = List.filled(entries.size, Reading.cents(0))
  scans = map_parts(edit readings, bounds, count > 1, (k, edit part) => {
    scanner.scan_entries(entries[bounds[k]..bounds[k + 1]], edit part)
  })

  Pieces { readings, bounds, scans }
}

fn scan_lines(text: [u8], count: Int) -> Pieces {
  // Each cut moves on to the start of a line.
  var cuts = even_cuts(text.size, count)
  for k in 1..count {
    from = max(cuts[k], cuts[k - 1])
    cuts[k] = if text[from..].find('\n') is some(end) { from + end + 1 } else { text.size }
  }

  texts = List.filled_by(count, k => text[cuts[k]..cuts[k + 1]])
  line_counts = if count > 1 {
    parallel.map(texts, scanner.count_lines)
  } else {
    texts.map(scanner.count_lines)
  }

  var bounds = List.filled(count + 1, 0)
  for k, line_count in line_counts { bounds[k + 1] = bounds[k] + line_count }
  var readings = List.filled(bounds[count], Reading.cents(0))
  scans = map_parts(edit readings, bounds, count > 1, (k, edit part) => {
    scanner.scan_lines(texts[k], edit part)
  })

  Pieces { readings, bounds, scans }
}

// A clue has a tally for each piece that it's in.
pub fn Pieces.tallies(self) -> List<Tally> {
  var tallies = List<Tally>()
  tallies.reserve_exact(@scans.sum(scan => scan.findings.size))
  for scan in @scans {
    for id, finding in scan.findings {
      if finding is :clue(clue) { tallies.push(Tally { clue, count: scan.counts[id] }) }
    }
  }

  tallies
}

pub fn Pieces.settle(edit self, verdict: Verdict) -> List<Evidence> {
  (bounds, scans) = (@bounds[..], @scans[..])
  is_large = @readings.size >= fewest_to_settle_apart
  map_parts(edit @readings, bounds, is_large, (k, edit part) => {
    settling.settle(scans[k], verdict, bounds[k], edit part)
  })
}

inline fn map_parts<T: Owned>(
  edit readings: [Reading],
  bounds: [Int],
  is_parallel: Bool,
  work: pure fn(Int, edit [Reading]) -> T,
) -> List<T> {
  if is_parallel { return parallel.map_parts(edit readings, bounds, work) }
  List.filled_by(bounds.size - 1, k => work(k, edit readings[bounds[k]..bounds[k + 1]]))
}
