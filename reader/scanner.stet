// The first pass over a source, which reads each entry's digits and collects its clue.
//
// A batch of entries is read by guessed plans, with no branch that depends on them. The few whose
// guesses were wrong are then read again.
//
// The compiler chooses which functions get a version for AVX-512, and scan_entries is six times as
// slow without one. It has lost it before, when more was inlined, so check with `stet build -v`.

import masks
import ./bits { block_size, take_first }
import ./catalog { Catalog, FindingId }
import ./convention { Reading }
import ./lines { Starts }
import ./parsing { Finding }
import ./shape { Row, max_digits, row_size }

pub data Scan {
  // Each entry's finding, and then zeros up to a whole number of blocks.
  ids: List<FindingId> = [],
  findings: List<Finding> = [],

  // How often each id is in `ids`.
  counts: List<Size> = [],
}

// The first findings are nearly always the common ones, and are counted a block at a time.
const common_ids = 16

simd fn Scan.new(take ids: List<FindingId>, take findings: List<Finding>) -> Scan {
  ids.grow_to(ids.size.round_up(block_size), 0)
  var scan = Scan { ids, counts: List.filled(max(findings.size, common_ids), 0), findings }
  for first in 0..scan.ids.size by block_size {
    small = scan.small_ids(first, common_ids)
    for id in 0..common_ids {
      scan.counts[id] += masks.bitmask_x64(k => small[k] == u8(id)).count_ones()
    }

    var rare = masks.bitmask_x64(k => small[k] == common_ids)
    while rare != 0 { scan.counts[scan.ids[first + take_first(edit rare)]] += 1 }
  }

  scan
}

// The ids of a block of entries, with `limit` in place of any that's larger.
pub inline fn Scan.small_ids(self, first: Size, limit: u8) -> [u8; block_size] {
  ids = @ids[first..first + block_size]
  var small = [u8(0); block_size]
  for k in 0..block_size { small[k] = u8(min(ids[k], u16(limit))) }
  small
}

const batch_size = lines.max_starts
const first_batch_size = 8

type Batch {
  digits: [u8; batch_size * max_digits] = [0; batch_size * max_digits],
  cents: [Int; batch_size] = [0; batch_size],
  signed_ids: [i32; batch_size] = [0; batch_size],
  ids: [FindingId; batch_size] = [0; batch_size],

  // Nonzero for each entry that has to be read again.
  misfits: [u64; batch_size] = [0; batch_size],
}

// Gives each entry a reading, with its sign's usual meaning. A malformed entry's means nothing.
pub simd fn scan_entries(entries: [Str], edit readings: [Reading]) -> Scan {
  require readings.size == entries.size

  var seen = Catalog.new(), batch = Batch {}, ids = List<FindingId>()
  ids.reserve_exact(readings.size.round_up(block_size))
  while ids.size < readings.size {
    done = ids.size
    count = next_batch_size(done, readings.size)
    group = entries[done..done + count]
    for at, entry in group {
      // Later entries usually lie just after this one in memory.
      entries.prefetch(done + at + 256)
      entry.bytes.prefetch(2048)
      readings.prefetch(done + at)
      if entry.size < row_size {
        batch.guess(at, shape.row_of(entry), seen)
      } else {
        batch.misfits[at] = 1
      }
    }

    batch.finish(edit readings[done..done + count], at => seen.read(group[at]))
    ids.extend(batch.ids[..count])
  }

  Scan.new(ids, seen.findings)
}

// Does the same for as many of the text's first lines as there are readings.
pub simd fn scan_lines(text: [u8], edit readings: [Reading]) -> Scan {
  var seen = Catalog.new(), batch = Batch {}, ids = List<FindingId>()
  var starts: Starts = [0; batch_size + 2 * block_size], next: Size = 0
  ids.reserve_exact(readings.size.round_up(block_size))
  while ids.size < readings.size {
    done = ids.size
    count = next_batch_size(done, readings.size)
    lines.find_starts(text, next, count, edit starts)
    for at in 0..count {
      readings.prefetch(done + at)
      start = starts[at]
      size = starts[at + 1] - start - 1
      if 0 <= size < row_size and start <= text.size - row_size {
        batch.guess(at, shape.row_in(text[start..start + row_size], u8(size)), seen)
      } else {
        batch.misfits[at] = 1
      }
    }

    batch.finish(edit readings[done..done + count], at => {
      seen.read(text[starts[at]..starts[at + 1] - 1])
    })

    ids.extend(batch.ids[..count])
    next = starts[count]
  }

  Scan.new(ids, seen.findings)
}

// Every guess is wrong until a shape has been seen, so the first batches are small.
inline fn next_batch_size(done: Size, total: Size) -> Int {
  min(done.clamp(first_batch_size, batch_size), total - done)
}

inline fn Batch.guess(edit self, at: Size, row: Row, seen: Catalog) {
  require at < batch_size

  plan = seen.guess(row)
  @misfits[at] = plan.shape.misfits(row)
  digits = plan.shape.digits(row)
  for k in 0..max_digits { @digits[at * max_digits + k] = digits[k] }
  @signed_ids[at] = plan.signed_id
}

inline fn Batch.finish(
  edit self,
  edit readings: [Reading],
  read_again: fn(Size) -> (FindingId, Reading),
) {
  require readings.size <= batch_size

  var is_wrong = [u8(0); batch_size]
  for group in 0..(readings.size + 7) / 8 {
    at = group * 8
    magnitudes = shape.eight_magnitudes(@digits[at * max_digits..(at + 8) * max_digits])
    var signed_ids = [0; 8]
    for k in 0..8 { signed_ids[k] = @signed_ids[at + k] }
    for k in 0..8 {
      @cents[at + k] = if signed_ids[k] < 0 { -magnitudes[k] } else { magnitudes[k] }
    }

    for k in 0..8 { @ids[at + k] = FindingId(signed_ids[k].abs()) }
    for k in 0..8 { is_wrong[at + k] = u8(min(@misfits[at + k], 1)) }
  }

  for at in 0..readings.size { readings[at] = :cents(@cents[at]) }

  for start in 0..readings.size by 64 {
    var wrong = masks.bitmask_x64(k => is_wrong[start + k] != 0)
    while wrong != 0 {
      at = start + take_first(edit wrong)
      if at >= readings.size { return }
      (@ids[at], readings[at]) = read_again(at)
    }
  }
}
