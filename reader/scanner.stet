// The first pass over a source, which reads each entry's digits and collects its clue.
//
// A batch of entries is read by guessed plans, with no branch that depends on them. The few whose
// guesses were wrong are then read again.

import masks
import ./catalog { Catalog, Finding, FindingId }
import ./convention { Reading }
import ./shape { Row, max_digits, row_size }

// `ids` has the position in `findings` of each entry's finding.
pub data Scan { ids: List<FindingId>, findings: List<Finding> }

const batch_size = 256
const first_batch_size = 8

type Batch {
  digits: [u8; batch_size * max_digits] = [0; batch_size * max_digits],
  cents: [Int; batch_size] = [0; batch_size],
  ids: [FindingId; batch_size] = [0; batch_size],

  // Nonzero for each entry that has to be read again.
  misfits: [u64; batch_size] = [0; batch_size],
}

// Gives each entry a reading that has no sign yet. A malformed entry's means nothing.
pub simd fn scan_entries(entries: [Str], edit readings: [Reading]) -> Scan {
  require readings.size == entries.size

  var known = Catalog.new(), batch = Batch {}, ids = List<FindingId>()
  ids.reserve_exact(readings.size)
  while ids.size < readings.size {
    done = ids.size
    count = next_batch_size(done, readings.size)
    group = entries[done..done + count]
    for at, entry in group {
      entries.prefetch(done + at + 256)
      entry.bytes.prefetch(2048)
      if entry.size < row_size {
        batch.guess(at, shape.row_of(entry), known)
      } else {
        batch.misfits[at] = 1
      }
    }

    batch.finish(edit readings[done..done + count], at => known.read(group[at]))
    ids.extend(batch.ids[..count])
  }

  Scan { ids, findings: known.findings }
}

// Does the same for each line. There has to be a reading for each, as `count_lines` counts them.
pub simd fn scan_lines(text: [u8], edit readings: [Reading]) -> Scan {
  var known = Catalog.new(), batch = Batch {}, ids = List<FindingId>()
  var starts = [Size(0); batch_size + 1 + 2 * block_size], next: Size = 0
  ids.reserve_exact(readings.size)
  while ids.size < readings.size {
    done = ids.size
    count = next_batch_size(done, readings.size)
    find_starts(text, next, count, edit starts)
    for at in 0..count {
      start = starts[at]
      size = starts[at + 1] - start - 1
      if 0 <= size < row_size and start <= text.size - row_size {
        batch.guess(at, shape.row_in(text[start..start + row_size], u8(size)), known)
      } else {
        batch.misfits[at] = 1
      }
    }

    batch.finish(edit readings[done..done + count], at => {
      known.read(text[starts[at]..starts[at + 1] - 1])
    })

    ids.extend(batch.ids[..count])
    next = starts[count]
  }

  Scan { ids, findings: known.findings }
}

// Every guess is wrong until a shape has been seen, so the first batches are small.
inline fn next_batch_size(done: Size, total: Size) -> Int {
  min(done.clamp(first_batch_size, batch_size), total - done)
}

inline fn Batch.guess(edit self, at: Size, row: Row, known: Catalog) {
  require at < batch_size

  plan = known.guess(row)
  @misfits[at] = plan.shape.misfits(row)
  digits = plan.shape.digits(row)
  for k in 0..max_digits { @digits[at * max_digits + k] = digits[k] }
  @ids[at] = plan.finding
}

inline fn Batch.finish(
  edit self,
  edit readings: [Reading],
  read_again: fn(Size) -> (FindingId, Reading),
) {
  require readings.size <= batch_size

  var is_wrong = [u8(0); batch_size]
  for group in 0..(readings.size + 7) / 8 {
    at = group * 8
    magnitudes = shape.eight_magnitudes(@digits[at * max_digits..(at + 8) * max_digits])
    for k in 0..8 { @cents[at + k] = magnitudes[k] }
    for k in 0..8 { is_wrong[at + k] = u8(min(@misfits[at + k], 1)) }
  }

  for at in 0..readings.size { readings[at] = :cents(@cents[at]) }

  for start in 0..readings.size by 64 {
    var wrong = masks.bitmask_x64(k => is_wrong[start + k] != 0)
    while wrong != 0 {
      at = start + masks.first_set_bit(wrong)
      if at >= readings.size { return }
      (@ids[at], readings[at]) = read_again(at)
      wrong = masks.clear_first_set_bit(wrong)
    }
  }
}

const block_size = 64

// A final line break doesn't start a line.
pub simd fn count_lines(text: [u8]) -> Size {
  text.count(byte => byte == '\n') + Int(text.last() is some(last) and last != '\n')
}

inline fn find_starts(
  text: [u8],
  first: Size,
  count: Size,
  edit starts: [Size; batch_size + 1 + 2 * block_size],
) {
  require count <= batch_size

  starts[0] = first
  var at = first, found: Size = 0
  while found < count and at + block_size <= text.size {
    text.prefetch(at + 8192)
    var breaks = masks.bitmask_x64(k => text[at + k] == '\n')
    var to = found
    found += breaks.count_ones()
    loop {
      for k in 0..4 {
        starts[to + k + 1] = at + 1 + masks.first_set_bit(breaks)
        breaks = masks.clear_first_set_bit(breaks)
      }

      to += 4
      if breaks == 0 { break }
    }

    at += block_size
  }

  while found < count {
    at += text[at..].find_or_end('\n') + 1
    found += 1
    starts[found] = at
  }
}
