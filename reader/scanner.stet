// The first pass over a source, which reads each entry's digits and collects its clue.
//
// A batch of entries is read by guessed plans, with no branch that depends on them. The few whose
// guesses were wrong are then read again.
//
// The compiler chooses which functions get a version for AVX-512, and scan_entries is six times as
// slow without one. It has lost it before, when more was inlined, so test/year_end.sh checks.

part batch, counting

import masks
import ./bits { block_size, count_ones_counts, ones_count_items, take_first }
import ./catalog { Catalog, FindingId, SignedId, plan_reads_its_rows }
import ./convention { Reading }
import ./dashes { Dashes }
import ./lines { Index, Starts, is_start, lines_of }
import ./parsing { Finding, Parsed, parse }
import ./shape { Row, max_digits, row_size, spelled }
import ./signs

// Each entry may have a new finding, and a catalog starts with two.
pub const max_entries = catalog.max_findings - 2

pub type Scan {
  // Each entry's finding, and then zeros up to a whole number of blocks.
  pub readonly ids: List<FindingId>,
  pub readonly findings: List<Finding>,

  // How often each id is in `ids`.
  pub readonly counts: List<Size>,
}
  claim @ids.size % block_size == 0 and every at in 0..@ids.size { @ids[at] < @findings.size }
  claim @findings.size <= @counts.size
    and every id in 0..@findings.size { @counts[id] == uses_of(id, @ids) }

  // So the zeros at the end have no vote, and no role.
  claim @findings.first() is none | some(:skipped)

pub spec fn uses_of(id: Int, ids: [FindingId]) -> Int { ids.count(each => each == id) }

// Whether the scan and the readings are of these entries, one for one.
pub spec fn Scan.is_of(self, entries: [Parsed], readings: [Reading]) -> Bool {
  @has_ids(entries.size) and are_scanned(entries, @findings, @ids, readings, entries.size)
}

pub spec fn Scan.has_ids(self, count: Int) -> Bool {
  0 <= count <= @ids.size < count + block_size and every at in count..@ids.size { @ids[at] == 0 }
}

// Whether the first `count` entries have their ids and readings.
pub spec fn are_scanned(
  entries: [Parsed],
  findings: [Finding],
  ids: [FindingId],
  readings: [Reading],
  count: Int,
) -> Bool {
  count <= entries.size
    and count <= ids.size
    and readings.size == entries.size
    and every at in 0..count { is_scanned(entries[at], findings, ids[at], readings[at]) }
}

pub spec fn is_scanned(entry: Parsed, findings: [Finding], id: Int, reading: Reading) -> Bool {
  0 <= id < findings.size and entry.is_scanned_as(findings[id], reading)
}

pub fn Scan.empty() -> Scan { Scan { ids: [], findings: [], counts: [] } }

pub fn Scan.skip(edit self, at: Size) {
  proved require at < @ids.size
  claim @ids == (old @ids).with_item_at(at, 0) and @findings == old @findings

  @counts[@ids[at]] -= 1
  @ids[at] = 0
  @counts[0] += 1
}

pub fn Scan.skip_blanks(edit self) {
  claim @ids == old @ids and @findings == (old @findings).map(finding => finding.unless_blank())

  for edit finding in @findings { finding = finding.unless_blank() }
}

// The ids of a block of entries, with `limit` in place of any that's larger.
pub inline fn small_ids(ids: [FindingId], first: Size, limit: u8) -> [u8; block_size] {
  require first + block_size <= ids.size
  claim every k in 0..block_size { result[k] == min(ids[first + k], u16(limit)) }

  block = ids[first..first + block_size]
  var small = [u8(0); block_size]
  for k in 0..block_size { small[k] = u8(min(block[k], u16(limit))) }
  small
}

// Gives each entry a reading, with its sign's usual meaning. A malformed entry's means nothing.
pub simd fn scan_entries(entries: [Str], dashes: Dashes, edit readings: [Reading]) -> Scan {
  require readings.size == entries.size and readings.size <= max_entries
  spec parsed = entries.map(entry => parse(entry, dashes))
  claim result.is_of(parsed, readings)

  var seen = Catalog.new(dashes), batch = Batch {}, ids = List<FindingId>()
  ids.reserve_exact(readings.size.round_up(block_size))
  while ids.size < readings.size {
    invariant are_scanned(parsed, seen.findings, ids, readings, ids.size)
    invariant seen.dashes == dashes
    decreases readings.size - ids.size

    done = ids.size
    count = next_batch_size(done, readings.size)
    group = entries[done..done + count]
    for at, entry in group {
      invariant every k in 0..at { batch.is_safe(k, parsed[done + k], seen.findings) }

      // Later entries usually lie just after this one in memory.
      entries.prefetch(done + at + 256)
      entry.bytes.prefetch(2048)
      readings.prefetch(done + at)
      if entry.size < row_size {
        batch.guess(at, shape.row_of(entry), seen)
      } else {
        batch.give_up(at)
      }
    }

    batch.finish(:entries(group), count, edit seen, edit ids, edit readings, proof_only(parsed))
  }

  Scan.new(ids, seen.findings)
}

// Does the same for as many lines as there are readings, from line `first` on.
pub simd fn scan_lines(
  index: Index,
  first: Size,
  dashes: Dashes,
  edit readings: [Reading],
) -> Scan {
  require readings.size <= max_entries
  proved require first < first + readings.size <= lines_of(index.text).size
  spec parsed = lines_of(index.text)[first..first + readings.size].map(line => parse(line, dashes))
  claim result.is_of(parsed, readings)

  text = index.text
  var seen = Catalog.new(dashes), batch = Batch {}, ids = List<FindingId>()
  var starts: Starts = [0; batch_size + 2 * block_size], next = index.start_of(first)
  ids.reserve_exact(readings.size.round_up(block_size))
  while ids.size < readings.size {
    invariant are_scanned(parsed, seen.findings, ids, readings, ids.size)
    invariant is_start(text, first + ids.size, next)
    invariant seen.dashes == dashes
    decreases readings.size - ids.size

    done = ids.size
    count = next_batch_size(done, readings.size)
    lines.find_starts(text, next, count, edit starts)
    prove every k in 0..count {
      starts[k] < starts[k + 1] <= text.size + 1
        and parsed[done + k] == parse(text[starts[k]..starts[k + 1] - 1], dashes)
    } by {
      lines.a_line_lies_between_starts(text, first + done + k, starts[k], starts[k + 1])
    }

    for at in 0..count {
      invariant every k in 0..at { batch.is_safe(k, parsed[done + k], seen.findings) }

      readings.prefetch(done + at)
      start = starts[at]
      size = starts[at + 1] - start - 1
      if 0 <= size < row_size and start <= text.size - row_size {
        row = shape.row_in(text[start..start + row_size], u8(size))
        prove row == shape.row_of(text[start..start + size])
        batch.guess(at, row, seen)
      } else {
        batch.give_up(at)
      }
    }

    batch.finish(
      :lines(text, starts),
      count,
      edit seen,
      edit ids,
      edit readings,
      proof_only(parsed),
    )
    next = starts[count]
  }

  Scan.new(ids, seen.findings)
}

const first_batch_size = 8

// Every guess is wrong until a shape has been seen, so the first batches are small.
inline fn next_batch_size(done: Size, total: Size) -> Int {
  min(done.clamp(first_batch_size, batch_size), total - done)
}
