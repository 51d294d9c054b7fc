// Counts how many entries have each finding.

part of scanner

// The first findings are nearly always the common ones, and are counted a block at a time.
const common_ids = 16

simd fn Scan.new(take ids: List<FindingId>, take findings: List<Finding>) -> Scan {
  proved require findings.first() == :skipped and ids.size <= max_entries
  proved require every at in 0..ids.size { ids[at] < findings.size }
  claim result.findings == findings and result.has_ids(ids.size)
  claim every at in 0..ids.size { result.ids[at] == ids[at] }

  ids.grow_to(ids.size.round_up(block_size), 0)
  var counts = List<Size>.filled(max(findings.size, common_ids), 0)
  for number in 0..ids.size / block_size { count_block(ids, number * block_size, edit counts) }

  Scan { ids, findings, counts }
}

inline fn count_block(ids: [FindingId], first: Size, edit counts: [Size]) {
  require first + block_size <= ids.size and counts.size >= common_ids
  proved require every at in 0..ids.size { ids[at] < counts.size }
  proved require every id in 0..counts.size { counts[id] == uses_of(id, ids[..first]) }
  claim every id in 0..counts.size { counts[id] == uses_of(id, ids[..first + block_size]) }

  small = small_ids(ids, first, common_ids)
  for id in 0..common_ids {
    invariant every other in 0..counts.size {
      counts[other] == uses_of(other, ids[..if other < id { first + block_size } else { first }])
    }

    having = masks.bitmask_x64(k => small[k] == u8(id))
    proof count_ones_counts(having, block_size)
    proof ones_count_items(having, ids, first, each => each == id, block_size)
    counts[id] += having.count_ones()
  }

  var rare = masks.bitmask_x64(k => small[k] == common_ids)
  spec var from = 0
  while rare != 0 {
    invariant 0 <= from <= block_size
    invariant every k in 0..block_size {
      has_bit(rare, k) == (k >= from and ids[first + k] >= common_ids)
    }

    invariant every id in 0..counts.size {
      counts[id] == uses_of(id, ids[..first + if id < common_ids { block_size } else { from }])
    }

    k = take_first(edit rare)
    prove every id in common_ids..counts.size {
      uses_of(id, ids[..first + k]) == uses_of(id, ids[..first + from])
    } by {
      same_uses(id, ids, first + from, first + k)
    }

    counts[ids[first + k]] += 1
    spec from = k + 1
  }

  prove every id in common_ids..counts.size {
    uses_of(id, ids[..first + block_size]) == uses_of(id, ids[..first + from])
  } by {
    same_uses(id, ids, first + from, first + block_size)
  }
}

proof fn same_uses(id: Int, ids: [FindingId], from: Int, to: Int) {
  require 0 <= from <= to <= ids.size and every at in from..to { ids[at] != id }
  claim uses_of(id, ids[..from]) == uses_of(id, ids[..to])
  decreases to - from

  if from < to { same_uses(id, ids, from, to - 1) }
}
