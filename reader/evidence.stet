// Which entries prove a convention or conflict with it, in four bits for each entry.

part proofs/evidence

import ./bits {
  after_taking, bits_are_taken_in_order, block_size, count_ones_counts, nth_bit,
  ones_and_zeros_add_up, ones_below, ones_of_a_byte, ones_only_grow, take_first,
}
import ./convention { Part }

// An entry can prove any Part, whose position is then its role, and can be a conflict.
pub const role_count = 4
pub type Role = Int where 0 <= it < role_count
pub const conflict: Role = 3

pub fn proof_of(part: Part) -> Role { Int(part) }

// A mask for each role, with a bit for each of 64 entries.
pub type Block = [u64; role_count]

// The roles of the entries from `start` on.
pub type Evidence {
  pub readonly start: Size,
  pub readonly blocks: List<Block>,
  counts: [Size; role_count],
}
  claim every role in 0..role_count { @counts[role] == in_blocks(@blocks, role, @start).size }

// The positions of the bits among a mask's lowest `count`, if the first is at `start`.
pub spec fn in_mask(mask: u64, start: Int, count: Int) -> [Int] {
  if count <= 0 { return [] }
  in_mask(mask, start, count - 1) + if has_bit(mask, count - 1) { [start + count - 1] } else { [] }
}

pub spec fn in_blocks(blocks: [Block], role: Role, start: Int) -> [Int] {
  last = blocks.last() else return []
  earlier = blocks[..blocks.size - 1]
  in_blocks(earlier, role, start)
    + in_mask(last[role], start + block_size * earlier.size, block_size)
}

pub spec fn in_pieces(pieces: [Evidence], role: Role) -> [Int] {
  last = pieces.last() else return []
  in_pieces(pieces[..pieces.size - 1], role) + in_blocks(last.blocks, role, last.start)
}

pub inline fn Evidence.new(start: Size, take blocks: List<Block>) -> Evidence {
  claim result.start == start and result.blocks == blocks

  var counts = [Size(0); role_count]
  for at, block in blocks {
    invariant every role in 0..role_count {
      counts[role] == in_blocks(blocks[..at], role, start).size and counts[role] <= block_size * at
    }

    prove every role in 0..role_count {
      in_blocks(blocks[..at + 1], role, start).size == counts[role] + block[role].count_ones()
    } by {
      a_block_adds_its_bits(blocks, at, role, start)
    }

    for role in 0..role_count { counts[role] += block[role].count_ones() }
  }

  Evidence { start, blocks, counts }
}

// Lists the positions of the entries that have a role, in order.
pub fn positions(pieces: [Evidence], role: Role) -> List<Int> {
  proved require in_pieces(pieces, role).size <= 1 << 48
  claim result == in_pieces(pieces, role)

  var listed = List<Int>(), count = 0
  for at, piece in pieces {
    invariant count == in_pieces(pieces[..at], role).size

    count += piece.counts[role]
  }

  if count == 0 { return listed }

  listed.reserve_exact(count)
  for at, piece in pieces {
    invariant listed == in_pieces(pieces[..at], role)

    if piece.counts[role] > 0 { piece.list(role, edit listed) }
  }

  listed
}

const group_size = 16

// Narrow offsets are collected for a group of blocks, and then widened together.
simd fn Evidence.list(self, role: Role, edit listed: List<Int>) {
  claim listed == old listed + in_blocks(@blocks, role, @start)

  var offsets = [u16(0); group_size * block_size]
  for group in 0..@blocks.size.ceil_div(group_size) {
    first = group * group_size
    blocks = @blocks[first..min(first + group_size, @blocks.size)]
    start = @start + block_size * first
    var count: Size = 0
    for at, block in blocks {
      invariant count <= at * block_size
        and are_offsets(offsets[..count], start, in_blocks(blocks[..at], role, start))

      write_offsets(block[role], u16(at * block_size), edit offsets[count..count + block_size])
      proof a_block_adds_its_bits(blocks, at, role, start)

      count += block[role].count_ones()
    }

    spec earlier = listed
    for at, offset in offsets[..count] {
      invariant listed == earlier + in_blocks(blocks, role, start)[..at]

      listed.push(start + offset)
    }

    proof blocks_join(@blocks, first, first + blocks.size, role, @start)
  }
}

spec fn are_offsets(offsets: [u16], start: Int, listed: [Int]) -> Bool {
  offsets.size == listed.size and every k in 0..offsets.size { start + offsets[k] == listed[k] }
}

// Writes `start` plus the position of each bit. Spare ones may follow, which saves many branches.
inline fn write_offsets(mask: u64, start: u16, edit offsets: [u16]) {
  require offsets.size == block_size and start < group_size * block_size
  claim every k in 0..mask.count_ones() { offsets[k] == start + nth_bit(mask, k) }

  proof count_ones_counts(mask, block_size)
  if mask.count_ones() <= 2 {
    var rest = mask
    for k in 0..2 {
      invariant rest == after_taking(mask, k)

      offsets[k] = start + u16(take_first(edit rest))
    }

    return
  }

  // Nearly every entry proves the format.
  if mask.count_ones() >= block_size - 3 {
    kept = all_but_three(mask)
    for k in 0..block_size { offsets[k] = start + kept[k] }
  } else {
    write_by_bytes(mask, start, edit offsets)
  }

  prove every k in 0..mask.count_ones() { offsets[k] == start + nth_bit(mask, k) } by {
    bits_are_taken_in_order(mask, k)
  }
}

// The positions of the bits of a mask that lacks at most three.
inline fn all_but_three(mask: u64) -> [u8; block_size] {
  proved require ones_below(mask, block_size) >= block_size - 3
  claim every k in 0..block_size {
    if has_bit(mask, k) { result[ones_below(mask, k)] == k }
  }

  var missing = ~mask, kept = [u8(0); block_size]
  for k in 0..block_size { kept[k] = u8(k) }
  for round in 0..3 {
    invariant missing == after_taking(~mask, round)
    invariant every k in 0..block_size { has_moved(kept, mask, k, round) }

    skipped = u8(take_first(edit missing))
    spec before = kept
    for k in 0..block_size { kept[k] += u8(kept[k] >= skipped) }
    prove every k in 0..block_size { kept[k] == before[k] + Int(before[k] >= skipped) }
    proof bits_are_taken_in_order(~mask, round)
    prove every k in 0..block_size { has_moved(kept, mask, k, round + 1) } by {
      if k > 0 {
        prove has_moved(before, mask, k - 1, round)
        ones_only_grow(~mask, skipped, max(k - 1, Int(skipped)))
      }

      prove has_bit(~mask, k) == not has_bit(mask, k)
    }
  }

  proof ones_and_zeros_add_up(mask, block_size)
  prove every k in 0..block_size {
    if has_bit(mask, k) { kept[ones_below(mask, k)] == k }
  } by {
    ones_only_grow(~mask, k, block_size)
  }

  kept
}

// Whether position `k` has moved down past the first few missing bits, unless it's one of them.
spec fn has_moved(kept: [u8; block_size], mask: u64, k: Int, skipped_count: Int) -> Bool {
  require 0 <= k < block_size and skipped_count >= 0

  zeros = ones_below(~mask, k)
  (zeros < skipped_count and not has_bit(mask, k)) or kept[k - min(zeros, skipped_count)] == k
}

inline fn write_by_bytes(mask: u64, start: u16, edit offsets: [u16]) {
  require offsets.size == block_size and start < group_size * block_size
  claim every k in 0..block_size {
    if has_bit(mask, k) { offsets[ones_below(mask, k)] == start + k }
  }

  var count = 0
  for number in 0..8 {
    invariant count == ones_below(mask, 8 * number) and 0 <= count <= 8 * number
    invariant every k in 0..8 * number {
      if has_bit(mask, k) { offsets[ones_below(mask, k)] == start + k }
    }

    shift = 8 * number
    byte = u8.wrap(mask >> shift)
    var eight = [u16(0); 8]
    for k in 0..8 { eight[k] = start + set_bits[byte][k] }
    for k in 0..8 { offsets[count + k] = eight[k] + u16(shift) }
    prove every k in 0..shift + 8 {
      if has_bit(mask, k) { offsets[ones_below(mask, k)] == start + k }
    } by {
      if k >= shift {
        ones_of_a_byte(mask, shift, k - shift)
        table_has_the_bits(byte, k - shift)
      }
    }

    proof ones_of_a_byte(mask, shift, 8)
    proof count_ones_counts(byte, 8)
    count += byte.count_ones()
  }
}

// Which bits are set in each byte, lowest first.
const set_bits = list_set_bits()

fn list_set_bits() -> [[u8; 8]; 256] {
  var lists = [[u8(0); 8]; 256]
  for byte, edit list in lists {
    var mask = u64(byte)
    for k in 0..mask.count_ones() { list[k] = u8(take_first(edit mask)) }
  }

  lists
}
