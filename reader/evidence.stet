// Which entries prove a convention or conflict with it, in four bits for each entry.

import ./bits { block_size, take_first }
import ./convention { Part }

// An entry can prove any Part, whose position is then its role, and can be a conflict.
pub const role_count = 4
pub type Role = Int where 0 <= it < role_count
pub const conflict: Role = 3

pub fn proof_of(part: Part) -> Role { Int(part) }

// A mask for each role, with a bit for each of 64 entries.
pub type Block = [u64; role_count]

// The roles of the entries from `start` on.
pub type Evidence { start: Size, blocks: List<Block>, counts: [Size; role_count] }

pub inline fn Evidence.new(start: Size, take blocks: List<Block>) -> Evidence {
  var counts = [Size(0); role_count]
  for block in blocks {
    for role in 0..role_count { counts[role] += block[role].count_ones() }
  }

  Evidence { start, blocks, counts }
}

// Lists the positions of the entries that have a role, in order.
pub fn positions(pieces: [Evidence], role: Role) -> List<Int> {
  var listed = List<Int>()
  count = pieces.sum(piece => piece.counts[role])
  if count == 0 { return listed }

  listed.reserve_exact(count)
  for piece in pieces {
    if piece.counts[role] > 0 { piece.list(role, edit listed) }
  }

  listed
}

const group_size = 16

// Narrow offsets are collected for a group of blocks, and then widened together.
simd fn Evidence.list(self, role: Role, edit listed: List<Int>) {
  var offsets = [u16(0); group_size * block_size]
  for first in 0..@blocks.size by group_size {
    var count: Size = 0
    for at, block in @blocks[first..].first_items(group_size) {
      write_offsets(block[role], u16(at * block_size), edit offsets[count..count + block_size])
      count += block[role].count_ones()
    }

    start = @start + block_size * first
    for offset in offsets[..count] { listed.push(start + offset) }
  }
}

// Writes `start` plus the position of each bit. Spare ones may follow, which saves many branches.
inline fn write_offsets(mask: u64, start: u16, edit offsets: [u16]) {
  require offsets.size == block_size and start < group_size * block_size

  if mask.count_ones() <= 2 {
    var rest = mask
    for k in 0..2 { offsets[k] = start + u16(take_first(edit rest)) }
    return
  }

  // Nearly every entry proves the format.
  if mask.count_ones() >= block_size - 3 {
    var missing = ~mask, kept = [u8(0); block_size]
    for k in 0..block_size { kept[k] = u8(k) }
    for _ in 0..3 {
      skipped = u8(take_first(edit missing))
      for k in 0..block_size { kept[k] += u8(kept[k] >= skipped) }
    }

    for k in 0..block_size { offsets[k] = start + kept[k] }
    return
  }

  var count = 0
  for shift in 0..block_size by 8 {
    byte = u8.wrap(mask >> shift)
    var eight = [u16(0); 8]
    for k in 0..8 { eight[k] = start + set_bits[byte][k] }
    for k in 0..8 { offsets[count + k] = eight[k] + u16(shift) }
    count += byte.count_ones()
  }
}

// Which bits are set in each byte, lowest first.
const set_bits = list_set_bits()

fn list_set_bits() -> [[u8; 8]; 256] {
  var lists = [[u8(0); 8]; 256]
  for byte, edit list in lists {
    var mask = u64(byte)
    for k in 0..mask.count_ones() { list[k] = u8(take_first(edit mask)) }
  }

  lists
}
