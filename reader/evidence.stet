// Which entries prove a convention or conflict with it, in four bits for each entry.

import masks
import ./convention { Part }

// An entry can prove any Part, whose position is then its role, and can be a conflict.
pub const role_count = 4
pub type Role = Int where 0 <= it < role_count
pub const conflict: Role = 3

pub fn proof_of(part: Part) -> Role { Int(part) }

// A mask for each role, with a bit for each of 64 entries.
pub type Block = [u64; role_count]
pub const block_size = 64

// The roles of the entries from `start` on.
pub type Evidence { start: Size, blocks: List<Block>, counts: [Size; role_count] }

pub inline fn Evidence.new(start: Size, take blocks: List<Block>) -> Evidence {
  var counts = [Size(0); role_count]
  for block in blocks {
    for role in 0..role_count { counts[role] += block[role].count_ones() }
  }

  Evidence { start, blocks, counts }
}

// Lists the positions of the entries that have a role, in order.
pub fn positions(pieces: [Evidence], role: Role) -> List<Int> {
  var listed = List<Int>()
  count = pieces.sum(piece => piece.counts[role])
  if count == 0 { return listed }

  listed.reserve_exact(count + 8)
  for piece in pieces { piece.list(role, edit listed) }
  listed
}

// Adding a fixed number of positions and dropping the spare ones needs no unpredictable branch.
simd fn Evidence.list(self, role: Role, edit listed: List<Int>) {
  for at, block in @blocks {
    start = @start + block_size * at
    var mask = block[role], size = listed.size
    if mask.count_ones() <= 4 {
      size += mask.count_ones()
      for _ in 0..4 { listed.push(start + take_first(edit mask)) }
      listed.truncate(size)
      continue
    }

    var firsts = [start; 8]
    for shift in 0..block_size by 8 {
      byte = u8.wrap(mask >> shift)
      var eight = [0; 8]
      for k in 0..8 { eight[k] = firsts[k] + set_bits[byte][k] }
      for k in 0..8 { firsts[k] += 8 }
      listed.extend(eight)
      size += byte.count_ones()
      listed.truncate(size)
    }
  }
}

pub inline fn take_first(edit mask: u64) -> Int {
  first = masks.first_set_bit(mask)
  mask = masks.clear_first_set_bit(mask)
  first
}

// Which bits are set in each byte, lowest first.
const set_bits = list_set_bits()

fn list_set_bits() -> [[u8; 8]; 256] {
  var lists = [[u8(0); 8]; 256]
  for byte, edit list in lists {
    var mask = u64(byte)
    for k in 0..mask.count_ones() { list[k] = u8(take_first(edit mask)) }
  }

  lists
}
