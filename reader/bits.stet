// Bytes and entries are both handled in blocks, with a bit for each in a mask.

part proofs/bits

import masks

pub const block_size = 64

// Clears the lowest bit that's set, and returns its position, or 64 if there's none.
pub inline fn take_first(edit mask: u64) -> Int {
  claim result == masks.first_set_bit(old mask) and mask == masks.clear_first_set_bit(old mask)
  claim 0 <= result <= block_size and (result == block_size) == (old mask == 0)
  claim result == block_size or has_bit(old mask, result)
  claim every k in 0..result { not has_bit(old mask, k) }
  claim every k in 0..block_size { has_bit(mask, k) == (k != result and has_bit(old mask, k)) }

  first = masks.first_set_bit(mask)
  mask = masks.clear_first_set_bit(mask)
  first
}

// How many of a mask's lowest `count` bits are set.
pub spec fn ones_below(mask: u64, count: Int) -> Int {
  opaque

  claim 0 <= result <= max(count, 0)

  if count <= 0 { 0 } else { ones_below(mask, count - 1) + Int(has_bit(mask, count - 1)) }
}

// What's left of a mask after this many calls of `take_first`.
pub spec fn after_taking(mask: u64, count: Int) -> u64 {
  if count <= 0 { mask } else { masks.clear_first_set_bit(after_taking(mask, count - 1)) }
}

// The position of a set bit, counting them from 0.
pub spec fn nth_bit(mask: u64, number: Int) -> Int {
  masks.first_set_bit(after_taking(mask, number))
}
