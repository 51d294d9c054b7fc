// Bytes and entries are both handled in blocks, with a bit for each in a mask.

import masks

pub const block_size = 64

// Clears the lowest bit that's set, and returns its position, or 64 if there's none.
pub inline fn take_first(edit mask: u64) -> Int {
  claim 0 <= result <= block_size and (result == block_size) == (old mask == 0)
  claim result == block_size or has_bit(old mask, result)
  claim every k in 0..result { not has_bit(old mask, k) }
  claim every k in 0..block_size { has_bit(mask, k) == (k != result and has_bit(old mask, k)) }

  first = masks.first_set_bit(mask)
  mask = masks.clear_first_set_bit(mask)
  first
}

pub proof fn equal_if_same_bits(a: u64, b: u64) {
  require every k in 0..64 { has_bit(a, k) == has_bit(b, k) }
  claim a == b
}

// How many of a mask's lowest `count` bits are set.
pub spec fn ones_below(mask: u64, count: Int) -> Int {
  require 0 <= count < block_size

  (mask & ((u64(1) << count) - 1)).count_ones()
}
