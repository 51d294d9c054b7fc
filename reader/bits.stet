// Bytes and entries are both handled in blocks, with a bit for each in a mask.

import masks

pub const block_size = 64

// Clears the lowest bit that's set, and returns its position, or 64 if there's none.
pub inline fn take_first(edit mask: u64) -> Int {
  claim 0 <= result <= block_size and (result == block_size) == (old mask == 0)
  claim result == block_size or has_bit(old mask, result)
  claim every k in 0..result { not has_bit(old mask, k) }
  claim every k in 0..block_size { has_bit(mask, k) == (k != result and has_bit(old mask, k)) }

  first = masks.first_set_bit(mask)
  mask = masks.clear_first_set_bit(mask)
  first
}
