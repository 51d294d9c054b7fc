// Bytes and entries are both handled in blocks, with a bit for each in a mask.

import masks

pub const block_size = 64

// Clears the lowest bit that's set, and returns its position, or 64 if there's none.
pub inline fn take_first(edit mask: u64) -> Int {
  first = masks.first_set_bit(mask)
  mask = masks.clear_first_set_bit(mask)
  first
}
