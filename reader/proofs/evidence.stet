part of evidence

proof fn table_has_the_bits(byte: u8, k: Int) {
  require 0 <= k < 8 and has_bit(byte, k)
  claim set_bits[byte][ones_below(byte, k)] == k

  count_ones_counts(byte, k)

  // The table is too long for the prover to go through at once.
  prove if byte < 64 { set_bits[byte][ones_below(byte, k)] == k } by { cases byte }
  prove if 64 <= byte < 128 { set_bits[byte][ones_below(byte, k)] == k }
  prove if 128 <= byte < 192 { set_bits[byte][ones_below(byte, k)] == k }
  prove if 192 <= byte { set_bits[byte][ones_below(byte, k)] == k }
}

proof fn mask_lists_its_bits(mask: u64, start: Int, count: Int) {
  require 0 <= count <= block_size

  spec listed = in_mask(mask, start, count)
  claim listed.size == ones_below(mask, count)
  claim every k in 0..listed.size { listed[k] == start + nth_bit(mask, k) }

  decreases count

  if count > 0 {
    mask_lists_its_bits(mask, start, count - 1)
    bits_are_taken_in_order(mask, ones_below(mask, count - 1))
  }
}

proof fn a_block_adds_its_bits(blocks: [Block], at: Int, role: Role, start: Int) {
  require 0 <= at < blocks.size

  spec (before, after) =
    (in_blocks(blocks[..at], role, start), in_blocks(blocks[..at + 1], role, start))
  spec mask = blocks[at][role]
  claim after.size == before.size + mask.count_ones()
  claim every k in 0..after.size {
    after[k]
      == if k < before.size {
        before[k]
      } else {
        start + block_size * at + nth_bit(mask, k - before.size)
      }
  }

  count_ones_counts(mask, block_size)
  mask_lists_its_bits(mask, start + block_size * at, block_size)
}

proof fn blocks_join(blocks: [Block], from: Int, to: Int, role: Role, start: Int) {
  require 0 <= from <= to <= blocks.size
  claim in_blocks(blocks[..to], role, start)
    == in_blocks(blocks[..from], role, start)
      + in_blocks(blocks[from..to], role, start + block_size * from)
  decreases to - from

  if from < to { blocks_join(blocks, from, to - 1, role, start) }
}
