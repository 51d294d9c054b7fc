test "the positions are those of the bits" (some_blocks: List<Block>, start: u32, full_count: u8) {
  full = List.filled(full_count % 4, [u64.max_value(); role_count])
  blocks = some_blocks + full + some_blocks
  found = Evidence.new(start, blocks)
  for role in 0..role_count {
    expect positions([found], role)
      == List
        .filled_by(block_size * blocks.size, at => at)
        .filter(at => ((blocks[at / block_size][role] >> (at % block_size)) & 1) != 0)
        .map(at => start + at)
  }
}
