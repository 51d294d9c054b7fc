import random { Rng }

// Masks that are nearly empty or nearly full have their own code.
fn any_mask(edit rng: Rng) -> u64 {
  var mask = [0, u64.max_value(), rng.next()][rng.below(3)]
  for _ in 0..rng.below(6) {
    mask ^= u64(1) << [0, 63, rng.below(64), rng.below(64)][rng.below(4)]
  }

  mask
}

test "the positions are those of the bits" (seed: Int, start: u32) {
  var rng = random.new(seed)
  var blocks = List.filled(rng.below(3 * group_size), [u64(0); role_count])
  for edit block in blocks {
    for edit mask in block { mask = any_mask(edit rng) }
  }

  role = rng.below(role_count)
  expected = List
    .filled_by(block_size * blocks.size, at => at)
    .filter(at => ((blocks[at / block_size][role] >> (at % block_size)) & 1) != 0)
    .map(at => start + at)
  expect positions([Evidence.new(start, blocks)], role) == expected
}

test "every entry can have a role" {
  blocks = List.filled(2 * group_size, [u64.max_value(); role_count])
  expect positions([Evidence.new(0, blocks)], 0)
    == List.filled_by(blocks.size * block_size, at => at)
}
