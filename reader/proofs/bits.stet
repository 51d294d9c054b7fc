part of bits

pub proof fn equal_if_same_bits(a: u64, b: u64) {
  require every k in 0..64 { has_bit(a, k) == has_bit(b, k) }
  claim a == b
}

spec fn low_part(mask: u64, count: Int) -> u64 {
  require 0 <= count <= block_size

  if count == block_size { mask } else { mask & ((u64(1) << count) - 1) }
}

proof fn one_more_bit(mask: u64, k: Int) {
  require 0 <= k < block_size
  claim low_part(mask, k + 1).count_ones() == low_part(mask, k).count_ones() + Int(has_bit(mask, k))
}

pub proof fn count_ones_counts(mask: u64, count: Int) {
  require 0 <= count <= block_size
  claim low_part(mask, count).count_ones() == ones_below(mask, count)
  decreases count

  if count > 0 {
    count_ones_counts(mask, count - 1)
    one_more_bit(mask, count - 1)
  }
}

// If a mask has a bit for each item from `first` on that passes a test, its ones count those items.
pub proof fn ones_count_items<T: Exact>(
  mask: u64,
  items: [T],
  first: Int,
  passes: fn(T) -> Bool,
  count: Int,
) {
  require 0 <= first and 0 <= count <= block_size and first + count <= items.size
  require every k in 0..count { has_bit(mask, k) == passes(items[first + k]) }
  claim items[..first + count].count(passes)
    == items[..first].count(passes) + ones_below(mask, count)
  decreases count

  if count > 0 { ones_count_items(mask, items, first, passes, count - 1) }
}

pub proof fn ones_only_grow(mask: u64, fewer: Int, more: Int) {
  require 0 <= fewer <= more
  claim ones_below(mask, fewer) + Int(fewer < more and has_bit(mask, fewer))
    <= ones_below(mask, more)
  claim if every k in fewer..more { not has_bit(mask, k) } {
    ones_below(mask, fewer) == ones_below(mask, more)
  }

  decreases more - fewer

  if fewer < more { ones_only_grow(mask, fewer, more - 1) }
}

proof fn ones_are_at_most(mask: u64, end: Int, most: Int) {
  require end >= 0 and most >= 0
  require every k in 0..end {
    if has_bit(mask, k) { ones_below(mask, k) < most }
  }

  claim ones_below(mask, end) <= most
  decreases end

  if end > 0 { ones_are_at_most(mask, end - 1, most) }
}

pub proof fn bits_are_taken_in_order(mask: u64, number: Int) {
  require 0 <= number

  spec at = nth_bit(mask, number)
  claim if number < ones_below(mask, block_size) {
    has_bit(mask, at) and ones_below(mask, at) == number
  } else {
    at == block_size
  }

  claim every k in 0..block_size + 1 { (at < k) == (number < ones_below(mask, k)) }
  claim every k in 0..block_size {
    has_bit(after_taking(mask, number), k) == (has_bit(mask, k) and ones_below(mask, k) >= number)
  }

  decreases number

  if number > 0 { bits_are_taken_in_order(mask, number - 1) }

  ones_are_at_most(mask, at, number)
}

pub proof fn ones_and_zeros_add_up(mask: u64, count: Int) {
  require 0 <= count <= block_size
  claim ones_below(mask, count) + ones_below(~mask, count) == count
  decreases count

  if count > 0 { ones_and_zeros_add_up(mask, count - 1) }
}

pub proof fn ones_of_a_byte(mask: u64, shift: Int, count: Int) {
  require 0 <= shift <= block_size - 8 and 0 <= count <= 8
  claim ones_below(mask, shift + count)
    == ones_below(mask, shift) + ones_below(u8.wrap(mask >> shift), count)
  decreases count

  if count > 0 {
    ones_of_a_byte(mask, shift, count - 1)
    prove has_bit(u8.wrap(mask >> shift), count - 1) == has_bit(mask, shift + count - 1)
  }
}
