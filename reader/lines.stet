// Counts a text's lines and finds where they start, from a mask of the line breaks in each block.

import masks
import ./bits { block_size, take_first }

inline fn breaks_at(text: [u8], at: Size) -> u64 {
  require at + block_size <= text.size

  masks.bitmask_x64(k => text[at + k] == '\n')
}

const page_size = 2048

// `breaks_before` has the number of line breaks before each page of the text, and then the total.
pub type Index { text: [u8], breaks_before: List<Size> }

// The pages are shared out among this many jobs, which run in parallel.
pub fn Index.new(text: [u8], job_count: Int) -> Index {
  var breaks_before = List<Size>.filled(text.size.ceil_div(page_size) + 1, 0)
  edit counts = breaks_before[1..]
  if job_count > 1 {
    counts.parallel_chunks(counts.size / job_count + 1, (first, edit part) => {
      count_breaks(text[first * page_size..], edit part)
    })
  } else {
    count_breaks(text, edit counts)
  }

  for page in 1..breaks_before.size { breaks_before[page] += breaks_before[page - 1] }
  Index { text, breaks_before }
}

simd fn count_breaks(text: [u8], edit counts: [Size]) {
  for page in 0..counts.size {
    end = min((page + 1) * page_size, text.size)
    var at = page * page_size, count = 0
    while at + block_size <= end {
      text.prefetch(at + page_size)
      count += breaks_at(text, at).count_ones()
      at += block_size
    }

    counts[page] = count + text[at..end].count(byte => byte == '\n')
  }
}

// A final line break doesn't start a line.
pub fn Index.line_count(self) -> Size {
  @breaks_before[@breaks_before.size - 1] + Int(@text.last() is some(last) and last != '\n')
}

// Lines count from 0.
pub simd fn Index.start_of(self, line: Size) -> Size {
  if line == 0 { return 0 }

  page = @breaks_before.partition_point(count => count < line) - 1
  var at = page * page_size, left = line - @breaks_before[page]
  while at + block_size <= @text.size {
    count = breaks_at(@text, at).count_ones()
    if count >= left { break }
    left -= count
    at += block_size
  }

  for _ in 0..left { at = next_start(@text, at) }
  at
}

// The last line is taken to have a line break, even if the text ends without one.
inline fn next_start(text: [u8], at: Size) -> Size { at + text[at..].find_or_end('\n') + 1 }

pub const max_starts = 128

// There's room for the rest of a block after the last line that was asked for.
pub type Starts = [Size; max_starts + 2 * block_size]

// Finds where `count` lines start, from the one at `first`, and then where the next would.
pub inline fn find_starts(text: [u8], first: Size, count: Size, edit starts: Starts) {
  require count <= max_starts

  starts[0] = first
  var at = first, found: Size = 0
  while found < count and at + block_size <= text.size {
    text.prefetch(at + 2 * page_size)
    var breaks = breaks_at(text, at)
    in_block = breaks.count_ones()

    // Writing some spare starts, which the next block replaces, saves unpredictable branches.
    for k in 0..2 { starts[found + 1 + k] = at + 1 + take_first(edit breaks) }
    if in_block > 2 {
      for k in 2..8 { starts[found + 1 + k] = at + 1 + take_first(edit breaks) }
      for k in 8..in_block { starts[found + 1 + k] = at + 1 + take_first(edit breaks) }
    }

    found += in_block
    at += block_size
  }

  for line in found..count { starts[line + 1] = next_start(text, starts[line]) }
}
