// Counts a text's lines and finds where they start, from a mask of the line breaks in each block.

part proofs/lines

import masks
import ./bits {
  after_taking, bits_are_taken_in_order, block_size, count_ones_counts, nth_bit, ones_count_items,
  take_first,
}

// A final line break doesn't start a line.
pub spec fn lines_of(text: [u8]) -> [[u8]] {
  parts = text.parts('\n')
  if text.last() is none | some('\n') { parts[..parts.size - 1] } else { parts }
}

pub spec fn breaks_up_to(text: [u8], end: Int) -> Int {
  text[..end.clamp(0, text.size)].count(byte => byte == '\n')
}

// Lines count from 0. The last is taken to have a line break, even if the text ends without one.
pub spec fn is_start(text: [u8], line: Int, at: Int) -> Bool {
  if at == text.size + 1 { return line == breaks_up_to(text, at) + 1 }
  (at == 0 or text.get(at - 1) == '\n') and line == breaks_up_to(text, at)
}

inline fn breaks_at(text: [u8], at: Size) -> u64 {
  require at + block_size <= text.size
  claim every k in 0..block_size { has_bit(result, k) == (text[at + k] == '\n') }
  claim breaks_up_to(text, at + block_size) == breaks_up_to(text, at) + result.count_ones()

  breaks = masks.bitmask_x64(k => text[at + k] == '\n')
  proof count_ones_counts(breaks, block_size)
  proof ones_count_items(breaks, text, at, byte => byte == '\n', block_size)
  breaks
}

const page_size = 2048

// `breaks_before` has the number of line breaks before each page of the text, and then the total.
pub type Index { pub readonly text: [u8], breaks_before: List<Size> }
  claim @breaks_before.size == @text.size.ceil_div(page_size) + 1
  claim every page in 0..@breaks_before.size {
    @breaks_before[page] == breaks_up_to(@text, page * page_size)
  }

// The pages are shared out among this many jobs, which run in parallel.
pub fn Index.new(text: [u8], job_count: Int) -> Index {
  claim result.text == text

  var breaks_before = List<Size>.filled(text.size.ceil_div(page_size) + 1, 0)
  edit counts = breaks_before[1..]
  if job_count > 1 {
    counts.parallel_chunks(counts.size / job_count + 1, (first, edit part) => {
      count_breaks(text, first, edit part)
    })
  } else {
    count_breaks(text, 0, edit counts)
  }

  for page in 1..breaks_before.size {
    invariant every done in 0..page { breaks_before[done] == breaks_up_to(text, done * page_size) }
    invariant every later in page..breaks_before.size {
      breaks_before[later] == breaks_in_page(text, later - 1)
    }

    breaks_before[page] += breaks_before[page - 1]
  }

  Index { text, breaks_before }
}

spec fn breaks_in_page(text: [u8], page: Int) -> Int {
  breaks_up_to(text, (page + 1) * page_size) - breaks_up_to(text, page * page_size)
}

simd fn count_breaks(text: [u8], first_page: Size, edit counts: [Size]) {
  require first_page + counts.size <= text.size.ceil_div(page_size)
  claim every k in 0..counts.size { counts[k] == breaks_in_page(text, first_page + k) }

  for k in 0..counts.size {
    start = (first_page + k) * page_size
    end = min(start + page_size, text.size)
    var at = start, count = 0
    while at + block_size <= end {
      invariant count == breaks_up_to(text, at) - breaks_up_to(text, start)

      text.prefetch(at + page_size)
      count += breaks_at(text, at).count_ones()
      at += block_size
    }

    counts[k] = count + text[at..end].count(byte => byte == '\n')
  }
}

pub fn Index.line_count(self) -> Size {
  claim result == lines_of(@text).size and result <= @text.size
  claim result <= breaks_up_to(@text, @text.size) + 1

  proof each_break_adds_a_part(@text)
  @breaks_before[@breaks_before.size - 1] + Int(@text.last() is some(last) and last != '\n')
}

pub simd fn Index.start_of(self, line: Size) -> Size {
  proved require line <= breaks_up_to(@text, @text.size)
  claim is_start(@text, line, result)

  if line == 0 { return 0 }

  page = @breaks_before.partition_point(count => count < line) - 1
  var at = page * page_size, left = line - @breaks_before[page]
  while at + block_size <= @text.size {
    invariant 0 <= at <= @text.size and left > 0 and left == line - breaks_up_to(@text, at)

    count = breaks_at(@text, at).count_ones()
    if count >= left { break }
    left -= count
    at += block_size
  }

  for passed in 0..left {
    invariant 0 <= at <= @text.size and breaks_up_to(@text, at) == line - left + passed
    invariant passed == 0 or is_start(@text, line - left + passed, at)

    at = next_start(@text, at)
  }

  at
}

inline fn next_start(text: [u8], at: Size) -> Size {
  require at <= text.size
  claim is_start(text, breaks_up_to(text, at) + 1, result)

  at + text[at..].find_or_end('\n') + 1
}

pub const max_starts = 128

// There's room for the rest of a block after the last line that was asked for.
pub type Starts = [Size; max_starts + 2 * block_size]

// Finds where `count` lines start, from the one at `first`, and then where the next would.
pub inline fn find_starts(text: [u8], first: Size, count: Size, edit starts: Starts) {
  require count <= max_starts
  spec line = breaks_up_to(text, first)
  proved require is_start(text, line, first) and line + count <= breaks_up_to(text, text.size) + 1
  claim every k in 0..count + 1 { is_start(text, line + k, starts[k]) }

  starts[0] = first
  var at = first, found: Size = 0
  while found < count and at + block_size <= text.size {
    invariant at <= text.size
      and found < count + block_size
      and breaks_up_to(text, at) == line + found
    invariant every k in 0..found + 1 { is_start(text, line + k, starts[k]) }

    text.prefetch(at + 2 * page_size)
    breaks = breaks_at(text, at)
    in_block = breaks.count_ones()
    var rest = breaks

    // Writing some spare starts, which the next block replaces, saves unpredictable branches.
    note_starts(0, 2, at, found, edit rest, edit starts, proof_only(breaks))
    if in_block > 2 {
      note_starts(2, 8, at, found, edit rest, edit starts, proof_only(breaks))
      note_starts(8, max(in_block, 8), at, found, edit rest, edit starts, proof_only(breaks))
    }

    prove every k in found + 1..found + in_block + 1 { is_start(text, line + k, starts[k]) } by {
      a_line_follows_each_break(text, at, k - found - 1)
    }

    found += in_block
    at += block_size
  }

  for done in found..count {
    invariant every k in 0..max(done, found) + 1 { is_start(text, line + k, starts[k]) }

    starts[done + 1] = next_start(text, starts[done])
  }
}

// Notes the starts of the lines that follow a block's breaks number `from` to `to`.
inline fn note_starts(
  from: Size,
  to: Size,
  at: Size,
  found: Size,
  edit rest: u64,
  edit starts: Starts,
  breaks: ProofOnly<u64>,
) {
  require from <= to <= block_size and found < max_starts and at <= 1 << 48
  proved require rest == after_taking(breaks, from)
  claim rest == after_taking(breaks, to)
  claim every k in 0..starts.size {
    starts[k]
      == if found + from < k <= found + to {
        at + 1 + nth_bit(breaks, k - found - 1)
      } else {
        (old starts)[k]
      }
  }

  for number in from..to {
    invariant rest == after_taking(breaks, number)

    starts[found + 1 + number] = at + 1 + take_first(edit rest)
  }
}
