part of lines

proof fn a_line_follows_each_break(text: [u8], at: Int, number: Int) {
  require 0 <= at and at + block_size <= text.size <= 1 << 48

  spec breaks = breaks_at(text, at)

  require 0 <= number < breaks.count_ones()

  claim is_start(text, breaks_up_to(text, at) + number + 1, at + 1 + nth_bit(breaks, number))

  bits_are_taken_in_order(breaks, number)
  ones_count_items(breaks, text, at, byte => byte == '\n', nth_bit(breaks, number))
}

pub proof fn each_break_adds_a_part(text: [u8]) {
  claim text.parts('\n').size == breaks_up_to(text, text.size) + 1
  decreases text.size

  if text.find('\n') is some(at) { each_break_adds_a_part(text[at + 1..]) }
}

pub proof fn a_line_lies_between_starts(text: [u8], line: Int, start: Int, next: Int) {
  require is_start(text, line, start)
    and is_start(text, line + 1, next)
    and line < lines_of(text).size
  claim 0 <= line
    and 0 <= start < next <= text.size + 1
    and lines_of(text)[line] == text[start..next - 1]

  each_break_adds_a_part(text)
  spec end = next - 1
  prove breaks_up_to(text, end) == line
  prove text[start..end].count(byte => byte == '\n') == 0
  prove not text[start..end].has('\n')
  if end < text.size { parts_join(text[start..end], '\n', text[next..]) }

  prove text[start..].parts('\n').first() == text[start..end]
  if start > 0 {
    prove text == text[..start - 1] + ['\n'] + text[start..]
    parts_join(text[..start - 1], '\n', text[start..])
  }
}
