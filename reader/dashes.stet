// Finds the dashes that stand for zeros. They and any marks that go with them are called a filler.

pub type Dashes = never_zeros | may_be_zeros

// A hyphen, an en dash, a minus sign or an em dash.
pub spec fn is_dash(text: [u8], start: Int, end: Int) -> Bool {
  if not (0 <= start < end <= text.size) { return false }
  if end == start + 1 { return text[start] == '-' }
  end == start + 3
    and text[start] == 0xe2
    and (text[start + 1], text[start + 2]) is (0x80, 0x93 | 0x94) | (0x88, 0x92)
}

// Returns where the dash at `start` ends, if there is one.
fn dash_end(text: [u8], start: Size) -> Size? {
  claim if result is some(end) { is_dash(text, start, end) }

  rest = try text.slice(start, text.size)
  if rest.starts_with("-") { return start + 1 }
  if rest.starts_with("\u{2013}") or rest.starts_with("\u{2212}") or rest.starts_with("\u{2014}") {
    return start + 3
  }

  none
}

pub data Filler { start: Size, end: Size } where start < end

// One dash, or two with a decimal mark between them.
pub spec fn is_for_zero(text: [u8], start: Int, end: Int) -> Bool {
  mark_at = start + if text.get(start) == '-' { 1 } else { 3 }
  is_dash(text, start, mark_at)
    and (end == mark_at or (is_dash(text, mark_at + 1, end) and text[mark_at] is '.' | ','))
}

// Finds the first filler like - or –.–, whatever is around it.
pub fn for_zero(entry: [u8]) -> Filler? {
  claim if result is some(filler) { is_for_zero(entry, filler.start, filler.end) }

  for start in 0..entry.size {
    mark_at = dash_end(entry, start) else continue
    if entry.get(mark_at) is some('.' | ',') and dash_end(entry, mark_at + 1) is some(end) {
      return Filler { start, end }
    }

    return Filler { start, end: mark_at }
  }

  none
}

// A point or a comma and one or two dashes, or a slash and one.
pub spec fn is_for_cents(text: [u8], start: Int, end: Int) -> Bool {
  second_at = start + if text.get(start + 1) == '-' { 2 } else { 4 }
  text.get(start) is some('.' | ',' | '/')
    and is_dash(text, start + 1, second_at)
    and (end == second_at or (text[start] != '/' and is_dash(text, second_at, end)))
}

// Finds a filler straight after the last digit, as in 12,- or 12/-.
pub fn for_cents(entry: [u8]) -> Filler? {
  claim if result is some(filler) {
    is_for_cents(entry, filler.start, filler.end)
      and entry.find_last_where(byte => byte.is_digit()) == filler.start - 1
  }

  start = (try entry.find_last_where(byte => byte.is_digit())) + 1
  mark = try entry.get(start)
  if mark is not '.' | ',' | '/' { return none }

  var end = try dash_end(entry, start + 1)
  if mark != '/' and dash_end(entry, end) is some(second_end) { end = second_end }

  // One dash more would be taken for a trailing minus.
  if dash_end(entry, end) is not none { return none }
  Filler { start, end }
}

// Writes `zeros` over the filler, and spaces over the rest of it, so that no other byte moves.
pub fn Filler.written_out(self, entry: [u8], zeros: [u8]) -> List<u8> {
  proved require @start + zeros.size <= @end <= entry.size
  claim result.size == entry.size
  claim every at in 0..entry.size {
    result[at] == if @start <= at < @end { zeros.get(at - @start) else ' ' } else { entry[at] }
  }

  var written = copy entry
  for at in @start..@end { written[at] = zeros.get(at - @start) else ' ' }
  written
}
