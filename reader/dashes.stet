// Reads an entry whose dashes stand for zeros. They and any marks that go with them are called a
// filler.

import ./convention { Problem }
import ./layout { Clue, Layout, has_no_digits }
import ./marks { marks_of }
import ./number { Fit, Formats }

pub type Dashes = never_zeros | may_be_zeros

// An entry with dashes for zeros is always malformed as it stands, so only one that has a problem
// is read again, with its zeros written out. As a call, this made text that never repeats 3%
// slower.
pub inline fn read_again(entry: [u8], dashes: Dashes, problem: Problem) -> Layout fails Problem {
  from entry
  proved require problem != :no_digits or has_no_digits(entry)
  claim never panics
  claim terminates
  claim if succeeds { result.entry == entry and result.is_true() }
  claim if dashes == :never_zeros or problem == :blank { fails }
  claim if fails later { (later == :blank) == (problem == :blank) }

  if dashes == :never_zeros or problem == :blank { fail problem }
  if problem == :no_digits { return of_dash_for_zero(entry) else fail problem }
  of_dashes_for_cents(entry, for_cents(entry) else fail problem)
}

fn of_dash_for_zero(entry: [u8]) -> Layout? {
  proved require has_no_digits(entry)
  claim never panics
  claim terminates
  claim if result is some(found) { found.entry == entry and found.is_true() }

  filler = try for_zero(entry)
  written = filler.written_out(entry, "0")
  found = layout.of_marks(written, marks_of(written)) catch _ { return none }

  // A number that starts any earlier has taken a stray mark for its own, as in $.-
  start = filler.start
  if found.start != start or has_sign(found) { return none }
  Layout {
    entry,
    clue: found.clue,
    start,
    decimal_at: start,
    end: start,
    filler_size: filler.end - start,
  }
}

fn of_dashes_for_cents(entry: [u8], filler: Filler) -> Layout fails Problem {
  proved require is_for_cents(entry, filler.start, filler.end)
  proved require entry.find_last_where(byte => byte.is_digit()) == filler.start - 1
  claim never panics
  claim terminates
  claim if succeeds { result.entry == entry and result.is_true() }
  claim if fails problem { problem != :blank }

  end = filler.start
  written = filler.written_out(entry, if entry[end] == ',' { ",0" } else { ".0" })
  found = layout.of_marks(written, marks_of(written))

  // What's left before the filler is a whole number, in the formats that have that decimal mark.
  clue = Clue {
    fit: Fit { as_whole: found.clue.fit.as_decimal, as_decimal: Formats {} },
    sign: if entry[end] == '/' or has_sign(found) { found.clue.sign } else { :dash_for_cents },
    currency: found.clue.currency,
    may_be_millions: false,
  }

  Layout { entry, clue, start: found.start, decimal_at: end, end, filler_size: filler.end - end }
}

fn has_sign(found: Layout) -> Bool { found.clue.sign != :unsigned or found.entry.has('+') }

// A hyphen, an en dash, a minus sign or an em dash.
pub spec fn is_dash(text: [u8], start: Int, end: Int) -> Bool {
  if not (0 <= start < end <= text.size) { return false }
  if end == start + 1 { return text[start] == '-' }
  end == start + 3
    and text[start] == 0xe2
    and (text[start + 1], text[start + 2]) is (0x80, 0x93 | 0x94) | (0x88, 0x92)
}

// Returns where the dash at `start` ends, if there is one.
fn dash_end(text: [u8], start: Size) -> Size? {
  claim if result is some(end) { is_dash(text, start, end) }

  rest = try text.slice(start, text.size)
  if rest.starts_with("-") { return start + 1 }
  if rest.starts_with("\u{2013}") or rest.starts_with("\u{2212}") or rest.starts_with("\u{2014}") {
    return start + 3
  }

  none
}

data Filler { start: Size, end: Size } where start < end

// One dash, or two with a decimal mark between them.
pub spec fn is_for_zero(text: [u8], start: Int, end: Int) -> Bool {
  mark_at = start + if text.get(start) == '-' { 1 } else { 3 }
  is_dash(text, start, mark_at)
    and (end == mark_at or (is_dash(text, mark_at + 1, end) and text[mark_at] is '.' | ','))
}

// Finds the first filler like - or –.–, whatever is around it.
fn for_zero(entry: [u8]) -> Filler? {
  claim if result is some(filler) { is_for_zero(entry, filler.start, filler.end) }

  for start in 0..entry.size {
    mark_at = dash_end(entry, start) else continue
    if entry.get(mark_at) is some('.' | ',') and dash_end(entry, mark_at + 1) is some(end) {
      return Filler { start, end }
    }

    return Filler { start, end: mark_at }
  }

  none
}

// A point or a comma and one or two dashes, or a slash and one.
pub spec fn is_for_cents(text: [u8], start: Int, end: Int) -> Bool {
  second_at = start + if text.get(start + 1) == '-' { 2 } else { 4 }
  text.get(start) is some('.' | ',' | '/')
    and is_dash(text, start + 1, second_at)
    and (end == second_at or (text[start] != '/' and is_dash(text, second_at, end)))
}

// Finds a filler straight after the last digit, as in 12,- or 12/-.
fn for_cents(entry: [u8]) -> Filler? {
  claim if result is some(filler) {
    is_for_cents(entry, filler.start, filler.end)
      and entry.find_last_where(byte => byte.is_digit()) == filler.start - 1
  }

  start = (try entry.find_last_where(byte => byte.is_digit())) + 1
  mark = try entry.get(start)
  if mark is not '.' | ',' | '/' { return none }

  var end = try dash_end(entry, start + 1)
  if mark != '/' and dash_end(entry, end) is some(second_end) { end = second_end }

  // One dash more would be taken for a trailing minus.
  if dash_end(entry, end) is not none { return none }
  Filler { start, end }
}

// Writes `zeros` over the filler, and spaces over the rest of it, so that no other byte moves.
fn Filler.written_out(self, entry: [u8], zeros: [u8]) -> List<u8> {
  proved require @start + zeros.size <= @end <= entry.size
  claim result.size == entry.size
  claim every at in 0..entry.size {
    result[at] == if @start <= at < @end { zeros.get(at - @start) else ' ' } else { entry[at] }
  }

  var written = copy entry
  for at in @start..@end { written[at] = zeros.get(at - @start) else ' ' }
  written
}
