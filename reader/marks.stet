// Finds the marks in an entry: its digits, separators, signs and currency symbols.
//
// Each window of 64 bytes becomes one bit mask for each class of byte, and only the bits where a
// mark starts are visited.

part proofs/marks

import masks
import ./bits { take_first }

pub type Kind =
  | digits  // A whole run of them.
  | point
  | comma
  | apostrophe
  | space    // Any space that can separate groups of digits.
  | padding  // Tabs, line breaks or several spaces, which can't.
  | minus
  | plus
  | open
  | close
  | symbol  // A run of anything else, which may be a currency, CR or DR.

pub data Mark { kind: Kind, start: Size, end: Size }

pub fn Mark.size(self) -> Int { @end - @start }

// Whether a byte can be part of a mark of this kind.
pub spec fn belongs(byte: u8, kind: Kind) -> Bool {
  match kind {
    :digits => '0' <= byte <= '9'
    :point => byte == '.'
    :comma => byte == ','
    :apostrophe => byte == '\'' or byte >= 0x80
    :space => byte == ' ' or byte >= 0x80
    :padding => byte is ' ' | '\t' | '\r' | '\n'
    :minus => byte == '-' or byte >= 0x80
    :plus => byte == '+'
    :open => byte == '('
    :close => byte == ')'
    :symbol => byte is not '0'..='9' | '+'..='.' | '\''..=')' | ' ' | '\t' | '\r' | '\n'
  }
}

pub spec fn is_mark_of(entry: [u8], mark: Mark) -> Bool {
  mark.start < mark.end <= entry.size
    and (mark.kind is not :point | :comma or mark.end == mark.start + 1)
    and every at in mark.start..mark.end { belongs(entry[at], mark.kind) }
}

// Whether these are the marks of the entry's first `size` bytes, in order and with no gaps.
pub spec fn cover(marks: [Mark], entry: [u8], size: Int) -> Bool {
  if marks.is_empty() { return size == 0 }
  marks[0].start == 0
    and marks[marks.size - 1].end == size
    and (every at in 0..marks.size { is_mark_of(entry, marks[at]) })
    and every at in 1..marks.size { marks[at - 1].end == marks[at].start }
}

const window_size = 64

// A character that starts any later in a window may not end in it, so it's left to the next one.
const last_start = window_size - 3

// The kind of a byte that isn't part of a wide separator or sign.
table byte_kind(byte: u8) -> Kind {
  '0'..='9'            => :digits
  '.'                  => :point
  ','                  => :comma
  '\''                 => :apostrophe
  ' '                  => :space
  '\t' or '\r' or '\n' => :padding
  '-'                  => :minus
  '+'                  => :plus
  '('                  => :open
  ')'                  => :close
  else                 => :symbol
}

const byte_kinds = List.filled_by(256, byte => byte_kind(u8(byte)))

// Names a wide separator or sign that the masks have found, by its last byte.
table wide_kind(last: u8) -> Kind {
  0x99         => :apostrophe
  0x92 or 0x93 => :minus
  else         => :space
}

// Bit k describes byte k of the window. A separator or sign of several bytes has a bit in `wide`
// for its first, and in `tails` for the others. `gaps` has the spaces that are next to another.
data Masks { starts: u64, wide: u64, tails: u64, gaps: u64 }

// The kind of a byte of the window, or none if it's part of a wide mark.
spec fn kind_at(window: [u8; window_size], found: Masks, k: Int) -> Kind? {
  require 0 <= k < window_size

  if has_bit(found.wide, k) or has_bit(found.tails, k) { return none }
  if has_bit(found.gaps, k) { :padding } else { byte_kind(window[k]) }
}

spec fn describes(found: Masks, window: [u8; window_size], k: Int) -> Bool {
  require 0 <= k < window_size

  kind = kind_at(window, found, k)
  (kind is not none or window[k] >= 0x80)
    and (not has_bit(found.gaps, k) or window[k] == ' ')
    and if has_bit(found.starts, k) {
      not has_bit(found.tails, k)
    } else {
      k > 0 and kind == kind_at(window, found, k - 1) and kind is not some(:point | :comma)
    }
}

inline fn masks_of(window: [u8; window_size]) -> Masks {
  claim every k in 0..window_size { describes(result, window, k) }

  digits = bits_in(window, '0', '9')
  spaces = bits_of(window, ' ')
  gaps = spaces & ((spaces >> 1) | (spaces <<% 1))
  padding = gaps | bits_in(window, '\t', '\n') | bits_of(window, '\r')
  punctuation = spaces | bits_in(window, '\'', ')') | bits_in(window, '+', '.')

  (wide, tails) = if bits_in(window, 0x80, 0xff) == 0 { (u64(0), u64(0)) } else { wide_in(window) }
  symbols = ~(digits | padding | punctuation | wide | tails)
  inside_runs =
    (digits & (digits <<% 1)) | (padding & (padding <<% 1)) | (symbols & (symbols <<% 1))

  prove every k in 0..window_size {
    if has_bit(inside_runs, k) {
      k > 0
        and ((has_bit(digits, k) and has_bit(digits, k - 1))
          or (has_bit(padding, k) and has_bit(padding, k - 1))
          or (has_bit(symbols, k) and has_bit(symbols, k - 1)))
    }
  }

  Masks { starts: ~(inside_runs | tails), wide, tails, gaps }
}

inline fn wide_in(window: [u8; window_size]) -> (u64, u64) {
  claim every k in 0..window_size {
    if has_bit(result.0, k) or has_bit(result.1, k) { window[k] >= 0x80 }
  }

  claim every k in 0..window_size {
    if has_bit(result.1, k) {
      k > 0 and (has_bit(result.0, k - 1) or has_bit(result.1, k - 1))
    }
  }

  may_start = (u64(1) << (last_start + 1)) - 1
  no_break_spaces = may_start & bits_of(window, 0xc2) & (bits_of(window, 0xa0) >> 1)

  // The thin space, the en dash, the curly apostrophe and the narrow no-break space.
  punctuation = (bits_of(window, 0x80) >> 1)
    & (masks.bitmask_x64(k => window[k] is 0x89 | 0x93 | 0x99 | 0xaf) >> 2)
  minus_signs = (bits_of(window, 0x88) >> 1) & (bits_of(window, 0x92) >> 2)
  triples = may_start & bits_of(window, 0xe2) & (punctuation | minus_signs)

  wide = no_break_spaces | triples
  (wide, (wide << 1) | (triples << 2))
}

inline fn bits_of(window: [u8; window_size], byte: u8) -> u64 {
  claim every k in 0..window_size { has_bit(result, k) == (window[k] == byte) }

  masks.bitmask_x64(k => window[k] == byte)
}

inline fn bits_in(window: [u8; window_size], low: u8, high: u8) -> u64 {
  require low <= high and high - low < 0xff
  claim every k in 0..window_size { has_bit(result, k) == (low <= window[k] <= high) }

  var above = [u8(0); window_size]
  for k in 0..window_size { above[k] = window[k] -% low }
  masks.bitmask_x64(k => above[k] < high - low + 1)
}

// Replaces `marks` with the entry's marks, which cover all of its bytes in order.
pub inline fn locate(entry: [u8], edit marks: List<Mark>) {
  claim marks == marks_of(entry)

  marks.clear()
  add_marks(entry, edit marks)
}

pub fn marks_of(entry: [u8]) -> List<Mark> {
  claim cover(result, entry, entry.size)
  claim never panics
  claim terminates

  var marks = List<Mark>()
  add_marks(entry, edit marks)
  marks
}

simd fn add_marks(entry: [u8], edit marks: List<Mark>) {
  proved require marks.is_empty()
  claim cover(marks, entry, entry.size)
  claim never panics
  claim terminates

  var at: Size = 0
  while at < entry.size {
    // A caller's proof needs these bounds on a line of their own, to see that the call returns.
    invariant at <= entry.size and min(at, 1) <= marks.size <= at
    invariant cover(marks, entry, at)
    decreases entry.size - at

    loaded = min(entry.size - at, window_size)
    var window = [u8(0); window_size]
    window[..loaded].copy_from(entry[at..at + loaded])

    found = masks_of(window)
    size = min(loaded, last_start + 1 + (found.tails >> (last_start + 1)).count_ones())
    last_byte = u64(1) << (size - 1)
    var ends = ((found.starts >> 1) & (last_byte - 1)) | last_byte, start = 0
    while ends != 0 {
      // The same goes for these.
      invariant 0 <= start <= size and min(at + start, 1) <= marks.size <= at + start
      invariant cover(marks, entry, at + start)
      invariant start == size or has_bit(found.starts, start)
      invariant every k in 0..window_size {
        has_bit(ends, k) == (start <= k < size and (k == size - 1 or has_bit(found.starts, k + 1)))
      }

      end = take_first(edit ends) + 1
      kind: Kind = if not is_set(found.wide | found.gaps, start) {
        byte_kinds[entry[at + start]]
      } else if is_set(found.wide, start) {
        wide_kind(entry[at + end - 1])
      } else {
        :padding
      }

      prove start < end <= size
      prove every k in start..end { kind_at(window, found, k) == kind_at(window, found, start) }
      proof table_has_kinds()
      prove window[start] == entry[at + start]
      prove is_set(found.wide | found.gaps, start)
        == (has_bit(found.wide, start) or has_bit(found.gaps, start))
      prove if kind_at(window, found, start) is some(own) {
        own == kind
      } else {
        kind is :apostrophe | :minus | :space
      }

      prove every k in start..end { belongs(window[k], kind) } by {
        prove describes(found, window, k)
      }

      prove every i in at + start..at + end { belongs(entry[i], kind) } by {
        prove entry[i] == window[i - at]
        prove belongs(window[i - at], kind)
      }

      if at > 0 and start == 0 and is_run(kind) and marks[marks.size - 1].kind == kind {
        marks[marks.size - 1].end = at + end
      } else {
        marks.push(Mark { kind, start: at + start, end: at + end })
      }

      start = end
    }

    at += size
  }
}

fn is_run(kind: Kind) -> Bool { kind is :digits | :padding | :symbol }

inline fn is_set(mask: u64, k: Int) -> Bool { ((mask >> k) & 1) != 0 }
