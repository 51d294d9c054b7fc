// Finds the marks in an entry: its digits, separators, signs and currency symbols.
//
// Each window of 64 bytes becomes one bit mask for each class of byte, and only the bits where a
// mark starts are visited.

import masks
import ./bits { take_first }

pub type Kind =
  | digits  // A whole run of them.
  | point
  | comma
  | apostrophe
  | space    // Any space that can separate groups of digits.
  | padding  // Tabs, line breaks or several spaces, which can't.
  | minus
  | plus
  | open
  | close
  | symbol  // A run of anything else, which may be a currency, CR or DR.

pub data Mark { kind: Kind, start: Size, end: Size }

pub fn Mark.size(self) -> Int { @end - @start }

const window_size = 64

// A character that starts any later in a window may not end in it, so it's left to the next one.
const last_start = window_size - 3

// The kind of a byte that isn't part of a wide separator or sign.
table byte_kind(byte: u8) -> Kind {
  '0'..='9'            => :digits
  '.'                  => :point
  ','                  => :comma
  '\''                 => :apostrophe
  ' '                  => :space
  '\t' or '\r' or '\n' => :padding
  '-'                  => :minus
  '+'                  => :plus
  '('                  => :open
  ')'                  => :close
  else                 => :symbol
}

const byte_kinds = List.filled_by(256, byte => byte_kind(u8(byte)))

// Names a wide separator or sign that the masks have found, by its last byte.
table wide_kind(last: u8) -> Kind {
  0x99         => :apostrophe
  0x92 or 0x93 => :minus
  else         => :space
}

// Bit k describes byte k of the window. A separator or sign of several bytes has a bit in `wide`
// for its first, and in `tails` for the others. `gaps` has the spaces that are next to another.
data Masks { starts: u64, wide: u64, tails: u64, gaps: u64 }

inline fn masks_of(window: [u8; window_size]) -> Masks {
  digits = bits_in(window, '0', '9')
  spaces = bits_of(window, ' ')
  gaps = spaces & ((spaces >> 1) | (spaces <<% 1))
  padding = gaps | bits_in(window, '\t', '\n') | bits_of(window, '\r')
  punctuation = spaces | bits_in(window, '\'', ')') | bits_in(window, '+', '.')

  (wide, tails) = if bits_in(window, 0x80, 0xff) == 0 { (u64(0), u64(0)) } else { wide_in(window) }
  symbols = ~(digits | padding | punctuation | wide | tails)
  inside_runs =
    (digits & (digits <<% 1)) | (padding & (padding <<% 1)) | (symbols & (symbols <<% 1))
  Masks { starts: ~(inside_runs | tails), wide, tails, gaps }
}

inline fn wide_in(window: [u8; window_size]) -> (u64, u64) {
  may_start = (u64(1) << (last_start + 1)) - 1
  no_break_spaces = may_start & bits_of(window, 0xc2) & (bits_of(window, 0xa0) >> 1)

  // The thin space, the en dash, the curly apostrophe and the narrow no-break space.
  punctuation = (bits_of(window, 0x80) >> 1)
    & (masks.bitmask_x64(k => window[k] is 0x89 | 0x93 | 0x99 | 0xaf) >> 2)
  minus_signs = (bits_of(window, 0x88) >> 1) & (bits_of(window, 0x92) >> 2)
  triples = may_start & bits_of(window, 0xe2) & (punctuation | minus_signs)

  wide = no_break_spaces | triples
  (wide, (wide << 1) | (triples << 2))
}

inline fn bits_of(window: [u8; window_size], byte: u8) -> u64 {
  masks.bitmask_x64(k => window[k] == byte)
}

inline fn bits_in(window: [u8; window_size], low: u8, high: u8) -> u64 {
  var above = [u8(0); window_size]
  for k in 0..window_size { above[k] = window[k] -% low }
  masks.bitmask_x64(k => above[k] < high - low + 1)
}

// Replaces `marks` with the entry's marks, which cover all of its bytes in order.
pub simd fn locate(entry: [u8], edit marks: List<Mark>) {
  marks.clear()

  var at: Size = 0
  while at < entry.size {
    loaded = min(entry.size - at, window_size)
    var window = [u8(0); window_size]
    window[..loaded].copy_from(entry[at..at + loaded])

    found = masks_of(window)
    size = min(loaded, last_start + 1 + (found.tails >> (last_start + 1)).count_ones())
    last_byte = u64(1) << (size - 1)
    var ends = ((found.starts >> 1) & (last_byte - 1)) | last_byte, start = 0
    while ends != 0 {
      end = take_first(edit ends) + 1
      kind: Kind = if not is_set(found.wide | found.gaps, start) {
        byte_kinds[entry[at + start]]
      } else if is_set(found.wide, start) {
        wide_kind(entry[at + end - 1])
      } else {
        :padding
      }

      if at > 0 and start == 0 and is_run(kind) and marks[marks.size - 1].kind == kind {
        marks[marks.size - 1].end = at + end
      } else {
        marks.push(Mark { kind, start: at + start, end: at + end })
      }

      start = end
    }

    at += size
  }
}

fn is_run(kind: Kind) -> Bool { kind is :digits | :padding | :symbol }

inline fn is_set(mask: u64, k: Int) -> Bool { ((mask >> k) & 1) != 0 }
