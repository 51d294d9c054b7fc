// Finds the marks in an entry: its digits, separators, signs and currency symbols.
//
// Each block of 32 bytes becomes one bit mask for each class of byte, and only the bits where a
// mark starts are visited.

import masks

pub type Kind =
  | digits  // A whole run of them.
  | point
  | comma
  | apostrophe
  | space    // Any space that can separate groups of digits.
  | padding  // A tab or a line break, which can't.
  | minus
  | plus
  | open
  | close
  | symbol  // A run of anything else, which may be a currency, CR or DR.

pub data Mark { kind: Kind, start: Size, end: Size }

pub fn Mark.size(self) -> Int { @end - @start }

const block_size = 32

// A character that starts in a block's last byte may take two more.
const window_size = block_size + 2

// Bit k describes byte k of the block. A character of several bytes has a bit only for its first,
// and `tails` has the others, which may reach past the block.
data Masks { digits: u64, separators: u64, signs: u64, tails: u64 }

inline fn masks_of(window: [u8; window_size]) -> Masks {
  digits = bits_where(k => window[k] is '0'..='9')
  separators = bits_where(k => window[k] is '.' | ',' | '\'' | ' ' | '\t' | '\r' | '\n')
  signs = bits_where(k => window[k] is '-' | '+' | '(' | ')')

  no_break_spaces = bits_where(k => (window[k] == 0xc2) & (window[k + 1] == 0xa0))
  punctuation = bits_where(k => (window[k] == 0xe2) & (window[k + 1] == 0x80))
  operators = bits_where(k => (window[k] == 0xe2) & (window[k + 1] == 0x88))

  // The thin space, the narrow no-break space and the curly apostrophe.
  wide_separators = punctuation & bits_where(k => window[k + 2] is 0x89 | 0xaf | 0x99)

  // The en dash and the minus sign.
  wide_signs = (punctuation & bits_where(k => window[k + 2] == 0x93))
    | (operators & bits_where(k => window[k + 2] == 0x92))

  wide = wide_separators | wide_signs
  Masks {
    digits,
    separators: separators | no_break_spaces | wide_separators,
    signs: signs | wide_signs,
    tails: ((no_break_spaces | wide) << 1) | (wide << 2),
  }
}

inline fn bits_where(holds: fn(masks.Lane32) -> Bool) -> u64 { masks.bitmask_x32(holds) }

// Names a separator or a sign that the masks have found, by its first and third bytes.
table punctuation_kind(first: u8, third: u8) -> Kind {
  '.'                  | _            => :point
  ','                  | _            => :comma
  '\''                 | _            => :apostrophe
  ' ' or 0xc2          | _            => :space
  '\t' or '\r' or '\n' | _            => :padding
  '-'                  | _            => :minus
  '+'                  | _            => :plus
  '('                  | _            => :open
  ')'                  | _            => :close
  _                    | 0x99         => :apostrophe
  _                    | 0x92 or 0x93 => :minus
  _                    | _            => :space
}

// Replaces `marks` with the entry's marks, which cover all of its bytes in order.
pub simd fn locate(entry: [u8], edit marks: List<Mark>) {
  marks.clear()

  // What the block before this one says about this one's first bytes.
  var carried_tails: u64 = 0, after_digit: u64 = 0, after_symbol: u64 = 0
  for at in 0..entry.size by block_size {
    size = min(entry.size - at, window_size)
    var window = [u8(0); window_size]
    window[..size].copy_from(entry[at..at + size])

    block = masks_of(window)
    in_entry = (u64(1) << min(size, block_size)) - 1
    punctuation = block.separators | block.signs
    symbols = in_entry & ~(block.digits | punctuation | block.tails | carried_tails)
    digit_starts = block.digits & ~((block.digits << 1) | after_digit)
    symbol_starts = symbols & ~((symbols << 1) | after_symbol)

    var starts = digit_starts | symbol_starts | punctuation
    while starts != 0 {
      k = masks.first_set_bit(starts)
      kind: Kind = if is_set(digit_starts, k) {
        :digits
      } else if is_set(symbol_starts, k) {
        :symbol
      } else {
        punctuation_kind(window[k], window[k + 2])
      }

      if not marks.is_empty() { marks[marks.size - 1].end = at + k }
      marks.push(Mark { kind, start: at + k, end: entry.size })
      starts = masks.clear_first_set_bit(starts)
    }

    carried_tails = block.tails >> block_size
    after_digit = block.digits >> (block_size - 1)
    after_symbol = symbols >> (block_size - 1)
  }
}

inline fn is_set(mask: u64, k: Int) -> Bool { ((mask >> k) & 1) != 0 }
