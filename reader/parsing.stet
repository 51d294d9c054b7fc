// What one entry says, as a function of its own bytes. The scan is proved to agree with this,
// whatever it has remembered from other entries.

part proofs/parsing

import ./convention { Problem, Reading }
import ./dashes { Dashes }
import ./digits { digits_of, rank, worth }
import ./layout { Clue, Layout, layout_of }
import ./shape { Row, row_size }
import ./signs { usual_factor }

// A malformed entry fits no convention, and so has no vote. Nor has one that the caller skips.
pub type Finding = clue(Clue) | malformed(Problem) | skipped

pub fn Finding.unless_blank(self) -> Finding {
  if self == :malformed(:blank) { :skipped } else { self }
}

// `unsigned` is the entry's magnitude in cents, or else why it has none.
pub data Parsed { finding: Finding, unsigned: Reading }
  where unsigned is :unreadable(_) | :skipped or (unsigned is :cents(cents) and cents >= 0)

// Nothing is left of what a skipped entry held.
pub const skipped = Parsed { finding: :skipped, unsigned: :skipped }

pub spec fn skipping(entries: [Parsed], positions: [Int]) -> [Parsed] {
  claim result.size == entries.size
  claim every at in 0..entries.size {
    result[at] == if positions.has(at) { skipped } else { entries[at] }
  }

  last = positions.last() else return entries
  earlier = skipping(entries, positions[..positions.size - 1])
  if 0 <= last < entries.size { earlier.with_item_at(last, skipped) } else { earlier }
}

pub spec fn skipping_blanks(entries: [Parsed]) -> [Parsed] {
  entries.map(entry => if entry.finding == :malformed(:blank) { skipped } else { entry })
}

// Whether the last entry that isn't skipped is blank.
pub spec fn ends_in_blank(entries: [Parsed]) -> Bool {
  any at in 0..entries.size {
    entries[at].finding == :malformed(:blank) and are_skipped_from(entries, at + 1)
  }
}

pub spec fn are_skipped_from(entries: [Parsed], start: Int) -> Bool {
  every at in max(start, 0)..entries.size { entries[at].finding == :skipped }
}

pub const padding = ascii_set(" \t\r\n")

pub spec fn parse(padded: [u8], dashes: Dashes) -> Parsed {
  opaque

  claim result.finding != :skipped and result.unsigned != :skipped
  claim (result.unsigned == :unreadable(:blank)) == (result.finding == :malformed(:blank))

  entry = if padded.size < row_size { padded } else { padded.trim_chars(padding) }
  if entry.size < row_size {
    parse_row(shape.row_of(entry), dashes)
  } else {
    parse_as(entry, entry, dashes)
  }
}

// A short entry's marks are looked for in its outline, which is the same for all of its shape.
pub spec fn parse_row(row: Row, dashes: Dashes) -> Parsed {
  parse_as(outline(shape.of_row(row).low), row, dashes)
}

pub spec fn outline(low: Row) -> [u8] { low[..shape.written_size(low)] }

pub spec fn parse_as(pattern: [u8], text: [u8], dashes: Dashes) -> Parsed {
  found = layout_of(pattern, dashes) catch problem {
    return Parsed { finding: :malformed(problem), unsigned: :unreadable(problem) }
  }

  unsigned = worth(digits_of(text), rank(pattern, found.decimal_at))
  Parsed { finding: :clue(found.clue), unsigned }
}

// The scan gives an amount its sign's usual meaning. A malformed entry's reading may be anything.
pub spec fn Parsed.is_scanned_as(self, finding: Finding, reading: Reading) -> Bool {
  if finding != @finding { return false }
  :clue(clue) = finding else return true
  :cents(magnitude) = @unsigned else return reading == @unsigned
  reading is :cents(cents) and cents == magnitude * usual_factor(clue.sign)
}
