// The first pass over a source, which reads each entry's digits and collects its clue.

import ./convention { Reading }
import ./digits
import ./layout { Clue }
import ./marks { Mark }
import ./vote { Tally }

// A position in `Scan.tallies`. There are only some tens of thousands of different clues.
pub type ClueId = u32

// Stands for an entry that fits no convention, and so has no vote.
pub const no_clue: ClueId = 0xffff_ffff

// `readings` and `clue_ids` have an item for each entry. The readings have no signs yet, and
// nothing has been ruled on.
pub data Scan {
  readings: List<Reading> = [],
  clue_ids: List<ClueId> = [],
  tallies: List<Tally> = [],
}

type Scanner { scan: Scan = Scan {}, ids: Map<Clue, ClueId> = Map(), marks: List<Mark> = [] }

pub fn scan_entries(entries: [Str]) -> Scan {
  var scanner = Scanner {}
  for entry in entries { scanner.add(entry) }
  scanner.scan
}

pub fn scan_lines(text: [u8]) -> Scan {
  var scanner = Scanner {}, at = 0
  while at < text.size {
    end = at + text[at..].find_or_end('\n')
    scanner.add(text[at..end])
    at = end + 1
  }

  scanner.scan
}

fn Scanner.add(edit self, entry: [u8]) {
  found = layout.of_entry(entry, edit @marks) catch problem {
    @record(no_clue, :unreadable(problem))
    return
  }

  reading = (Reading.cents(digits.magnitude(found))) catch problem { :unreadable(problem) }
  @record(@id_of(found.clue), reading)
}

fn Scanner.id_of(edit self, clue: Clue) -> ClueId {
  if @ids.get(clue) is some(id) { return id }
  id = ClueId.of(@scan.tallies.size) else panic("there are far fewer than 2^32 different clues")
  @ids[clue] = id
  @scan.tallies.push(Tally { clue, count: 0 })
  id
}

fn Scanner.record(edit self, id: ClueId, reading: Reading) {
  @scan.readings.push(reading)
  @scan.clue_ids.push(id)
  if id != no_clue { @scan.tallies[id].count += 1 }
}
