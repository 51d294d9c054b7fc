// The first pass over a source, which reads each entry's digits and collects its clue.

import masks
import ./convention { Problem, Reading }
import ./digits
import ./layout { Clue }
import ./marks { Mark }
import ./shape { Gather, Shape, row_size }
import ./vote { Tally }

// A position in `Scan.tallies`. There are only some tens of thousands of different clues.
pub type ClueId = u32

// Stands for an entry that fits no convention, and so has no vote.
pub const no_clue: ClueId = 0xffff_ffff

// `readings` and `clue_ids` have an item for each entry. The readings have no signs yet, and
// nothing has been ruled on.
pub data Scan {
  readings: List<Reading> = [],
  clue_ids: List<ClueId> = [],
  tallies: List<Tally> = [],
}

// How to read every entry of one shape.
data Plan { shape: Shape, clue_id: ClueId, method: Method }
type Method = gather(Gather) | refuse(Problem) | digit_by_digit

// Text that isn't amounts can have a new shape in every entry, so only this many are remembered.
const max_plans = 2048
const slot_bits = 12

type Scanner {
  scan: Scan = Scan {},
  clue_ids: Map<Clue, ClueId> = Map(),
  marks: List<Mark> = [],
  plans: List<Plan> = [],
  plan_ids: Map<Shape, u16> = Map(),

  // A guess at each shape's plan, by its hash. The plan's own shape says whether it's right.
  slots: [u16; 1 << slot_bits] = [0; 1 << slot_bits],
}

const batch_size = 64

pub simd fn scan_entries(entries: [Str]) -> Scan {
  var scanner = Scanner.new(entries.size)

  // An entry may end where memory does, so it's copied before it's loaded as a vector. A load just
  // after its copy would stall, so a batch is copied first.
  var windows = [u8(0); batch_size * row_size]
  for batch in entries.chunks(batch_size) {
    for at, entry in batch {
      if entry.size < row_size { windows[at * row_size..][..entry.size].copy_from(entry) }
    }

    for at, entry in batch {
      if entry.size < row_size {
        scanner.add_short(windows[at * row_size..][..row_size], entry.size)
      } else {
        scanner.add_any(entry)
      }
    }
  }

  scanner.scan
}

pub simd fn scan_lines(text: [u8]) -> Scan {
  var scanner = Scanner.new(text.count(byte => byte == '\n') + 1), at: Size = 0
  while at < text.size {
    if at + row_size <= text.size {
      window = text[at..at + row_size]
      size = masks.bitmask_x32(k => window[k] == '\n').trailing_zeros()
      if size < row_size {
        scanner.add_short(window, size)
        at += size + 1
        continue
      }
    }

    end = at + text[at..].find_or_end('\n')
    scanner.add_any(text[at..end])
    at = end + 1
  }

  scanner.scan
}

fn Scanner.new(entry_count: Size) -> Scanner {
  var scanner = Scanner {}
  scanner.scan.readings.reserve(entry_count)
  scanner.scan.clue_ids.reserve(entry_count)
  scanner
}

// The entry is the first `size` bytes of `window`.
inline fn Scanner.add_short(edit self, window: [u8], size: Size) {
  require window.size == row_size and size < row_size

  row = shape.row_of(window, u8(size))
  key = shape.of_row(row)
  slot = Int(key.hash() >> (64 - slot_bits))
  var id = @slots[slot]
  if id >= @plans.size or not @plans[id].shape.equals(key) {
    id = @plan_for(key, window[..size]) else {
      @add_any(window[..size])
      return
    }

    @slots[slot] = id
  }

  plan = @plans[id]
  match plan.method {
    :gather(gather) => if gather.is_whole_cents(row) {
      @scan.record(plan.clue_id, :cents(gather.magnitude(row)))
    } else {
      @scan.record(plan.clue_id, :unreadable(:fraction_of_cent))
    }
    :refuse(problem) => @scan.record(no_clue, :unreadable(problem))
    :digit_by_digit => @add_any(window[..size])
  }
}

// Finds or makes the plan for an entry's shape. Returns none if there's no room for it.
fn Scanner.plan_for(edit self, key: Shape, entry: [u8]) -> u16? {
  if @plan_ids.get(key) is some(id) { return id }
  if @plans.size >= max_plans { return none }

  id = u16(@plans.size)
  plan = {
    found = layout.of_entry(entry, edit @marks)
    method: Method = if shape.gather_for(found) is some(gather) {
      :gather(gather)
    } else {
      :digit_by_digit
    }

    Plan { shape: key, clue_id: @id_of(found.clue), method }
  } catch problem {
    Plan { shape: key, clue_id: no_clue, method: :refuse(problem) }
  }

  @plans.push(plan)
  @plan_ids[key] = id
  id
}

fn Scanner.add_any(edit self, entry: [u8]) {
  found = layout.of_entry(entry, edit @marks) catch problem {
    @scan.record(no_clue, :unreadable(problem))
    return
  }

  reading = (Reading.cents(digits.magnitude(found))) catch problem { :unreadable(problem) }
  @scan.record(@id_of(found.clue), reading)
}

fn Scanner.id_of(edit self, clue: Clue) -> ClueId {
  if @clue_ids.get(clue) is some(id) { return id }
  id = ClueId.of(@scan.tallies.size) else panic("there are far fewer than 2^32 different clues")
  @clue_ids[clue] = id
  @scan.tallies.push(Tally { clue, count: 0 })
  id
}

inline fn Scan.record(edit self, id: ClueId, reading: Reading) {
  @readings.push(reading)
  @clue_ids.push(id)
  if id != no_clue { @tallies[id].count += 1 }
}
