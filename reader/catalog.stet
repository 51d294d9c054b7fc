// Remembers what has been worked out about a source's entries: each different finding, and a plan
// for reading each shape.

import ./convention { Problem, Reading }
import ./currencies
import ./digits
import ./layout { Clue, Factor, Layout }
import ./marks { Mark }
import ./shape { Row, Shape, row_size }

// A malformed entry fits no convention, and so has no vote.
pub type Finding = clue(Clue) | malformed(Problem)

fn Finding.usual_factor(self) -> Factor {
  if self is :clue(clue) { layout.usual_factor(clue.sign) } else { 1 }
}

// Each finding has its own key. Only a clue's has any bits in its low half, for its formats.
fn Finding.key(self) -> u32 {
  match self {
    :malformed(problem) => u32(Int(problem)) << 16
    :clue(clue) => u32(clue.fit.as_whole.bits)
      | (u32(clue.fit.as_decimal.bits) << 8)
      | (u32(Int(clue.sign)) << 16)
      | (u32(clue.currency else currencies.unmarked) << 24)
  }
}

// A position in `findings`. There are fewer than 30,000 different clues.
pub type FindingId = u16

pub data Plan {
  shape: Shape,
  signed_id: i32,  // The finding's id times its usual factor, so that one move copies both.
  lookups: u32 = 0,
  filler: [u8; 32] = [0; 32],  // This rounds a plan up to three cache lines.
}

// Text that isn't amounts can have a new shape in every entry, so the plans are forgotten when
// there are this many.
pub const max_plans = 1024
const slot_bits = 12

// A mistyped entry often has a common shape's quick hash, so a slot isn't given up at once.
const lookups_to_take_slot = 8

// Few sources outgrow lists of this size.
const usual_count = 48

const padding = ascii_set(" \t\r\n")

pub type Catalog {
  pub readonly findings: List<Finding> = [],
  keys: List<u32> = [],

  // The first is for a blank entry, so that an empty slot leads to a plan too.
  plans: List<Plan> = [],

  // Guesses at a row's plan, by its quick hash and by its shape's hash. The plan's own shape says
  // whether a guess is right.
  slots: [u16; 1 << slot_bits] = [0; 1 << slot_bits],
  marks: List<Mark> = [],
}

pub inline fn Catalog.new() -> Catalog {
  var catalog = Catalog {}
  catalog.findings.reserve(usual_count)
  catalog.keys.reserve(usual_count)
  catalog.plans.reserve(usual_count)
  catalog.marks.reserve(usual_count)
  catalog.add_plan(0, shape.of_row(shape.row_of("")), :malformed(:blank))
  catalog
}

pub inline fn Catalog.guess(self, row: Row) -> read Plan {
  @plans[@slots[slot_of(shape.quick_hash(row))]]
}

inline fn slot_of(hash: u64) -> Int { Int(hash >> (64 - slot_bits)) }

// Reads any one entry, and improves the later guesses.
pub inline fn Catalog.read(edit self, padded: [u8]) -> (FindingId, Reading) {
  entry = if padded.size < row_size { padded } else { padded.trim_chars(padding) }
  if entry.size >= row_size { return @read_without_plan(entry) }

  row = shape.row_of(entry)
  plan = @guess(row)
  if plan.shape.has_layout_of(row) { return plan.read(row) }
  @read_by_shape(row, entry)
}

simd fn Catalog.read_by_shape(edit self, row: Row, entry: [u8]) -> (FindingId, Reading) {
  var wanted = shape.of_row(row)
  slot = slot_of(wanted.hash())
  if not @plans[@slots[slot]].shape.has_layout_of(row) {
    finding = {
      found = layout.of_entry(entry, edit @marks)
      if not wanted.place_digits(found.decimal_at) { return @read_digits(found) }
      Finding.clue(found.clue)
    } catch problem {
      :malformed(problem)
    }

    @add_plan(slot, wanted, finding)
  }

  number = @slots[slot]
  edit plan = @plans[number]
  edit guess = @slots[slot_of(shape.quick_hash(row))]
  plan.lookups = (plan.lookups + 1) % lookups_to_take_slot
  if guess == 0 or plan.lookups == 0 { guess = number }
  plan.read(row)
}

inline fn Plan.read(self, row: Row) -> (FindingId, Reading) {
  id = FindingId(@signed_id.abs())
  if @shape.misfits(row) != 0 { return (id, :unreadable(:fraction_of_cent)) }
  magnitude = shape.magnitude(@shape.digits(row))
  (id, :cents(if @signed_id < 0 { -magnitude } else { magnitude }))
}

inline fn Catalog.add_plan(edit self, slot: Size, wanted: Shape, finding: Finding) {
  if @plans.size >= max_plans {
    @plans.truncate(1)
    @slots.fill(0)
  }

  signed_id = i32(@id_of(finding) * finding.usual_factor())
  @slots[slot] = u16(@plans.size)
  @plans.push(Plan { shape: wanted, signed_id })
}

pub fn Catalog.read_without_plan(edit self, entry: [u8]) -> (FindingId, Reading) {
  found = layout.of_entry(entry, edit @marks) catch problem {
    return (@id_of(:malformed(problem)), :unreadable(problem))
  }

  @read_digits(found)
}

fn Catalog.read_digits(edit self, found: Layout) -> (FindingId, Reading) {
  proved require found.is_true()

  factor = layout.usual_factor(found.clue.sign)
  reading = (Reading.cents(digits.magnitude(found) * factor)) catch problem { :unreadable(problem) }
  (@id_of(:clue(found.clue)), reading)
}

fn Catalog.id_of(edit self, finding: Finding) -> FindingId {
  key = finding.key()
  if @keys.find(key) is some(id) { return FindingId(id) }
  id = FindingId.of(@findings.size) else panic("there are fewer than 2^16 different findings")
  @keys.push(key)
  @findings.push(finding)
  id
}
