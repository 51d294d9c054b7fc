// Remembers what has been worked out about a source's entries: each different finding, and a plan
// for reading each shape.

part proofs/catalog

import ./convention { Reading }
import ./currencies
import ./dashes { Dashes }
import ./digits { rank }
import ./layout { Layout, layout_of }
import ./marks { Mark }
import ./parsing { Finding, outline, padding, parse, parse_as, parse_row }
import ./shape { Row, Shape, row_size }
import ./signs { Factor }

fn usual_factor(finding: Finding) -> Factor {
  if finding is :clue(clue) { signs.usual_factor(clue.sign) } else { 1 }
}

// Each finding has its own key. Only a clue's has any bits in its low half, for its formats.
fn key_of(finding: Finding) -> u32 {
  match finding {
    :malformed(problem) => u32(Int(problem)) << 16
    :skipped => 1 << 24
    :clue(clue) => u32(clue.fit.as_whole.bits)
      | (u32(clue.fit.as_decimal.bits) << 8)
      | (u32(Int(clue.sign)) << 16)
      | (u32(clue.may_be_millions) << 23)
      | (u32(clue.currency else currencies.unmarked) << 24)
  }
}

// A position in `findings`.
pub type FindingId = u16
pub const max_findings = 1 << 16

// A finding's id times its usual factor, so that one move copies both.
pub type SignedId = i32 where -max_findings < it < max_findings

pub data Plan {
  shape: Shape,
  signed_id: SignedId,
  lookups: Lookups = 0,
  filler: [u8; 32] = [0; 32],  // This rounds a plan up to three cache lines.
}

pub spec fn Plan.is_right(self, findings: [Finding], dashes: Dashes) -> Bool {
  findings.get(@signed_id.abs()) is some(finding)
    and (@signed_id < 0) == (usual_factor(finding) < 0)
    and is_shape_of(finding, @shape, dashes)
}

// Whether the shape's outline has this finding, and the shape knows where its digits are.
spec fn is_shape_of(finding: Finding, shape: Shape, dashes: Dashes) -> Bool {
  opaque
  if not shape.is_tight() or shape.low[row_size - 1] != ' ' { return false }
  found = layout_of(outline(shape.low), dashes) catch problem {
    return finding == :malformed(problem)
  }

  finding == :clue(found.clue) and shape.is_placed(rank(shape.low, found.decimal_at))
}

// Text that isn't amounts can have a new shape in every entry, so the plans are forgotten when
// there are this many.
pub const max_plans = 1024
const slot_bits = 12

// A mistyped entry often has a common shape's quick hash, so a slot isn't given up at once.
const lookups_to_take_slot = 8
type Lookups = u32 where it < lookups_to_take_slot

// Few sources outgrow lists of this size.
const usual_count = 48

pub type Catalog {
  pub readonly dashes: Dashes,
  pub readonly findings: List<Finding>,
  keys: List<u32>,

  // The first is for a blank entry, so that an empty slot leads to a plan too.
  plans: List<Plan>,

  // Guesses at a row's plan, by its quick hash and by its shape's hash. The plan's own shape says
  // whether a guess is right.
  slots: [u16; 1 << slot_bits] = [0; 1 << slot_bits],
  marks: List<Mark>,
}
  claim @findings.first() == :skipped and @findings.size <= max_findings
  claim are_keys_of(@findings, @keys)
  claim 0 < @plans.size <= max_plans and every slot in 0..@slots.size { @slots[slot] < @plans.size }
  claim every number in 0..@plans.size { @plans[number].is_right(@findings, @dashes) }

  // An id keeps its meaning, and an entry adds at most one.
  claim every method {
    (old @findings).is_prefix_of(@findings) and @findings.size <= old @findings.size + 1
  }
  claim every method { @dashes == old @dashes }

spec fn are_keys_of(findings: [Finding], keys: [u32]) -> Bool {
  keys.size == findings.size and every id in 0..keys.size {
    keys[id] == key_of(findings[id]) and is_possible(findings[id])
  }
}

spec fn is_possible(finding: Finding) -> Bool {
  finding is not :clue(clue) or not clue.fit.is_empty()
}

pub inline fn Catalog.new(dashes: Dashes) -> Catalog {
  claim result.findings.size == 2 and result.dashes == dashes

  blank = Finding.malformed(:blank)
  plan = Plan { shape: shape.of_row(shape.row_of("")), signed_id: 1 }
  prove outline(plan.shape.low).is_empty()
  var marks = List<Mark>()
  marks.reserve(usual_count)
  var findings = list_of(Finding.skipped), keys = list_of(key_of(:skipped))
  findings.push(blank)
  keys.push(key_of(blank))
  Catalog { dashes, findings, keys, plans: list_of(plan), marks }
}

inline fn list_of<T: Owned>(take first: T) -> List<T> {
  var list = List<T>()
  list.reserve(usual_count)
  list.push(first)
  list
}

pub inline fn Catalog.guess(self, row: Row) -> read Plan {
  @plans[@slots[slot_of(shape.quick_hash(row))]]
}

inline fn slot_of(hash: u64) -> Int { Int(hash >> (64 - slot_bits)) }

// Reads any one entry, and improves the later guesses.
pub inline fn Catalog.read(edit self, padded: [u8]) -> (FindingId, Reading) {
  require @findings.size < max_findings
  claim result.0 < @findings.size
    and parse(padded, @dashes).is_scanned_as(@findings[result.0], result.1)

  entry = if padded.size < row_size { padded } else { padded.trim_chars(padding) }
  if entry.size >= row_size { return @read_without_plan(entry) }

  row = shape.row_of(entry)
  plan = @guess(row)
  if plan.shape.has_layout_of(row) {
    return plan.read(row, proof_only(@findings), proof_only(@dashes))
  }

  @read_by_shape(row)
}

// By itself this gets no version for AVX-512, and text that never repeats is then 15% slower.
inline fn Catalog.read_by_shape(edit self, row: Row) -> (FindingId, Reading) {
  proved require @findings.size < max_findings and row[row_size - 1] == ' '
  claim result.0 < @findings.size
    and parse_row(row, @dashes).is_scanned_as(@findings[result.0], result.1)

  var wanted = shape.of_row(row)
  slot = slot_of(wanted.hash())
  if not @plans[@slots[slot]].shape.has_layout_of(row) {
    // A plan comes from the shape alone, so it can't matter which entry was the first to have it.
    low = copy wanted.low
    finding = {
      found = layout.of_entry(low[..shape.written_size(low)], edit @marks, @dashes)
      if not wanted.place_digits(found.decimal_at) {
        proof layout.digits_dont_move_marks(found, row)
        return @read_digits(Layout { ..found, entry: row })
      }

      Finding.clue(found.clue)
    } catch problem {
      :malformed(problem)
    }

    proof shape.accepts_its_own_rows(wanted, row)
    @add_plan(slot, wanted, finding)
  }

  number = @slots[slot]
  edit plan = @plans[number]
  edit guess = @slots[slot_of(shape.quick_hash(row))]
  plan.lookups = (plan.lookups + 1) % lookups_to_take_slot
  if guess == 0 or plan.lookups == 0 { guess = number }
  plan.read(row, proof_only(@findings), proof_only(@dashes))
}

inline fn Plan.read(
  self,
  row: Row,
  findings: ProofOnly<List<Finding>>,
  dashes: ProofOnly<Dashes>,
) -> (FindingId, Reading) {
  proved require @is_right(findings, dashes) and @shape.has_layout_of(row)
  claim result.0 < findings.size
    and parse_row(row, dashes).is_scanned_as(findings[result.0], result.1)

  proof plan_reads_its_rows(self, findings, row, dashes)
  id = FindingId(@signed_id.abs())
  if @shape.misfits(row) != 0 { return (id, :unreadable(:fraction_of_cent)) }
  magnitude = shape.magnitude(@shape.digits(row))
  (id, :cents(if @signed_id < 0 { -magnitude } else { magnitude }))
}

inline fn Catalog.add_plan(edit self, slot: Size, wanted: Shape, finding: Finding) {
  require slot < @slots.size
  proved require @findings.size < max_findings
    and is_shape_of(finding, wanted, @dashes)
    and is_possible(finding)
  claim @plans[@slots[slot]].shape == wanted

  if @plans.size >= max_plans {
    @plans.truncate(1)
    @slots.fill(0)
  }

  signed_id = i32(@id_of(finding) * usual_factor(finding))
  @slots[slot] = u16(@plans.size)
  @plans.push(Plan { shape: wanted, signed_id })
}

pub fn Catalog.read_without_plan(edit self, entry: [u8]) -> (FindingId, Reading) {
  proved require @findings.size < max_findings
  claim result.0 < @findings.size
    and parse_as(entry, entry, @dashes).is_scanned_as(@findings[result.0], result.1)

  found = layout.of_entry(entry, edit @marks, @dashes) catch problem {
    return (@id_of(:malformed(problem)), :unreadable(problem))
  }

  @read_digits(found)
}

fn Catalog.read_digits(edit self, found: Layout) -> (FindingId, Reading) {
  proved require @findings.size < max_findings and found.is_true()
  spec unsigned = digits.worth(digits.digits_of(found.entry), rank(found.entry, found.decimal_at))
  claim result.0 < @findings.size
    and parsing.Parsed { finding: :clue(found.clue), unsigned }.is_scanned_as(
      @findings[result.0],
      result.1,
    )

  factor = signs.usual_factor(found.clue.sign)
  reading = (Reading.cents(digits.magnitude(found) * factor)) catch problem { :unreadable(problem) }
  (@id_of(:clue(found.clue)), reading)
}

fn Catalog.id_of(edit self, finding: Finding) -> FindingId {
  proved require @findings.size < max_findings and is_possible(finding)
  claim @findings.get(result) == finding

  key = key_of(finding)
  if @keys.find(key) is some(id) {
    // If two findings shared a key, one would vote as the other.
    proof keys_differ(finding, @findings[id])
    return FindingId(id)
  }

  id = FindingId(@findings.size)
  @keys.push(key)
  @findings.push(finding)
  id
}
