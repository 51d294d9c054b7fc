// Reads a batch of entries by guessed plans, and then reads again those whose guesses were wrong.

part of scanner

const batch_size = lines.max_starts

type Batch {
  digits: [u8; batch_size * max_digits] = [0; batch_size * max_digits],
  cents: [Int; batch_size] = [0; batch_size],
  signed_ids: [SignedId; batch_size] = [0; batch_size],
  ids: [FindingId; batch_size] = [0; batch_size],

  // Nonzero for each entry that has to be read again.
  misfits: [u64; batch_size] = [0; batch_size],
}

spec fn Batch.magnitude(self, at: Int) -> Int {
  require 0 <= at < batch_size

  spelled(@digits, at * max_digits, max_digits)
}

// Whether a guess is right, or else is marked to be read again.
spec fn Batch.is_safe(self, at: Int, entry: Parsed, findings: [Finding]) -> Bool {
  require 0 <= at < batch_size

  if @misfits[at] != 0 { return true }
  signed_id = @signed_ids[at]
  findings.get(signed_id.abs()) == entry.finding
    and (entry.finding is not :clue(clue)
      or (entry.unsigned is :cents(cents)
        and cents == @magnitude(at)
        and (signed_id < 0) == (signs.usual_factor(clue.sign) < 0)))
}

// Where a batch's entries are.
type Group = entries([Str]) | lines([u8], [Size])

spec fn Group.has(self, entries: [Parsed], dashes: Dashes) -> Bool {
  match self {
    :entries(texts) => texts.size == entries.size
      and every at in 0..entries.size { entries[at] == parse(texts[at], dashes) }
    :lines(text, starts) => starts.size > entries.size and every at in 0..entries.size {
      starts[at] < starts[at + 1] <= text.size + 1
        and entries[at] == parse(text[starts[at]..starts[at + 1] - 1], dashes)
    }
  }
}

inline fn Group.entry(self, at: Size) -> [u8] {
  match self {
    :entries(texts) => texts[at].bytes
    :lines(text, starts) => text[starts[at]..starts[at + 1] - 1]
  }
}

spec fn Batch.agrees_before(self, other: Batch, end: Int) -> Bool {
  require end <= batch_size

  every at in 0..end {
    @misfits[at] == other.misfits[at]
      and @signed_ids[at] == other.signed_ids[at]
      and @magnitude(at) == other.magnitude(at)
  }
}

inline fn Batch.guess(edit self, at: Size, row: Row, seen: Catalog) {
  require at < batch_size
  claim @is_safe(at, parsing.parse_row(row, seen.dashes), seen.findings)
    and @agrees_before(old self, at)

  plan = seen.guess(row)
  @misfits[at] = plan.shape.misfits(row)
  digits = plan.shape.digits(row)
  for k in 0..max_digits { @digits[at * max_digits + k] = digits[k] }
  @signed_ids[at] = plan.signed_id
  proof {
    if @misfits[at] == 0 { plan_reads_its_rows(plan, seen.findings, row, seen.dashes) }
    shape.same_digits_spell_the_same(@digits, at * max_digits, digits, 0, max_digits)
  }
}

inline fn Batch.give_up(edit self, at: Size) { @misfits[at] = 1 }

// Turns `count` guesses into the next ids and readings, and reads again where they were wrong.
inline fn Batch.finish(
  edit self,
  group: Group,
  count: Size,
  edit seen: Catalog,
  edit ids: List<FindingId>,
  edit readings: [Reading],
  parsed: ProofOnly<List<Parsed>>,
) {
  require count <= batch_size and ids.size + count <= readings.size <= max_entries
  proved require are_scanned(parsed, seen.findings, ids, readings, ids.size)
  proved require seen.findings.size <= ids.size + 2
    and group.has(parsed[ids.size..ids.size + count], seen.dashes)
  proved require every k in 0..count { @is_safe(k, parsed[ids.size + k], seen.findings) }
  claim ids.size == old ids.size + count and seen.findings.size <= ids.size + 2
  claim are_scanned(parsed, seen.findings, ids, readings, ids.size)
  claim seen.dashes == old seen.dashes

  done = ids.size
  edit next = readings[done..done + count]
  is_wrong = @convert(count)
  for at in 0..count { next[at] = :cents(@cents[at]) }

  @read_again(group, is_wrong, edit seen, edit next, proof_only(parsed[done..done + count]))
  ids.extend(@ids[..count])
}

// Works out the guesses' cents and ids. Returns a 1 for each guess that's wrong.
inline fn Batch.convert(edit self, count: Size) -> [u8; batch_size] {
  require count <= batch_size
  claim every at in 0..count { @is_converted(at, old self, result) }

  var is_wrong = [u8(0); batch_size]
  for group in 0..(count + 7) / 8 {
    at = group * 8
    magnitudes = shape.eight_magnitudes(@digits[at * max_digits..(at + 8) * max_digits])
    prove every k in 0..8 { magnitudes[k] == (old self).magnitude(at + k) }

    var signed_ids = [0; 8]
    for k in 0..8 { signed_ids[k] = @signed_ids[at + k] }
    for k in 0..8 {
      @cents[at + k] = if signed_ids[k] < 0 { -magnitudes[k] } else { magnitudes[k] }
    }

    for k in 0..8 { @ids[at + k] = FindingId(signed_ids[k].abs()) }
    for k in 0..8 { is_wrong[at + k] = u8(min(@misfits[at + k], 1)) }
  }

  is_wrong
}

spec fn Batch.is_converted(self, at: Int, guessed: Batch, is_wrong: [u8; batch_size]) -> Bool {
  require 0 <= at < batch_size

  (signed_id, magnitude) = (guessed.signed_ids[at], guessed.magnitude(at))
  magnitude >= 0
    and @cents[at] == (if signed_id < 0 { -magnitude } else { magnitude })
    and @ids[at] == signed_id.abs()
    and (is_wrong[at] != 0) == (guessed.misfits[at] != 0)
}

inline fn Batch.read_again(
  edit self,
  group: Group,
  is_wrong: [u8; batch_size],
  edit seen: Catalog,
  edit readings: [Reading],
  parsed: ProofOnly<List<Parsed>>,
) {
  require readings.size <= batch_size
  proved require parsed.size == readings.size and group.has(parsed, seen.dashes)
  proved require seen.findings.size + readings.size <= catalog.max_findings
  proved require @are_read_up_to(0, parsed, is_wrong, seen.findings, readings)
  claim are_scanned(parsed, seen.findings, @ids, readings, readings.size)
  claim has_grown(old seen.findings, seen.findings, readings.size)
  claim seen.dashes == old seen.dashes

  for block in 0..(readings.size + block_size - 1) / block_size {
    start = block * block_size
    var wrong = masks.bitmask_x64(k => is_wrong[start + k] != 0)
    spec var from = 0
    while wrong != 0 {
      invariant 0 <= from <= block_size and start + from <= readings.size
      invariant every k in 0..block_size {
        has_bit(wrong, k) == (k >= from and is_wrong[start + k] != 0)
      }

      invariant @are_read_up_to(start + from, parsed, is_wrong, seen.findings, readings)
      invariant has_grown(old seen.findings, seen.findings, start + from)
      decreases block_size - from

      at = start + take_first(edit wrong)
      prove every passed in start + from..at { is_wrong[passed] == 0 }

      if at >= readings.size { return }
      (@ids[at], readings[at]) = seen.read(group.entry(at))
      spec from = at + 1 - start
    }
  }
}

spec fn Batch.are_read_up_to(
  self,
  end: Int,
  parsed: [Parsed],
  is_wrong: [u8; batch_size],
  findings: [Finding],
  readings: [Reading],
) -> Bool {
  parsed.size == readings.size <= batch_size and every at in 0..readings.size {
    (at >= end and is_wrong[at] != 0) or is_scanned(parsed[at], findings, @ids[at], readings[at])
  }
}

spec fn has_grown(before: [Finding], after: [Finding], by_at_most: Int) -> Bool {
  before.is_prefix_of(after) and after.size <= before.size + by_at_most
}
