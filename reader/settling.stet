// The second pass over a source, once its convention has been chosen. It notes which entries prove
// the convention or conflict with it, and revises the few readings that the scan got wrong.

part proofs/settling

import masks
import ./bits { block_size, take_first }
import ./convention { Part, Reading }
import ./evidence { Block, Evidence, Role, role_count }
import ./parsing { Finding, Parsed }
import ./ruling { Ruling }
import ./scanner { Scan }
import ./vote { Verdict }

// An entry's reading, as it would be if the vote had come first.
pub spec fn final_reading(entry: Parsed, verdict: Verdict) -> Reading {
  match entry.finding {
    :malformed(problem) => :unreadable(problem)
    :skipped => :skipped
    :clue(clue) => ruling.rule(clue, verdict).apply(entry.unsigned)
  }
}

pub spec fn has_role(entry: Parsed, verdict: Verdict, role: Role) -> Bool {
  opaque
  part = Part.all.get(role) else return final_reading(entry, verdict) is :conflict(_)
  entry.finding is :clue(clue) and ruling.is_proof(clue, verdict.survivors, part)
}

// Whether the readings and the evidence are right for these entries, the first being at `start`.
pub spec fn are_settled(
  entries: [Parsed],
  verdict: Verdict,
  start: Int,
  readings: [Reading],
  found: Evidence,
) -> Bool {
  readings == entries.map(entry => final_reading(entry, verdict))
    and found.start == start
    and found.blocks.size == entries.size.ceil_div(block_size)
    and every number in 0..found.blocks.size {
      has_roles(found.blocks[number], entries, number * block_size, verdict)
    }
}

pub spec fn has_roles(block: Block, entries: [Parsed], first: Int, verdict: Verdict) -> Bool {
  every role in 0..role_count {
    every k in 0..block_size {
      has_bit(block[role], k)
        == (entries.get(first + k) is some(entry) and has_role(entry, verdict, role))
    }
  }
}

// What becomes of all the entries that have one finding. `flags` has a bit for each of their roles,
// and then one that says whether their readings have to be revised.
data Outcome { ruling: Ruling, flags: u8 }

const revise_flag: u8 = 1 << role_count

inline fn revise(
  outcome: Outcome,
  edit reading: Reading,
  entry: ProofOnly<Parsed>,
  verdict: Verdict,
) {
  proved require outcome.is_for(entry.finding, verdict)
    and entry.is_scanned_as(entry.finding, reading)
  claim reading == final_reading(entry, verdict)

  outcome.ruling.revise(edit reading)
}

fn outcome_of(finding: Finding, verdict: Verdict) -> Outcome {
  claim result.is_for(finding, verdict)

  match finding {
    :malformed(problem) => Outcome { ruling: :malformed(problem), flags: revise_flag }
    :skipped => Outcome { ruling: :skipped, flags: revise_flag }
    :clue(clue) => {
      decided = ruling.rule(clue, verdict)
      var flags: u8 = if decided.upholds(clue.sign) { 0 } else { revise_flag }
      if decided is :conflict(_) { flags |= u8(1) << evidence.conflict }
      for done, part in Part.all {
        invariant has_bit(flags, role_count) != decided.upholds(clue.sign)
        invariant has_bit(flags, evidence.conflict) == (decided is :conflict(_))
        invariant every other: Part {
          has_bit(flags, Int(other))
            == (Int(other) < done and ruling.is_proof(clue, verdict.survivors, other))
        }

        if ruling.is_proof(clue, verdict.survivors, part) {
          flags |= u8(1) << evidence.proof_of(part)
        }
      }

      Outcome { ruling: decided, flags }
    }
  }
}

// One shuffle finds a block's flags for this many findings. Entries with any later finding are
// visited one by one, like those that are revised.
const shuffled_ids = 63

type FlagsById = [u8; shuffled_ids + 1]

// `start` is the position in the source of the scan's first entry.
pub simd fn settle(
  scan: Scan,
  verdict: Verdict,
  start: Size,
  edit readings: [Reading],
  entries: ProofOnly<List<Parsed>>,
) -> Evidence {
  proved require scan.is_of(entries, readings)
  claim are_settled(entries, verdict, start, readings, result)

  outcomes = scan.findings.map(finding => outcome_of(finding, verdict))
  var flags_by_id = [revise_flag; shuffled_ids + 1]
  for id in 0..min(outcomes.size, shuffled_ids) { flags_by_id[id] = outcomes[id].flags }

  var blocks = List.filled(scan.ids.size / block_size, [u64(0); role_count])
  for number in 0..blocks.size {
    settle_block(scan, verdict, outcomes, flags_by_id, number, edit blocks, edit readings, entries)
  }

  Evidence.new(start, blocks)
}

inline fn settle_block(
  scan: Scan,
  verdict: Verdict,
  outcomes: [Outcome],
  flags_by_id: FlagsById,
  number: Size,
  edit blocks: [Block],
  edit readings: [Reading],
  entries: ProofOnly<List<Parsed>>,
) {
  require number < blocks.size and (number + 1) * block_size <= scan.ids.size
  proved require are_outcomes(outcomes, flags_by_id, scan, verdict)
  proved require is_settled_up_to(number * block_size, entries, verdict, scan, readings)
  claim is_settled_up_to((number + 1) * block_size, entries, verdict, scan, readings)
  claim has_roles(blocks[number], entries, number * block_size, verdict)
  claim every earlier in 0..number { blocks[earlier] == (old blocks)[earlier] }

  first = number * block_size
  ids = scanner.small_ids(scan.ids, first, shuffled_ids)
  var flags = [u8(0); block_size]
  for k in 0..block_size { flags[k] = flags_by_id[Int(ids[k] & 63)] }
  prove every k in 0..block_size {
    flags[k]
      == if first + k < entries.size and scan.ids[first + k] < shuffled_ids {
        outcomes[scan.ids[first + k]].flags
      } else {
        revise_flag
      }
  } by {
    prove outcomes[0].is_for(scan.findings[0], verdict)
  }

  blocks[number] = [having(flags, 0), having(flags, 1), having(flags, 2), having(flags, 3)]
  prove every role in 0..role_count {
    every k in 0..block_size { has_bit(blocks[number][role], k) == has_bit(flags[k], role) }
  }

  prove every at in first..min(first + block_size, entries.size) {
    has_bit(flags[at - first], role_count) or readings[at] == final_reading(entries[at], verdict)
  } by {
    outcome_settles_its_entries(outcomes[scan.ids[at]], entries[at], verdict, readings[at])
  }

  prove every at in first..min(first + block_size, entries.size) {
    every role in 0..role_count {
      has_bit(outcomes[scan.ids[at]].flags, role) == has_role(entries[at], verdict, role)
    }
  } by {
    outcome_settles_its_entries(outcomes[scan.ids[at]], entries[at], verdict, readings[at])
  }

  var to_visit = having(flags, role_count)
  spec var from = 0
  while to_visit != 0 {
    invariant 0 <= from <= block_size
    invariant every earlier in 0..number { blocks[earlier] == (old blocks)[earlier] }
    invariant every k in 0..block_size {
      has_bit(to_visit, k) == (k >= from and has_bit(flags[k], role_count))
    }

    invariant is_settled_up_to(first + from, entries, verdict, scan, readings)
    invariant every at in first + from..entries.size { readings[at] == (old readings)[at] }
    invariant every role in 0..role_count {
      every k in 0..block_size {
        has_bit(blocks[number][role], k)
          == if k < from and first + k < entries.size {
            has_bit(outcomes[scan.ids[first + k]].flags, role)
          } else {
            has_bit(flags[k], role)
          }
      }
    }

    decreases block_size - from

    k = take_first(edit to_visit)
    prove every at in first + from..first + k { not has_bit(flags[at - first], role_count) }
    if first + k >= readings.size { break }
    id = scan.ids[first + k]
    outcome = outcomes[id]
    revise(outcome, edit readings[first + k], proof_only(entries[first + k]), verdict)
    if id >= shuffled_ids {
      // The compiler gives `settle` no version for AVX-512 if this loop edits a lone Block.
      spec before = blocks[number]
      for role in 0..role_count {
        blocks[number][role] |= u64((outcome.flags >> role) & 1) << k
      }

      prove every role in 0..role_count {
        blocks[number][role] == before[role] | (u64((outcome.flags >> role) & 1) << k)
      }

      prove every role in 0..role_count {
        every bit in 0..block_size {
          has_bit(blocks[number][role], bit)
            == (has_bit(before[role], bit) or (bit == k and has_bit(outcome.flags, role)))
        }
      }
    }

    spec from = k + 1
  }

  prove every at in first + from..min(first + block_size, entries.size) {
    not has_bit(flags[at - first], role_count)
  }
}

inline fn having(flags: [u8; block_size], flag_number: Size) -> u64 {
  require flag_number < 8
  claim every k in 0..block_size { has_bit(result, k) == has_bit(flags[k], flag_number) }

  flag = u8(1) << flag_number
  masks.bitmask_x64(k => (flags[k] & flag) != 0)
}
