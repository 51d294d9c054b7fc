// The second pass over a source, once its convention has been chosen. It notes which entries prove
// the convention or conflict with it, and revises the few readings that the scan got wrong.

import masks
import ./bits { block_size, take_first }
import ./convention { Part, Reading }
import ./evidence { Evidence, role_count }
import ./parsing { Finding }
import ./ruling { Ruling }
import ./scanner { Scan }
import ./vote { Verdict }

// What becomes of all the entries that have one finding. `flags` has a bit for each of their roles,
// and then one that says whether their readings have to be revised.
data Outcome { ruling: Ruling, flags: u8 }

const revise_flag: u8 = 1 << role_count

fn outcome_of(finding: Finding, verdict: Verdict) -> Outcome {
  match finding {
    :malformed(problem) => Outcome { ruling: :malformed(problem), flags: revise_flag }
    :clue(clue) => {
      decided = ruling.rule(clue, verdict)
      var flags: u8 = if decided.upholds(clue.sign) { 0 } else { revise_flag }
      if decided is :conflict(_) { flags |= u8(1) << evidence.conflict }
      for part in Part.all {
        if ruling.is_proof(clue, verdict.survivors, part) {
          flags |= u8(1) << evidence.proof_of(part)
        }
      }

      Outcome { ruling: decided, flags }
    }
  }
}

// One shuffle finds a block's flags for this many findings. Entries with any later finding are
// visited one by one, like those that are revised.
const shuffled_ids = 63

// `start` is the position in the source of the scan's first entry.
pub simd fn settle(
  scan: Scan,
  verdict: Verdict,
  start: Size,
  edit readings: [Reading],
) -> Evidence {
  outcomes = scan.findings.map(finding => outcome_of(finding, verdict))
  var flags_by_id = [revise_flag; shuffled_ids + 1]
  for id, outcome in outcomes.first_items(shuffled_ids) { flags_by_id[id] = outcome.flags }

  var blocks = List.filled(scan.ids.size / block_size, [u64(0); role_count])
  for number in 0..blocks.size {
    first = number * block_size
    ids = scanner.small_ids(scan.ids, first, shuffled_ids)
    var flags = [u8(0); block_size]
    for k in 0..block_size { flags[k] = flags_by_id[Int(ids[k] & 63)] }
    blocks[number] = [having(flags, 1), having(flags, 2), having(flags, 4), having(flags, 8)]

    var to_visit = having(flags, revise_flag)
    while to_visit != 0 {
      k = take_first(edit to_visit)
      if first + k >= readings.size { break }
      id = scan.ids[first + k]
      outcome = outcomes[id]
      outcome.ruling.revise(edit readings[first + k])
      if id < shuffled_ids { continue }
      for role in 0..role_count {
        blocks[number][role] |= u64((outcome.flags >> role) & 1) << k
      }
    }
  }

  Evidence.new(start, blocks)
}

inline fn having(flags: [u8; block_size], flag: u8) -> u64 {
  masks.bitmask_x64(k => (flags[k] & flag) != 0)
}
