import random
import ./currencies

// A malformed entry's reading means nothing, so it's left out.
fn outcome(finding: Finding, reading: Reading) -> (Finding, Reading?) {
  (finding, if finding is :clue(_) { some(reading) } else { none })
}

fn Scan.outcomes(self, readings: [Reading]) -> List<(Finding, Reading?)> {
  List.filled_by(readings.size, at => outcome(@findings[@ids[at]], readings[at]))
}

fn expect_paths_agree(entries: [List<u8>], dashes: Dashes = :never_zeros) {
  text = concat([entries.join("\n"), "\n", " ".repeat(row_size)])
  var general = Catalog.new(dashes)
  expected = text.split('\n').map(line => {
    (id, reading) = general.read_without_plan(line)
    outcome(general.findings[id], reading)
  })

  var readings = List.filled(expected.size, Reading.cents(0))
  expect scan_lines(Index.new(text, 1), 0, dashes, edit readings).outcomes(readings) == expected

  texts = (text.utf8() else return).split('\n').list()
  readings.fill(:cents(0))
  expect scan_entries(texts, dashes, edit readings).outcomes(readings) == expected
}

test "the fast path agrees with the general one on any bytes" (entries: List<List<u8>>) {
  for dashes in Dashes.all { expect_paths_agree(entries, dashes) }
}

test "they agree at every length, on each side of the fast path's limits" {
  var entries = List<List<u8>>()
  digits = "9876543210".repeat(4)
  for whole in 0..22 {
    for zeros in 0..14 {
      for last in ["0", "1"] {
        entries.push(concat([digits[..whole], ".25", "0".repeat(zeros), last]))
      }
    }
  }

  expect_paths_agree(entries)
}

test "0,125 doesn't borrow the plan for 1,125" {
  expect_paths_agree(["1,125", "0,125", "2,120", "0,120"].map(entry => copy entry.bytes).repeat(20))
}

test "they agree on each side of a row's size" {
  var entries = List<List<u8>>()
  for width in row_size - 12..row_size + 4 {
    gap = " ".repeat(width)
    for entry in ["{gap}1,50", "1,50{gap}", "${gap}1,50", "1,50{gap}-", "1,50{gap}7"] {
      entries.grow_by(3, copy entry.bytes)
    }
  }

  expect_paths_agree(entries.repeat(2))
}

test "an entry that's one byte away from a known shape doesn't borrow its plan" {
  usual = copy each("1,234.50", "(€0,120)", " 12.500 CR").bytes
  for at in 0..=usual.size {
    var entries = List.filled(first_batch_size, usual)
    for byte in 0..256 {
      entries.push(concat([usual[..at], [u8(byte)], usual[min(at + 1, usual.size)..]]))
    }

    expect_paths_agree(entries)
  }
}

test "they agree when there are more shapes than plans" {
  var rng = random.new(1), entries = List<List<u8>>()
  for at in 0..2 * catalog.max_plans + 200 {
    spaces = " ".repeat(at % 20)
    currency = currencies.names[at / 20]
    for _ in 0..2 {
      entries.push(concat([spaces, currency, "{rng.between(10, 99)},5"]))
    }
  }

  rng.shuffle(edit entries)
  expect_paths_agree(entries)
}

test "every id is counted, whether it's common or rare" {
  (common, rare) = (FindingId(common_ids - 1), FindingId(common_ids))
  ids = List.filled(300 * block_size, common) + [rare, 1, rare]
  scan = Scan.new(ids, List.filled(common_ids + 1, Finding.skipped))
  expect [scan.counts[1], scan.counts[common], scan.counts[rare]] == [1, 300 * block_size, 2]
}
