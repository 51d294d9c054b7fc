import random
import ./currencies

// Padding makes an entry too long for the fast path, and changes nothing else.
fn expect_paths_agree(entries: [List<u8>]) {
  padding = " ".repeat(row_size)
  fast = scan_lines(concat([entries.join("\n"), "\n", padding]))
  slow = scan_lines(concat([entries.join("{padding}\n"), padding, "\n", padding]))
  expect fast == slow
}

test "the fast path agrees with the general one on any bytes" (entries: List<List<u8>>) {
  expect_paths_agree(entries)
}

test "they agree at every length, on each side of the fast path's limits" {
  var entries = List<List<u8>>()
  digits = "9876543210".repeat(4)
  for whole in 0..22 {
    for zeros in 0..14 {
      for last in ["0", "1"] {
        entries.push(concat([digits[..whole], ".25", "0".repeat(zeros), last]))
      }
    }
  }

  expect_paths_agree(entries)
}

test "0,125 doesn't borrow the plan for 1,125" {
  expect_paths_agree(["1,125", "0,125", "2,120", "0,120"].map(entry => copy entry.bytes))
}

test "they agree when there are more shapes than plans" {
  var rng = random.new(1), entries = List<List<u8>>()
  for at in 0..max_plans + 200 {
    spaces = " ".repeat(at % 20)
    currency = currencies.names[at / 20]
    for _ in 0..2 {
      entries.push(concat([spaces, currency, "{rng.between(10, 99)},5"]))
    }
  }

  rng.shuffle(edit entries)
  expect_paths_agree(entries)
}
