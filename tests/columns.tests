// Whole columns, with their headings, blank rows and totals.

import amounts { Convention, Settings, Unconverted, read }
import random { Rng }
import ./clients { borrowed, messy_source, pick }
import ./matching { expect_match }
import ./outcome { outcome_of }

fn any_settings(edit rng: Rng, size: Size) -> Settings {
  Settings {
    skip_positions: List.filled_by(rng.below(size / 2 + 2), _ => rng.between(-1, size)),
    skip_blanks: rng.chance(0.5),
  }
}

fn any_blank(edit rng: Rng) -> Text {
  pick<Text>(edit rng, ["", "", " ", "\t", "\u{a0}", " ".repeat(rng.below(80))])
}

fn messy_column(edit rng: Rng, size: Size) -> List<Text> {
  messy_source(edit rng, size)
    .map(entry => if rng.chance(0.2) { any_blank(edit rng) } else { entry })
}

test "a skipped entry keeps its place, and odd positions are ignored" {
  settings = Settings { skip_positions: [2, 0, 2, 4, -1, Int.min_value(), Int.max_value()] }
  report = read(["2026", "1.50", "Subtotal", "2.50"], settings: settings)
  expect report.readings == [:skipped, :cents(150), :skipped, :cents(250)]
  expect report.all_cents() == [150, 250]
  expect "{report.readings[0]}" == "skipped"
  expect read([], settings: settings).readings.is_empty()
  expect read(["2026", "n/a"], settings: settings).all_cents() fails Unconverted { position: 1, .. }
}

test "a skipped entry has no vote, and is no proof or conflict" {
  report = read(["$3.50-", "1,50", "2,50", "1.234"], settings: Settings { skip_positions: [0] })
  expect report.all_cents() == [150, 250, 123_400]
  expect report.convention == read(["1,50", "2,50", "1.234"]).convention
  expect report.proofs(:format) == [1, 2, 3] and report.proofs(:currency).is_empty()
  expect report.conflicts().is_empty()
}

test "only blank entries are skipped as blanks" {
  settings = Settings { skip_blanks: true }
  blank = each("", " \t\r", "\u{a0}\u{202f}", " ".repeat(200), "\u{a0}".repeat(200))
  expect read([blank, "5", "$", "\0", blank], settings: settings).readings
    == [:skipped, :cents(500), :unreadable(:no_digits), :unreadable(:no_digits), :skipped]
  expect amounts.read_lines("\r\n5\r\n{blank}\r\n", settings: settings).readings
    == [:skipped, :cents(500), :skipped]
}

test "what a skipped entry holds changes no answer" (seed: Int, known: Convention) {
  var rng = random.new(seed)
  var entries = messy_column(edit rng, rng.below(10))
  settings = any_settings(edit rng, entries.size)
  before = outcome_of(read(borrowed(entries), known, settings))
  for at, other in messy_column(edit rng, entries.size) {
    if settings.skip_positions.has(at) { entries[at] = other }
  }

  expect outcome_of(read(borrowed(entries), known, settings)) == before
}

test "a messy column matches the plain parser" (seed: Int, known: Convention) {
  var rng = random.new(seed)
  entries = messy_column(edit rng, rng.below(20))
  settings = any_settings(edit rng, entries.size)
  expect_match(borrowed(entries), Convention {}, settings)
  expect_match(borrowed(entries), known, settings)
}

test "a column that's cut into pieces matches the plain parser" {
  set_time_limit(120s)
  size = each(1500, 1501, 5000)
  var rng = random.new(size)
  entries = messy_column(edit rng, size)
  expect_match(borrowed(entries), Convention {}, any_settings(edit rng, size))
}

test "the one entry that would settle a source can be skipped in any piece" {
  position = each(0, 400, 401, 1599)
  var entries = List<Str>.filled(1600, "1,230")
  entries[position] = "0.50"
  expect_match(entries, Convention {}, Settings { skip_positions: [position, position] })
}
