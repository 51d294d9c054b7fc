// Whole columns, with their headings, blank rows and totals.

import amounts {
  Convention, Difference, Settings, SumTooLarge, TotalMayBeMissing, Unconverted, read,
}
import random { Rng }
import ./helpers/compare { expect_match }
import ./helpers/made_up { borrowed, messy_source, pick }
import ./outcome { outcome_of }

const with_total = Settings { total: :last_entry }
const with_blanks = Settings { ..with_total, skip_blanks: true }
const largest = "92233720368547758.07"

fn any_settings(edit rng: Rng, size: Size) -> Settings {
  Settings {
    skip_positions: List.filled_by(rng.below(size / 2 + 2), _ => rng.between(-1, size)),
    skip_blanks: rng.chance(0.5),
    dashes_are_zeros: rng.chance(0.7),
    total: pick<amounts.StatedTotal?>(edit rng, [none, :last_entry, :cents(0)]),
    figures_are_in_cents: rng.chance(0.5),
  }
}

fn any_blank(edit rng: Rng) -> Text {
  pick<Text>(edit rng, ["", "", " ", "\t", "\u{a0}", " ".repeat(rng.below(80))])
}

fn any_dash(edit rng: Rng) -> Text { pick<Text>(edit rng, ["-", "-", "–", "\u{2212}", "—"]) }

fn any_zero(edit rng: Rng) -> Text {
  currency = pick<Text>(edit rng, ["", "$", "€", "kr."])
  zero = pick<Text>(edit rng, ["-", "-.-", "-,-"]).replace("-", any_dash(edit rng))
  gap = any_blank(edit rng)
  if rng.chance(0.5) { "{currency}{gap}{zero}" } else { "{zero}{gap}{currency}" }
}

// Puts dashes after the last digit, or in place of the cents.
fn with_dashes(edit rng: Rng, entry: Str) -> Text {
  end = 1 + (entry.bytes.find_last_where(byte => byte.is_digit()) else return entry)
  dashes = any_dash(edit rng).repeat(pick(edit rng, [1, 1, 1, 2, 3]))
  if entry.get(end - 3) is some('.' | ',') { return "{entry[..end - 2]}{dashes}{entry[end..]}" }
  "{entry[..end]}{pick<Text>(edit rng, [".", ",", "/"])}{dashes}{entry[end..]}"
}

fn messy_column(edit rng: Rng, size: Size) -> List<Text> {
  messy_source(edit rng, size).map(entry => match rng.below(6) {
    0 => any_blank(edit rng)
    1 => any_zero(edit rng)
    2 => with_dashes(edit rng, entry)
    else => entry
  })
}

const spreadsheet: List<Text> = [
  "Amount", "2026", " $ 1,250.00 ", " $ (310.40)", " $ -   ", "", " $ 939.60 ", "",
]

const all_four = Settings {
  skip_positions: [1, 0, 1, 99],
  skip_blanks: true,
  dashes_are_zeros: true,
  total: :last_entry,
}

test "a spreadsheet's column agrees with its total" {
  report = read(borrowed(spreadsheet), settings: all_four)
  expect report.readings == [
    :skipped,
    :skipped,
    :cents(125_000),
    :cents(-31_040),
    :cents(0),
    :skipped,
    :cents(93_960),
    :skipped,
  ]
  expect report.all_cents() == [125_000, -31_040, 0]
  expect report.sum() == 93_960 and report.check() == :agrees
  expect report.proofs(:currency) == [2, 3, 4, 6]
  expect_match(borrowed(spreadsheet), settings: all_four)
}

test "it can't be checked while its dash or its blank is unreadable" {
  (settings, first) = each(
    (
      Settings { ..all_four, dashes_are_zeros: false },
      Unconverted { position: 4, reading: :unreadable(:no_digits) },
    ),
    (
      Settings { ..all_four, skip_blanks: false },
      Unconverted { position: 5, reading: :unreadable(:blank) },
    ),
  )
  column = outcome_of(read(borrowed(spreadsheet), settings: settings)).column
  expect column.values == :unconverted(first) and column.sum == :unconverted(first)
  expect column.check == :unchecked(:no_value(first.position))
}

test "a skipped entry keeps its place, and odd positions are ignored" {
  settings = Settings { skip_positions: [2, 0, 2, 4, -1, Int.min_value(), Int.max_value()] }
  report = read(["2026", "1.50", "Subtotal", "2.50"], settings: settings)
  expect report.readings == [:skipped, :cents(150), :skipped, :cents(250)]
  expect report.all_cents() == [150, 250]
  expect "{report.readings[0]}" == "skipped"
  expect read([], settings: settings).readings.is_empty()
  expect read(["2026", "n/a"], settings: settings).all_cents() fails Unconverted { position: 1, .. }
}

test "a skipped entry has no vote, and is no proof or conflict" {
  report = read(["$3.50-", "1,50", "2,50", "1.234"], settings: Settings { skip_positions: [0] })
  expect report.all_cents() == [150, 250, 123_400]
  expect report.convention == read(["1,50", "2,50", "1.234"]).convention
  expect report.proofs(:format) == [1, 2, 3] and report.proofs(:currency).is_empty()
  expect report.conflicts().is_empty()
}

test "only blank entries are skipped as blanks" {
  settings = Settings { skip_blanks: true }
  blank = each("", " \t\r", "\u{a0}\u{202f}", " ".repeat(200), "\u{a0}".repeat(200))
  expect read([blank, "5", "$", "\0", blank], settings: settings).readings
    == [:skipped, :cents(500), :unreadable(:no_digits), :unreadable(:no_digits), :skipped]
  expect amounts.read_lines("\r\n5\r\n{blank}\r\n", settings: settings).readings
    == [:skipped, :cents(500), :skipped]
}

test "the total votes, and isn't an item" {
  report = read(["$1,250", "$300", "$1,550.00"], settings: with_total)
  expect report.readings == [:cents(125_000), :cents(30_000), :cents(155_000)]
  expect report.all_cents() == [125_000, 30_000] and report.check() == :agrees

  given = read(["$1,250", "$300"], settings: Settings { total: :cents(155_000) })
  expect given.readings == [:doubtful(:format), :cents(30_000)]
  expect given.check() == :unchecked(:no_value(0))
}

test "a column that's out by a cent differs" {
  expect read(["1.00", "2.00", "3.01"], settings: with_total).check()
    == :differs(Difference { sum: 300, total: 301 })
  expect read(["-{largest}"], settings: Settings { total: :cents(Int.min_value()) }).check()
    == :differs(Difference { sum: -Int.max_value(), total: Int.min_value() })
}

test "a running sum may go beyond the largest amount" {
  var entries: List<Str> = [largest, "0.01", "-0.02"]
  entries.swap(0, each(0..3))
  entries.swap(1, each(1..3))
  expect read(entries).sum() == 9_223_372_036_854_775_806
  expect read(entries).check() == :unchecked(:no_total)
}

test "the final sum may not, either way" {
  sign = each("", "-")
  report = read(["{sign}{largest}", "{sign}0.01"], settings: Settings { total: :cents(0) })
  expect report.all_cents().size == 2
  expect report.sum() fails SumTooLarge {}
  expect report.check() == :unchecked(:sum_too_large)
  expect read(["{sign}{largest}", "{sign}{largest}"], settings: with_total).check() == :agrees
}

test "a total with no value stops the check, but not the sum" {
  report = read(["5.00", "n/a"], settings: with_total)
  expect report.all_cents() == [500] and report.sum() == 500
  expect report.check() == :unchecked(:no_value(1))
}

test "an empty total stops the values and the sum, but not the readings or the check" {
  report = read(["100.00", "250.00", "75.00", ""], settings: with_blanks)
  expect report.readings == [:cents(10_000), :cents(25_000), :cents(7500), :skipped]
  expect report.check() == :differs(Difference { sum: 35_000, total: 7500 })
  expect report.all_cents() fails TotalMayBeMissing { position: 2 }
  expect report.sum() fails TotalMayBeMissing { position: 2 }
}

test "so does one below an entry with no value" {
  report = read(["100.00", "250.00", "n/a", ""], settings: with_blanks)
  expect report.check() == :unchecked(:no_value(2))
  expect report.all_cents() fails TotalMayBeMissing { position: 2 }
  expect report.sum() fails TotalMayBeMissing { position: 2 }
}

test "a total above a blank may be a dash, or a fraction of a cent" {
  settings = Settings { ..with_blanks, dashes_are_zeros: true, figures_are_in_cents: true }
  agreeing = read(["500", "-500", "-", ""], settings: settings)
  expect agreeing.check() == :agrees
  expect agreeing.all_cents() == [500, -500] and agreeing.sum() == 0

  differing = read(["1200", "300", "-", ""], settings: settings)
  expect differing.check() == :differs(Difference { sum: 1500, total: 0 })

  unchecked = read(["1200", "300", "1500.50", ""], settings: settings)
  expect unchecked.readings[2] == :unreadable(:fraction_of_cent)
  expect unchecked.check() == :unchecked(:no_value(2))

  for report in [differing, unchecked] {
    expect report.all_cents() fails TotalMayBeMissing { position: 2 }
    expect report.sum() fails TotalMayBeMissing { position: 2 }
  }
}

test "an item with no value comes before an empty total" {
  report = read(["n/a", "250.00", "75.00", ""], settings: with_blanks)
  expect report.all_cents() fails Unconverted { position: 0, .. }
  expect report.sum() fails Unconverted { position: 0, .. }
}

test "so does a sum that's too large, though the values still fail for the total" {
  report = read([largest, "1", "5", ""], settings: with_blanks)
  expect report.sum() fails SumTooLarge {}
  expect report.all_cents() fails TotalMayBeMissing { position: 2 }
}

test "the failure says that the total may be missing" {
  expect "{TotalMayBeMissing { position: 2 }}"
    == "the total may be missing: the entry at position 2 was taken for it"
}

test "every short column with blanks and listed positions matches the plain parser" {
  cells = ["5", "10", "n/a", ""]
  entries: List<Str> = [each(cells), each(cells), each(cells), each(cells)]
  skips: List<List<Int>> = [[], [3], [2], [3, 2, 3], [1, 4]]
  for skip_positions in skips {
    expect_match(entries, settings: Settings { ..with_blanks, skip_positions })
  }
}

test "a blank is no empty total unless an entry was taken for the total" {
  given = Settings { skip_blanks: true, total: each<amounts.StatedTotal?>(none, :cents(1)) }
  expect read(["5", ""], settings: given).all_cents() == [500]
  expect read(["", ""], settings: with_blanks).sum() == 0
}

test "an empty total is found in any piece, however many listed rows follow it" {
  position = each(1, 400, 401, 1599)
  var entries = List<Str>.filled(1600, "7")
  entries[position] = ""
  skip_positions = List.filled_by(1599 - position, at => position + 1 + at)
  expect read(entries, settings: Settings { ..with_blanks, skip_positions })
    .sum() fails TotalMayBeMissing { position: position - 1 }
}

test "a blank is no empty total if the column agrees, or it's above the total, or it's listed" {
  agreeing = read(["100.00", "250.00", "350.00", "", ""], settings: with_blanks)
  above = read(["100.00", "", "250.00", "75.00"], settings: with_blanks)
  listed = read(["100.00", "250.00", "75.00", ""], settings: Settings {
    ..with_blanks,
    skip_positions: [3],
  })

  expect agreeing.check() == :agrees and above.check() is :differs(_)
  for report in [agreeing, above, listed] {
    expect report.all_cents() == [10_000, 25_000] and report.sum() == 35_000
  }
}

test "a column with no items adds up to 0" {
  report = read(["5.00", "n/a"], settings: Settings { ..with_total, skip_positions: [0, 1] })
  expect report.all_cents().is_empty() and report.sum() == 0
  expect report.check() == :unchecked(:no_total)
  expect read(["0"], settings: with_total).check() == :agrees
  expect read([], settings: Settings { total: :cents(0) }).check() == :agrees
}

test "the check gives the first reason that applies" {
  expect read(["n/a"]).check() == :unchecked(:no_total)
  expect read(["5", "?", "n/a"], settings: with_total).check() == :unchecked(:no_value(1))
  expect read([largest, "1", "n/a"], settings: with_total).check() == :unchecked(:no_value(2))
  expect read([largest, "1", "n/a"]).sum() fails Unconverted { position: 2, .. }
}

test "what a skipped entry holds changes no answer" (seed: Int, known: Convention) {
  var rng = random.new(seed)
  var entries = messy_column(edit rng, rng.below(10))
  settings = any_settings(edit rng, entries.size)
  before = outcome_of(read(borrowed(entries), known, settings))
  for at, other in messy_column(edit rng, entries.size) {
    if settings.skip_positions.has(at) { entries[at] = other }
  }

  expect outcome_of(read(borrowed(entries), known, settings)) == before
}

test "a messy column matches the plain parser" (seed: Int, known: Convention) {
  var rng = random.new(seed)
  entries = messy_column(edit rng, rng.below(20))
  settings = any_settings(edit rng, entries.size)
  expect_match(borrowed(entries), Convention {}, settings)
  expect_match(borrowed(entries), known, settings)
}

test "a column that's cut into pieces matches the plain parser" {
  set_time_limit(120s)
  size = each(1500, 1501, 5000)
  var rng = random.new(size)
  entries = messy_column(edit rng, size)
  settings = Settings { ..any_settings(edit rng, size), figures_are_in_cents: each(false, true) }
  expect_match(borrowed(entries), Convention {}, settings)
}

test "the one entry that would settle a source can be skipped in any piece" {
  position = each(0, 400, 401, 1599)
  var entries = List<Str>.filled(1600, "1,230")
  entries[position] = "0.50"
  expect_match(entries, Convention {}, Settings { skip_positions: [position, position] })
}
