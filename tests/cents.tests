// Sources whose figures are in cents.

import amounts { Convention, Difference, Report, Settings, SumTooLarge, Unconverted }
import ./helpers/compare { expect_match }

const in_cents = Settings { figures_are_in_cents: true }
const largest = "92233720368547758"

fn read_in_cents(entries: [Str], known: Convention = Convention {}) -> Report {
  amounts.read(entries, known, in_cents)
}

test "figures count cents only on request" {
  entries: List<Str> = ["123450", "-8710", "5", "0"]
  expect read_in_cents(entries).all_cents() == [123_450, -8710, 5, 0]
  expect read_in_cents(entries).sum() == 114_745
  expect amounts.read(entries).all_cents() == [12_345_000, -871_000, 500, 0]
}

test "a total in the column is in cents too" {
  report = amounts.read_lines("0000123450\n0000008710-\n0000114740\n", settings: Settings {
    ..in_cents,
    total: :last_entry,
  })

  expect report.readings == [:cents(123_450), :cents(-8710), :cents(114_740)]
  expect report.all_cents() == [123_450, -8710] and report.sum() == 114_740
  expect report.check() == :agrees
}

test "grouping marks are read as usual" {
  expect read_in_cents(["1,234,567", "2,500", "(99)"]).all_cents() == [1_234_567, 2500, -99]
  expect read_in_cents(["2,500"]).readings == [:doubtful(:format)]
  expect read_in_cents(["2,500"], Convention { formats: [:comma_point] }).all_cents() == [2500]
}

test "it works with the other settings, and a given total is taken as it is" {
  entries: List<Str> = ["2026", "1999 EUR", "", "-", "501 EUR"]
  settings = Settings {
    ..in_cents,
    skip_positions: [0],
    skip_blanks: true,
    dashes_are_zeros: true,
    total: :cents(2500),
  }

  report = amounts.read(entries, settings: settings)
  expect report.readings == [:skipped, :cents(1999), :skipped, :cents(0), :cents(501)]
  expect report.check() == :agrees
  expect amounts.read(entries, settings: Settings { ..settings, total: :cents(250_000) }).check()
    == :differs(Difference { sum: 2500, total: 250_000 })
}

test "an entry with no value is just the same" {
  settings = Settings { ..in_cents, total: :cents(0) }
  report = amounts.read(["500 CR", "200 DR", "n/a", "-5"], settings: settings)
  expect report.readings
    == [:cents(-500), :cents(200), :unreadable(:no_digits), :conflict(:negative)]
  expect report.all_cents() fails Unconverted { position: 2, .. }
  expect report.sum() fails Unconverted { position: 2, .. }
  expect report.check() == :unchecked(:no_value(2))
  expect report.conflicts() == [3]
}

test "a fraction of a cent isn't rounded, and still votes" {
  report = read_in_cents([each("12.50", "-12.01", "0.99", "-0.01"), "2,500"])
  expect report.readings == [:unreadable(:fraction_of_cent), :cents(2500)]
  expect report.proofs(:format) == [0, 1]
  expect report.sum() fails Unconverted { position: 0, .. }
}

test "zeros and dashes after the decimal mark are no fraction" {
  settings = Settings { ..in_cents, dashes_are_zeros: true }
  entry = each("12.00", "12,0", "12.0000", "12,-", "12/-")
  expect amounts.read([entry], settings: settings).all_cents() == [12]
  expect read_in_cents(["2,000", "2,500"], Convention { formats: [:point_comma] }).readings
    == [:cents(2), :unreadable(:fraction_of_cent)]
}

test "a figure that's too large without the setting is too large with it" {
  entries: List<Str> = [largest, "-{largest}", "92233720368547759", "92233720368547759.50"]
  expect read_in_cents(entries).readings == [
    :cents(92_233_720_368_547_758),
    :cents(-92_233_720_368_547_758),
    :unreadable(:too_large),
    :unreadable(:too_large),
  ]
  expect_match(entries, settings: in_cents)
}

test "a sum is too large only if that of the new values is" {
  expect read_in_cents(List<Str>.filled(100, largest)).sum() == 9_223_372_036_854_775_800
  expect read_in_cents(List<Str>.filled(101, largest)).sum() fails SumTooLarge {}
}

// The readings are scaled down 4,096 at a time.
test "every entry of a long source is scaled down once" {
  size = each(4095, 4096, 4097, 8193)
  text = List.filled_by(size, at => "{(at + 1) * 100}\n").join("")
  expect amounts.read_lines(text, settings: in_cents).all_cents()
    == List.filled_by(size, at => (at + 1) * 100)
}
