// The wrong figures that README.md lists as limits, and what a caller can do about each.

import amounts { Convention, Settings, read, read_lines }

const with_dashes = Settings { dashes_are_zeros: true }
const with_total = Settings { total: :last_entry }
const with_blanks = Settings { ..with_total, skip_blanks: true }

test "a report's convention is trusted if it's given as known" {
  entries: List<Str> = ["1,000", "2,500", "12,50"]
  report = read(entries)
  expect report.readings == [:doubtful(:format), :doubtful(:format), :cents(1250)]
  expect read(entries, report.convention).all_cents() == [100, 250, 1250]
  expect read(["Fr. –.50"], read(["Fr. –.50"]).convention).all_cents() == [-50]
}

// The wrong sign.

test "a dash for no francs may be taken for a minus" {
  expect read(["–.50", "0.50"], Convention { negatives: [:leading_minus] }).all_cents() == [-50, 50]
  expect read(["Fr. – .50", "Fr. 0.50"]).all_cents() == [-50, 50]
}

test "so may a dash for no centimes" {
  expect read(["50 Fr. –", "50 Fr."]).all_cents() == [-5000, 5000]
  expect read(["50 Fr. –"], Convention { negatives: [:leading_minus] }).conflicts() == [0]
}

test "a minus after the decimal mark may be taken for no cents" {
  expect read(["12.-"], settings: with_dashes).all_cents() == [1200]
  expect read(["12.-", "12.00-"], Convention { negatives: [:trailing_minus] }, with_dashes).readings
    == [:doubtful(:negative), :cents(-1200)]
}

// The wrong size.

test "a stray entry can turn three places into thousands" {
  expect read(["1.250", "12,50"]).all_cents() == [125_000, 1250]
  expect read(["1.250", "12,50"], Convention { formats: [:comma_point] }).readings
    == [:cents(125), :conflict(:format)]
}

test "millions are read once their apostrophe is rewritten" {
  expect read(["1.500.000"]).all_cents() == [150_000_000]
}

test "a point before the first digit may be given the wrong meaning" {
  expect read(["₹ .500", "₹500"]).all_cents() == [50, 50_000]
  expect read(["CR.50", "CR12.50", "CR 0.50"]).all_cents() == [-5000, -1250, -50]
}

test "Cr is never crore" {
  expect read(["₹1.50 Cr", "₹1,50,00,000"]).all_cents() == [-150, 1_500_000_000]
}

// The wrong rows.

test "a last item that's the sum of the others is taken for an empty total" {
  entries: List<Str> = ["100.00", "250.00", "350.00", ""]
  expect read(entries, settings: with_blanks).sum() == 35_000
  expect read(entries, settings: with_total).check() == :unchecked(:no_value(3))
  expect read(entries, settings: Settings { skip_blanks: true, total: :cents(70_000) }).check()
    == :agrees
}

test "the last item is taken for a total that has no row" {
  report = read_lines("100.00\n250.00\n75.00\n", settings: with_blanks)
  expect report.sum() == 35_000 and report.check() is :differs(_)
}
