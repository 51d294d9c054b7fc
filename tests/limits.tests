// The wrong figures that README.md lists as limits, and what a caller can do about each.

import amounts { Convention, Negative, Settings, read, read_lines }

const comma_point = Convention { formats: [:comma_point] }
const in_dollars = Convention { currencies: ["$"] }

const with_dashes = Settings { dashes_are_zeros: true }
const in_cents = Settings { figures_are_in_cents: true }
const with_total = Settings { total: :last_entry }
const with_blanks = Settings { ..with_total, skip_blanks: true }

test "a report's convention is trusted if it's given as known" {
  entries: List<Str> = ["1,000", "2,500", "12,50"]
  report = read(entries)
  expect report.readings == [:doubtful(:format), :doubtful(:format), :cents(1250)]
  expect read(entries, report.convention).all_cents() == [100, 250, 1250]
  expect read(["Fr. –.50"], read(["Fr. –.50"]).convention).all_cents() == [-50]
}

// The wrong sign.

test "CR and DR are a ledger's, unless DR is known to be the negative" {
  statement: List<Str> = ["100.00 CR", "45.50 DR"]
  expect read(statement).all_cents() == [-10_000, 4550]
  expect read(statement, Convention { negatives: [:debit] }).all_cents() == [10_000, -4550]
}

test "with DR as the negative, a card statement's payment is added to its charges" {
  entries: List<Str> = ["120.00", "45.50", "100.00 CR"]
  as_ledger = read(entries, Convention { negatives: each<List<Negative>>([], [:credit]) })
  expect as_ledger.all_cents() == [12_000, 4550, -10_000] and as_ledger.sum() == 6550

  as_bank = read(entries, Convention { negatives: [:debit] })
  expect as_bank.all_cents() == [12_000, 4550, 10_000] and as_bank.sum() == 26_550
}

test "amounts with no sign are positive, even beside one with a plus" {
  expect read(["+500.00", "12.50"]).all_cents() == [50_000, 1250]
  expect read(["+500.00", "-12.50"]).all_cents() == [50_000, -1250]
}

test "a mainframe's final R is rand" {
  entries: List<Str> = ["0000123450", "000000871R"]
  report = read(entries, settings: in_cents)
  expect report.all_cents() == [123_450, 871] and report.convention.currencies == ["R"]
  expect read(entries, in_dollars, in_cents).readings == [:cents(123_450), :conflict(:currency)]
  expect read(["-8719"], settings: in_cents).all_cents() == [-8719]
}

test "a dash for no francs may be taken for a minus" {
  expect read(["–.50", "0.50"], Convention { negatives: [:leading_minus] }).all_cents() == [-50, 50]
  expect read(["Fr. – .50", "Fr. 0.50"]).all_cents() == [-50, 50]
}

test "so may a dash for no centimes" {
  expect read([each("50 Fr. –", "50 Fr–"), "50"]).all_cents() == [-5000, 5000]
  expect read(["50 Fr. –", "50 Fr."]).all_cents() == [-5000, 5000]
  expect read(["50 Fr. –"], Convention { negatives: [:leading_minus] }).conflicts() == [0]
}

test "so may one that only closes or opens a figure" {
  expect read([each("¥500-", "Rs.-500/-")], settings: with_dashes).all_cents() == [-50_000]
  expect read([each("¥500", "Rs.500/-")], settings: with_dashes).all_cents() == [50_000]
  expect read(["¥500-"], Convention { negatives: [:leading_minus] }, with_dashes).readings
    == [:conflict(:negative)]
}

test "a minus after the decimal mark may be taken for no cents" {
  expect read(["12.-"], settings: with_dashes).all_cents() == [1200]
  expect read(["12.-", "12.00-"], Convention { negatives: [:trailing_minus] }, with_dashes).readings
    == [:doubtful(:negative), :cents(-1200)]
}

// The wrong size.

test "a stray entry can turn three places into thousands" {
  expect read(["1.250", "12,50"]).all_cents() == [125_000, 1250]
  expect read(["1.250", "12,50"], comma_point).readings == [:cents(125), :conflict(:format)]
}

test "thousands that no format would group that way have three places" {
  (entry, cents) = each(("0001,000", 100), ("1500,000", 150_000), ("1 500.000", 150_000))
  expect read([entry]).all_cents() == [cents]
  expect read([entry], comma_point).readings == [:conflict(:format)]
  expect read(["001,000"]).readings == [:doubtful(:format)]
  expect read(["0001000", "1500000"]).all_cents() == [100_000, 150_000_000]
}

test "a known format that's out of date turns thousands into three places" {
  entries: List<Str> = ["1.000", "2.500", "1.234,50"]
  expect read(entries).all_cents() == [100_000, 250_000, 123_450]
  expect read(entries, comma_point).readings == [:cents(100), :cents(250), :conflict(:format)]

  // Round figures alone leave no conflict to warn of it.
  expect read(entries[..2], comma_point).all_cents() == [100, 250]
  expect read(entries[..2]).readings == [:doubtful(:format), :doubtful(:format)]
}

test "millions with an apostrophe shrink once a format that they fit is known" {
  expect read(["1'500.000"], Convention { formats: [:apostrophe_point] }).all_cents() == [150_000]
  expect read(["1.500.000"]).all_cents() == [150_000_000]
}

test "a point before the first digit may be given the wrong meaning" {
  expect read([each("€.500", "৳.500")]).all_cents() == [50]
  expect read(["₹ .500", "₹500"]).all_cents() == [50, 50_000]
  expect read(["CR.50", "CR12.50", "CR 0.50"]).all_cents() == [-5000, -1250, -50]
}

test "Cr is never crore" {
  expect read(["₹1.50 Cr", "₹1,50,00,000"]).all_cents() == [-150, 1_500_000_000]
}

// The wrong unit.

test "only the setting says whether figures are in cents" {
  expect read(["123450"]).all_cents() == [12_345_000]
  expect read(["123450", "12.00", "1200"], settings: in_cents).all_cents() == [123_450, 12, 1200]
}

test "a cent is a hundredth of a dinar or a yen too" {
  expect read(["KWD 1250"], settings: in_cents).all_cents() == [1250]
  expect read(["JPY 500"], settings: in_cents).all_cents() == [500]
  expect read(["JPY 500"]).all_cents() == [50_000]
}

// The wrong rows.

test "headings are amounts unless they're skipped" {
  entries: List<Str> = ["TOP 10", "(1)", "5.00"]
  report = read(entries)
  expect report.all_cents() == [1000, -100, 500] and report.convention.currencies == ["TOP"]
  expect read(entries, in_dollars).readings == [:conflict(:currency), :cents(-100), :cents(500)]
  expect read(["ALL 2026"]).all_cents() == [202_600]

  skipped = read(entries, settings: Settings { skip_positions: [0, 1] })
  expect skipped.sum() == 500 and skipped.convention.currencies.is_empty()
}

test "a last item that's the sum of the others is taken for an empty total" {
  entries: List<Str> = ["100.00", "250.00", "350.00", ""]
  expect read(entries, settings: with_blanks).sum() == 35_000
  expect read(entries, settings: with_total).check() == :unchecked(:no_value(3))
  expect read(entries, settings: Settings { skip_blanks: true, total: :cents(70_000) }).check()
    == :agrees
}

test "the last item is taken for a total that has no row" {
  report = read_lines("100.00\n250.00\n75.00\n", settings: with_blanks)
  expect report.sum() == 35_000 and report.check() is :differs(_)
}
