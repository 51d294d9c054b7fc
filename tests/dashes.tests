// Dashes that stand for zeros.

import amounts { Convention, Difference, Report, Settings }
import ../reader/currencies
import ./helpers/compare { expect_match }
import ./outcome { outcome_of }

const with_dashes = Settings { dashes_are_zeros: true }
const dashes: List<Text> = ["-", "\u{2013}", "\u{2212}", "\u{2014}"]

fn read_with_dashes(entries: [Str], known: Convention = Convention {}) -> Report {
  amounts.read(entries, known, with_dashes)
}

test "a dash with any currency reads and votes as 0 does" {
  zero = each("-", "-.-", "-,-", "–.-").replace("-", each(dashes))
  for name in currencies.names + [""] {
    expect outcome_of(read_with_dashes([
      "{name}{zero}",
      "{zero}{name}",
      " {name}\u{a0}{zero}\t",
      "1,234",
    ])) == outcome_of(amounts.read(["{name}0", "0{name}", "{name} 0", "1,234"]))
  }
}

test "a dash with anything else isn't zero" {
  entry = each(
    "--",
    "---",
    "- -",
    "(-)",
    "- CR",
    "+-",
    "$.-",
    ",-",
    "-.",
    "-.--",
    "-/-",
    "$-€",
    "n-a",
    "U-SD",
    "$",
  )
  for dash in dashes {
    expect read_with_dashes([entry.replace("-", dash)]).readings == [:unreadable(:no_digits)]
  }
}

test "a German column with dashes for cents differs from its total" {
  entries: List<Str> = ["1.234,-", "2.500", "-45,-- €", "12,—", "–,–"]
  report = amounts.read(entries, settings: Settings { ..with_dashes, total: :cents(370_000) })
  expect report.all_cents() == [123_400, 250_000, -4500, 1200, 0]
  expect report.check() == :differs(Difference { sum: 370_100, total: 370_000 })
}

test "an Indian column with slashes agrees with its total" {
  entries: List<Str> = ["Rs. 5,000/-", "Rs. 1,20,000/-", "Rs. 1,25,000/-"]
  report = amounts.read(entries, settings: Settings { ..with_dashes, total: :last_entry })
  expect report.readings == [:cents(500_000), :cents(12_000_000), :cents(12_500_000)]
  expect report.check() == :agrees and report.convention.formats == [:indian]
}

test "a dash for cents is in doubt where a minus may trail" {
  entries: List<Str> = ["12,-", "87,10-", "-"]
  expect read_with_dashes(entries).readings == [:doubtful(:negative), :cents(-8710), :cents(0)]
  expect read_with_dashes(entries, Convention { negatives: [:leading_minus] }).readings
    == [:cents(1200), :conflict(:negative), :cents(0)]
  expect read_with_dashes(["12,-"], Convention { negatives: [:trailing_minus] }).readings
    == [:doubtful(:negative)]
  expect read_with_dashes(entries).proofs(:negative) == [1]
}

test "so are an em dash and two dashes, and a slash takes only one" {
  expect read_with_dashes(["12,—", "12,--", "87,10-", "5,000/--"]).readings
    == [:doubtful(:negative), :doubtful(:negative), :cents(-8710), :unreadable(:bad_symbol)]
}

test "any trailing minus that votes raises that doubt, and no other" {
  expect read_with_dashes(["12,-", "(1)", "(2)", each("3-", "0,125-", "3,- -")]).readings[0]
    == :doubtful(:negative)
  expect read_with_dashes(["12,-", "3k-", "3—", "4,-"]).readings[0] == :cents(1200)
  expect amounts.read(["12,-", "3-"], settings: Settings { ..with_dashes, skip_positions: [1] })
      .all_cents()
    == [1200]
}

test "50 Fr.– raises that doubt too, and a dash for cents doesn't end its own" {
  expect read_with_dashes(["12.-", "50 Fr.–", "50.– Fr.–"]).readings
    == [:doubtful(:negative), :doubtful(:negative), :doubtful(:negative)]
}

test "another sign or a slash leaves no such doubt" {
  expect read_with_dashes(["+12.-", "12.- -", "12/-", "3-"]).all_cents()
    == [1200, -1200, 1200, -300]
  expect read_with_dashes(["(12.-)", "(1)", "3-"]).readings[0] == :cents(-1200)
}

test "only a conflict or a doubt about the format comes before that doubt" {
  expect read_with_dashes(["12,-", "1.50-", "2.50"]).readings[0] == :conflict(:format)
  expect read_with_dashes(["$12,-", "€1-", "€2"]).readings[0] == :conflict(:currency)
  expect read_with_dashes(["12,-", "1.50-"]).readings[0] == :doubtful(:format)
  expect read_with_dashes(["$12,-", "€1-"]).readings[0] == :doubtful(:negative)
  expect read_with_dashes(["{"9".repeat(20)},-", "1-"]).readings[0] == :doubtful(:negative)
}

test "other dashes are read as they are without the setting" {
  others: List<Str> = ["Fr. –.50", "---", "(-)", "- CR", "12.---", "—5", "n/a", ""]
  readings = read_with_dashes(["Fr. 1'234.–"] + others).readings
  expect readings[..2] == [:cents(123_400), :doubtful(:negative)]
  expect readings[2..].all(reading => reading is :unreadable(_))
  expect readings[1..] == amounts.read(others).readings
  expect read_with_dashes([each("5,000/--", "5 /-", "5, -", "5—", "5,-—-")]).readings[0]
    is :unreadable(_)
}

test "dashes can't follow cents, or stand for a group" {
  expect read_with_dashes([each("12.50,-", "12.50/-", "1.234/-", "1,234,-")]).readings
    == [:unreadable(:bad_number)]
}

test "the largest amount can have a dash for its cents" {
  expect read_with_dashes(["92233720368547758.-", "92233720368547759.-"]).readings
    == [:cents(9_223_372_036_854_775_800), :unreadable(:too_large)]
}

test "every short entry with dashes matches the plain parser" {
  pieces = ["", "1", "230", ".", ",", "/", " ", "-", "—", "+", "$", "kr"]
  start = each(pieces) + each(pieces)
  for third in pieces {
    for fourth in pieces {
      for end in ["", "–"] {
        expect_match(["{start}{third}{fourth}{end}"], settings: with_dashes)
      }
    }
  }
}

test "dashes match the plain parser on each side of a row's size" {
  entry = each("-", "—", "–.—", "1.234,-", "-12.—–", "5/—")
  for width in 50..135 {
    gap = " ".repeat(width)
    expect_match(["${gap}{entry}", "{gap}{entry}", "{entry}{gap}$"], settings: with_dashes)
  }
}
