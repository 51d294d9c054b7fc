// Dashes that stand for zeros.

import amounts { Convention, Report, Settings }
import ../reader/currencies
import ./matching { expect_match }
import ./outcome { outcome_of }

const settings = Settings { dashes_are_zeros: true }
const dashes: List<Text> = ["-", "\u{2013}", "\u{2212}", "\u{2014}"]

fn read(entries: [Str], known: Convention = Convention {}) -> Report {
  amounts.read(entries, known, settings)
}

test "a dash with any currency reads and votes as 0 does" {
  zero = each("-", "-.-", "-,-", "–.-").replace("-", each(dashes))
  for name in currencies.names + [""] {
    expect outcome_of(read(["{name}{zero}", "{zero}{name}", " {name}\u{a0}{zero}\t", "1,234"]))
      == outcome_of(amounts.read(["{name}0", "0{name}", "{name} 0", "1,234"]))
  }
}

test "a dash with anything else isn't zero" {
  entry = each(
    "--",
    "---",
    "- -",
    "(-)",
    "- CR",
    "+-",
    "$.-",
    ",-",
    "-.",
    "-.--",
    "-/-",
    "$-€",
    "n-a",
    "U-SD",
    "$",
  )
  for dash in dashes {
    expect read([entry.replace("-", dash)]).readings == [:unreadable(:no_digits)]
  }
}

test "every short entry with dashes matches the plain parser" {
  pieces = ["", "1", "230", ".", ",", "/", " ", "-", "—", "+", "$", "kr"]
  start = each(pieces) + each(pieces)
  for third in pieces {
    for fourth in pieces {
      for end in ["", "–"] {
        expect_match(["{start}{third}{fourth}{end}"], settings: settings)
      }
    }
  }
}

test "dashes match the plain parser on each side of a row's size" {
  entry = each("-", "—", "–.—")
  for width in 50..135 {
    gap = " ".repeat(width)
    expect_match(["${gap}{entry}", "{gap}{entry}", "{entry}{gap}$"], settings: settings)
  }
}
