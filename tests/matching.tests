import amounts { Convention }
import ../reader/currencies
import ./outcome { outcome_of }
import ./plain

pub fn expect_match(entries: [Str], known: Convention = Convention {}) {
  expected = plain.read(entries, known)
  expect outcome_of(amounts.read(entries, known)) == expected

  // Padding is all alike, so a tab can stand in for a line break inside an entry.
  lines = entries.map(entry => entry.replace("\n", "\t") + "\n").join("")
  expect outcome_of(amounts.read_lines("\u{feff}{lines}", known)) == expected
}

test "every short entry matches the plain parser" {
  pieces = ["", "0", "1", "230", ".", ",", " ", "-", "$", "kr"]
  first = each(pieces)
  for second in pieces {
    for third in pieces {
      for fourth in pieces { expect_match(["{first}{second}{third}{fourth}"]) }
    }
  }
}

test "every source of three telling entries matches the plain parser" {
  entries = [
    "1,230", "1.230", "1 230", "1,5", "1.5-", "1,234.50 CR", "1.234,50 DR", "($1,23,456)", "7 €",
    "?",
  ]

  first = each(entries)
  for second in entries {
    for third in entries { expect_match([first, second, third]) }
  }
}

test "any text matches the plain parser" (entries: List<Text>, known: Convention) {
  expect_match(entries.map(entry => entry[..]), known)
}

test "a convention that comes after a hundred other clues matches the plain parser" {
  strays = currencies.names.first_items(100).map(name => "{name} 1.50")
  usual: List<Str> = ["1.234,50- €", "2,500 €", "7,10", "n/a", "3.50 €"]
  expect_match(strays.map(entry => entry[..]) + usual.repeat(50))
}
