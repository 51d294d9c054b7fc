// Exhaustive and generated sources, each of which has to match the plain parser.

import amounts { Convention, Format, Negative, Settings }
import ../reader/currencies
import ./helpers/compare { expect_match }

test "every short entry matches the plain parser" {
  pieces = ["", "0", "1", "230", ".", ",", " ", "-", "$", "kr", "₹"]
  first = each(pieces)
  for second in pieces {
    for third in pieces {
      for fourth in pieces { expect_match(["{first}{second}{third}{fourth}"]) }
    }
  }
}

test "every source of three telling entries matches the plain parser" {
  entries = [
    "1,230", "1.230", "1 230", "1,5", "1.5-", "1,234.50 CR", "1.234,50 DR", "($1,23,456)", "7 €",
    "?",
  ]

  first = each(entries)
  for second in entries {
    for third in entries { expect_match([first, second, third]) }
  }
}

test "three places match the plain parser, with any two known formats" {
  known = Convention { formats: [each(Format.all), each(Format.all)] }
  for entry in [
    "1,250", "1.234", "100,250", "00,000", "0.750", "1,250.750", "1,250 DR", "1'250.750",
  ] {
    for stray in ["7", "12,50", "12.50", "3 000"] { expect_match([entry, stray], known) }
  }
}

test "an entry with several doubts matches the plain parser" {
  entry = each("1'500.000 Fr.–", "1,000 Fr.–", "50 Fr.–", "Fr. –.500", "Fr. 1,000 DR", "Fr. 12,-")
  styles: List<List<Negative>> = [[], [:leading_minus], [:trailing_minus]]
  known = Convention { formats: each<List<Format>>([], Format.all), negatives: each(styles) }
  for second in ["7", "12,50", "12.50"] {
    for third in ["7", "5 €", "(5)", "5-", "(5 €)"] {
      expect_match([entry, second, third], known, Settings { dashes_are_zeros: true })
    }
  }
}

test "any text matches the plain parser" (entries: List<Text>, known: Convention) {
  expect_match(entries.map(entry => entry[..]), known)
}

test "a convention that comes after a hundred other clues matches the plain parser" {
  strays = currencies.names.first_items(100).map(name => "{name} 1.50")
  usual: List<Str> = ["1.234,50- €", "2,500 €", "7,10", "n/a", "3.50 €"]
  expect_match(strays.map(entry => entry[..]) + usual.repeat(50))
}

// No claim says which entries are refused, or what a mark of several bytes means.
test "one stray character anywhere in an amount matches the plain parser" {
  set_time_limit(120s)
  usual = each("1,234.50", "(€0,120)", "Rs.50 CR").char_list()
  (first, end) = each((0, 0x80), (0x9f, 0xa4), (0x2008, 0x2031), (0x2211, 0x2214))
  for code in first..end {
    stray = Char.of(u32(code)) else never
    for at in 0..=usual.size {
      chars = usual[..at] + [stray] + usual[at..]
      expect_match([chars.map(char => "{char}").join("")])
    }
  }
}

test "an amount matches the plain parser wherever it crosses from one window to the next" {
  amount = each(
    "\u{2212}1\u{202f}234,50\u{a0}zł",
    "(1\u{2019}234.500)",
    "(1\u{2019}234.50)",
    "1  234",
    "0,120 Dr.",
    ".5-",
    "\u{2013}.50",
  )
  for width in 40..135 {
    gap = " ".repeat(width)
    expect_match(["${gap}{amount}", "{gap}{amount}", "{amount}{gap}"])
  }
}
