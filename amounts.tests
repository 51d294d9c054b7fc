import unicode
import ./reader/currencies

test "the three clients of SPEC.md" {
  expect read(["1.234,50"]).readings == [:cents(123_450)]
  expect read(["(1,234.50)"]).readings == [:cents(-123_450)]

  report = read(["1 234,50 CR"])
  expect report.readings == [:cents(-123_450)]
  expect report.convention == Convention { formats: [:space_comma], negatives: [:credit] }
}

test "1,234 is in doubt until something settles the decimal mark" {
  expect read(["1,234", "1,000", "7"]).readings
    == [:doubtful(:format), :doubtful(:format), :cents(700)]
  expect read(["1,234", "0.50"]).readings == [:cents(123_400), :cents(50)]
  expect read(["1.234,50", "2.500", "87,10-"]).all_cents() == [123_450, 250_000, -8710]
  expect read(["1,230-", "0,50"], Convention { formats: [:point_comma] }).all_cents() == [-123, 50]
  expect read(["1,234"], Convention { formats: [:comma_point] }).readings == [:cents(123_400)]
}

test "1,234 isn't rounded when the comma is a decimal mark" {
  expect read(["1,234", "0,50"], Convention { formats: [:point_comma] }).readings
    == [:unreadable(:fraction_of_cent), :cents(50)]
}

test "one entry with the other decimal mark keeps 1.234 in doubt" {
  entries: List<Str> = ["1,50", "2,50", "3.50", "1.234"]
  expect read(entries).readings
    == [:cents(150), :cents(250), :conflict(:format), :doubtful(:format)]
  expect read(entries, Convention { formats: [:point_comma] }).readings[3] == :cents(123_400)
}

test "a stray entry doesn't give 1,000 three places" {
  report = read(["1,000", "25,000", "3 000"])
  expect report.readings == [:doubtful(:format), :doubtful(:format), :cents(300_000)]
  expect report.all_cents() fails Unconverted { position: 0, reading: :doubtful(:format) }
  expect report.convention.formats == [:space_comma]
  expect report.proofs(:format) == [0, 1, 2] and report.conflicts().is_empty()

  expect read(["1,250", "2,500", "12,3456"]).readings
    == [:doubtful(:format), :doubtful(:format), :unreadable(:fraction_of_cent)]
}

test "1,250 has three places only if no known format reads it as thousands" {
  entries: List<Str> = ["1,250", "12,50"]
  either_mark = Convention { formats: [:point_comma, :comma_point] }
  decimal_comma = Convention { formats: [:point_comma, :space_comma] }
  expect read(entries).readings == [:doubtful(:format), :cents(1250)]
  expect read(entries, either_mark).readings == [:doubtful(:format), :cents(1250)]
  expect read(entries, decimal_comma).readings == [:cents(125), :cents(1250)]

  // The Indian format would write the second as 1,00,250.
  expect read(["1,250", "100,250"], Convention { formats: [:point_comma, :indian] }).readings
    == [:doubtful(:format), :cents(10_025)]
}

test "an entry that can't be thousands needs no known format to have three places" {
  entries: List<Str> = ["2.500", "1.234", "1,250.750", "0.750"]
  expect read(entries).readings
    == [:doubtful(:format), :doubtful(:format), :cents(125_075), :cents(75)]
  expect read(entries, Convention { formats: [:comma_point] }).readings
    == [:cents(250), :unreadable(:fraction_of_cent), :cents(125_075), :cents(75)]
}

test "1,250 keeps a doubt about its sign or its currency" {
  expect read(["1,250 DR", "12,50"]).readings[0] == :doubtful(:negative)
  expect read(["$1,250", "€12,50"]).readings[0] == :doubtful(:currency)
}

test "millions with an apostrophe are in doubt until a format is known, and still vote" {
  entries: List<Str> = ["$ 1'500.000", "$ 2’300.000", "$ 12'345.678"]
  report = read(entries)
  expect report.readings == [:doubtful(:format), :doubtful(:format), :doubtful(:format)]
  expect report.convention.formats == [:apostrophe_point]
  expect report.proofs(:format) == [0, 1, 2] and report.conflicts().is_empty()
  expect read(entries, Convention { formats: [:apostrophe_point] }).readings
    == [:cents(150_000), :cents(230_000), :unreadable(:fraction_of_cent)]
}

test "so are those with a comma, in cents, or too large" {
  entry = each("1'500,000", "1'500'000.000", "100'000'000'000'000'000.000")
  settings = Settings { figures_are_in_cents: each(false, true) }
  expect read([entry], settings: settings).readings == [:doubtful(:format)]
}

test "only an apostrophe with three places raises that doubt, and any listed format ends it" {
  expect read(["1'500.00", "1'500", "1'500.0000", "0.750"]).all_cents()
    == [150_000, 150_000, 150_000, 75]
  expect read(["1 500.000"]).all_cents() == [150_000]
  expect read(["1'500.000"], Convention { formats: Format.all }).all_cents() == [150_000]
}

test "1'500.000 keeps a conflict, or a doubt about its sign or its currency" {
  expect read(["1,250.750", "2,000.00", "1'500.000"]).readings
    == [:cents(125_075), :cents(200_000), :conflict(:format)]
  expect read(["1'500.000 DR"]).readings == [:doubtful(:negative)]
  expect read(["$1'500.000", "€5"]).readings[0] == :doubtful(:currency)
}

test "a tie converts only what both sides agree on" {
  expect read(["1,50", "2.50", "3"]).readings
    == [:doubtful(:format), :doubtful(:format), :cents(300)]
  expect read(["1-", "(2)"]).readings == [:doubtful(:negative), :doubtful(:negative)]
  expect read(["$1", "€2"]).readings == [:doubtful(:currency), :doubtful(:currency)]
}

test "a stray sign style or currency is a conflict" {
  expect read(["1-", "2-", "(3)"]).readings[2] == :conflict(:negative)
  expect read(["€1", "2 €", "$3"]).readings[2] == :conflict(:currency)
}

test "CR and DR" {
  expect read(["1 CR", "2 DR", "3"]).readings == [:cents(-100), :cents(200), :cents(300)]
  expect read(["2 DR", "3"]).readings == [:doubtful(:negative), :cents(300)]

  bank = Convention { negatives: [:debit] }
  expect read(["1 CR", "2 DR"], bank).readings == [:cents(100), :cents(-200)]
}

// No claim says which sign an entry has, unless it's an ASCII minus or a parenthesis.
test "every sign has its meaning on either side, in any spelling" {
  (sign, cents) = each(
    ("", 150),
    ("+", 150),
    ("-", -150),
    ("\u{2013}", -150),
    ("\u{2212}", -150),
    ("CR", -150),
    ("Cr", -150),
    ("cr.", -150),
    ("DR", 150),
    ("Dr", 150),
    ("dr.", 150),
  )
  amount = each("1.50", "$1.50", "1,50 kr")
  gap = each(" ", "\u{a0}", " ".repeat(70))
  entry = each("{sign}{gap}{amount}", "{amount}{gap}{sign}")

  // This leaves DR no doubt, and still lets each entry choose its own style.
  ledger = Convention { negatives: [:leading_minus, :trailing_minus, :credit] }
  expect read([entry], ledger).readings == [:cents(cents)]
}

test "a dash for no francs isn't taken for a debt" {
  report = read(["Fr. –.50", "Fr. 12.80", "Fr. -3.20"])
  expect report.readings == [:doubtful(:negative), :cents(1280), :cents(-320)]
  expect report.proofs(:negative) == [0, 2] and report.conflicts().is_empty()
  expect read(["-,50 €", "12,80 €"]).readings == [:doubtful(:negative), :cents(1280)]
}

test "-.50 is negative only if the leading minus is known" {
  entries: List<Str> = ["-.50", "-0.50", "-$.50", ".50"]
  expect read(entries).readings == [:doubtful(:negative), :cents(-50), :cents(-50), :cents(50)]
  expect read(entries, Convention { negatives: [:leading_minus] }).all_cents()
    == [-50, -50, -50, 50]
}

test "only a conflict or a doubt about the format comes before the doubt about -.50" {
  expect read(["-.50"], Convention { negatives: [:trailing_minus] }).readings
    == [:conflict(:negative)]
  expect read(["-.50 $", "1 €", "2 €"]).readings[0] == :conflict(:currency)
  expect read(["-.50", "1,50"]).readings[0] == :doubtful(:format)
  expect read(["-.50 $", "1 €"]).readings[0] == :doubtful(:negative)
  expect read(["-.505", "-.00"]).readings == [:doubtful(:negative), :doubtful(:negative)]
}

test "a dash for no centimes after the currency isn't taken for a debt, and still votes" {
  entries: List<Str> = ["50 Fr.–", "20 Fr.-", "12.80 Fr."]
  settings = Settings { dashes_are_zeros: each(false, true) }
  report = read(entries, settings: settings)
  expect report.readings == [:doubtful(:negative), :doubtful(:negative), :cents(1280)]
  expect report.convention.negatives == [:trailing_minus] and report.proofs(:negative) == [0, 1]
  expect read(["12,50 kr.\u{2212}"], settings: settings).readings == [:doubtful(:negative)]

  expect read(entries, Convention { negatives: [:trailing_minus] }, settings).all_cents()
    == [-5000, -2000, 1280]
  expect read(entries, Convention { negatives: [:leading_minus] }, settings).readings
    == [:conflict(:negative), :conflict(:negative), :cents(1280)]
}

test "only a minus straight after the point of a currency that follows raises that doubt" {
  expect read([each("50 Fr. –", "50 Fr–", "50 €-", "Fr.-50")]).all_cents() == [-5000]
  expect read(["Fr. 50.–", "Fr.–"], settings: Settings { dashes_are_zeros: true }).all_cents()
    == [5000, 0]
}

test "only a conflict or a doubt about the format comes before the doubt about 50 Fr.–" {
  expect read(["50 Fr.–", "1 €", "2 €"]).readings[0] == :conflict(:currency)
  expect read(["1,000 Fr.–"]).readings[0] == :doubtful(:format)
  expect read(["1,000 Fr.–", "12,50"]).readings[0] == :doubtful(:format)
  expect read(["1'500.000 Fr.–"]).readings[0] == :doubtful(:format)
  expect read(["50 Fr.–", "1 €"]).readings[0] == :doubtful(:negative)
  expect read(["0.505 Fr.–", "0 Fr.–"]).readings == [:doubtful(:negative), :doubtful(:negative)]
}

test "1'500.000 Fr.– has a value only when both its format and its sign style are known" {
  entry = "1'500.000 Fr.–"
  format = Convention { formats: [:apostrophe_point] }
  style = Convention { negatives: [:trailing_minus] }
  expect read([entry], style).readings == [:doubtful(:format)]
  expect read([entry], format).readings == [:doubtful(:negative)]
  expect read([entry], Convention { ..format, negatives: style.negatives }).all_cents()
    == [-150_000]
}

test "beside another currency, it's in doubt about its sign, and then about its currency" {
  entries: List<Str> = ["1'500.000 Fr.–", "5 €"]
  expect read(entries).readings[0] == :doubtful(:negative)
  expect read(entries, Convention { negatives: [:trailing_minus] }).readings[0]
    == :doubtful(:currency)
}

test "five hundred rupees with a point aren't fifty paise, and have no vote" {
  report = read(["₹.500", "₨.500", "₹0.50", "₹500"])
  expect report.readings
    == [:unreadable(:bad_symbol), :unreadable(:bad_symbol), :cents(50), :cents(50_000)]
  expect report.convention.currencies == ["₹"]
  expect report.proofs(:currency) == [2, 3] and report.conflicts().is_empty()
}

test "other marks before the first digit are read" {
  (entry, cents) =
    each(("Rs.50", 5000), ("$.50", 50), ("CR.50", -5000), ("₹,50", 50), ("₹ .50", 50))
  expect read([entry]).all_cents() == [cents]
}

// Unicode counts 元 and 円 as letters, but they're used as symbols, and are never abbreviations.
fn is_word(currency: Str) -> Bool {
  last = currency.char_list().last() else never
  last == '/' or (unicode.is_letter(last) and unicode.script(last) != :han)
}

// These took the place of Rs., and some clients still write its point.
const rupee_signs: List<Text> = ["₹", "₨"]

// Taking one of these for the other would be out by a factor of 100.
test "a mark before the first digit is a decimal mark only where it can't belong to the currency" {
  name = each(currencies.names)
  mark = each(".", ",")
  reading = read(["{name}{mark}50"]).readings[0]
  if not is_word(name) and not (mark == "." and rupee_signs.has(name)) {
    expect reading == :cents(50)
  } else if currencies.names.has("{name}{mark}") {
    expect reading == :cents(5000)
  } else {
    expect reading == :unreadable(if mark == "." { :bad_symbol } else { :bad_number })
  }
}

test "a point after a rupee sign is refused as one after USD is, whatever is around it" {
  name = each(rupee_signs)
  (start, end) = each(("", ""), ("-", ""), ("(", ")"), ("", " CR"), ("5 ", ""))
  number = each("", "5", "500", " 500", ",50", "500.00", "1,00,000")

  // The wider gaps put the sign and its point on each side of a window's end.
  for width in [0, 1, 58, 59, 60, 61, 62, 63] {
    lead = "{start}{" ".repeat(width)}"
    report = read(["{lead}{name}.{number}{end}", "1,234", "€7"])
    refused = read(["{lead}USD.{number}{end}", "1,234", "€7"])
    expect report.readings[0] is :unreadable(_) and report.readings == refused.readings
    expect report.convention == read(["1,234", "€7"]).convention
  }
}

test "an unreadable entry isn't zero, and has no vote" {
  expect read(["", "-", "1.50k", "1,234"]).readings
    == [:unreadable(:blank), :unreadable(:no_digits), :unreadable(:bad_symbol), :doubtful(:format)]
}

test "a source with no entries rules nothing out" {
  report = read([])
  expect report.readings.is_empty()
  expect report.convention == Convention { formats: Format.all, negatives: Negative.all }
}

test "the report names the entries that prove the convention, and those that conflict" {
  report = read(["12", "1.234,50", "7,50-", "n/a", "3.50", "8 €"])
  expect report.proofs(:format) == [1, 2]
  expect report.proofs(:negative) == [2]
  expect report.proofs(:currency) == [5]
  expect report.conflicts() == [4]
}

test "neither side of a tie is a proof or a conflict" {
  report = read(["1,50", "2.50"])
  expect report.proofs(:format).is_empty() and report.conflicts().is_empty()
}

test "all_cents gives every value or none" {
  expect read(["1,50", "2-"]).all_cents() == [150, -200]
  expect read(["1", "", "1,234"]).all_cents() fails Unconverted {
    position: 1,
    reading: :unreadable(:blank),
  }
}

test "a reading explains itself" {
  expect "{Reading.cents(-5)}" == "-5 cents"
  expect "{Reading.doubtful(:negative)}" == "in doubt: the source doesn't settle its sign style"
  expect "{Reading.conflict(:currency)}" == "in conflict: its currency isn't the source's"
  expect "{Unconverted { position: 3, reading: :unreadable(:blank) }}"
    == "the entry at position 3 is unreadable: it's blank"
}

test "read_lines has one entry for each line" {
  expect read_lines("").readings.is_empty()
  expect read_lines("\u{feff}1,50\r\n\n2").readings
    == [:cents(150), :unreadable(:blank), :cents(200)]
  expect read_lines("1\n").readings == [:cents(100)]
}

test "a line that isn't UTF-8 is unreadable" {
  expect read_lines(['1', 0xa0, '2', '3', '4', '\n', '5', 0xe2, 0x80]).readings
    == [:unreadable(:bad_number), :unreadable(:bad_symbol)]
}
