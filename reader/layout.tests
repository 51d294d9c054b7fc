// Shows the sign, the currency, and the number with a bar before its decimal mark.
fn describe(entry: [u8]) -> Text {
  var found = List<Mark>()
  layout = of_entry(entry, edit found) catch problem { return copy problem.name }
  currency = if layout.clue.currency is some(at) { " {currencies.names[at]}" } else { "" }
  whole = entry[layout.start..layout.decimal_at].utf8_lossy()
  fraction = entry[layout.decimal_at..layout.end].utf8_lossy()
  "{layout.clue.sign.name}{currency} {whole}|{fraction}"
}

test describe {
  "1.234,50"      => "unsigned 1.234|,50"
  "(1,234.50)"    => "parentheses 1,234|.50"
  "1 234,50 CR"   => "credit 1 234|,50"
  "1,234"         => "unsigned 1,234|"
  "\t12,50- € \r" => "trailing_minus € 12|,50"
  "$   (5)"       => "parentheses $ 5|"
  "(US$5)"        => "parentheses US$ 5|"
  "\u{2212}5 kr." => "leading_minus kr. 5|"
  "+5EUR"         => "unsigned EUR 5|"
  "Dr. 5"         => "debit 5|"
  "-$.50"         => "leading_minus $ |.50"
  "- .50"         => "leading_minus |.50"
  "$-.50"         => "minus_before_decimal_mark $ |.50"
  "Fr.–,50"       => "minus_before_decimal_mark Fr. |,50"
  "50 Fr.–"       => "minus_after_abbreviation Fr. 50|"
  "Fr. 50–"       => "trailing_minus Fr. 50|"
  "֏.50"          => "unsigned ֏ |.50"
  "֏,50"          => "unsigned ֏ |,50"
  "Rs.50"         => "unsigned Rs. 50|"
  "руб.50"        => "unsigned руб. 50|"
  "S/.50"         => "unsigned S/. 50|"
  ""              => "blank"
  " \u{a0}\t"     => "blank"
  "-"             => "no_digits"
  "n/a"           => "no_digits"
  "12,-"          => "bad_number"
  "12."           => "bad_number"
  "10-12"         => "bad_number"
  "'12"           => "bad_number"
  "12k"           => "bad_symbol"
  "20%"           => "bad_symbol"
  "USD.50"        => "bad_symbol"
  "₹.500"         => "bad_symbol"
  "zł.50"         => "bad_symbol"
  "$5 €"          => "bad_symbol"
  "$ € 5"         => "bad_symbol"
  "(5"            => "bad_sign"
  ")5("           => "bad_sign"
  "(-5)"          => "bad_sign"
  "(-.50)"        => "bad_sign"
  "-5 CR"         => "bad_sign"
  "5 CR.-"        => "bad_sign"
}

test "every listed currency is found on either side of a number" {
  for name in currencies.names {
    for entry in ["{name}5", "{name} 5", "5{name}", "5 {name}"] {
      expect describe(entry) == "unsigned {name} 5|"
    }
  }
}
