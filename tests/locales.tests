import amounts

// These were written by the GNU C library's strfmon, so they don't share this package's beliefs.
test "minus 1,234,567.50 is read as other software writes it" {
  entry = each(
    "-$1,234,567.50",                    // en_US
    "-₹12,34,567.50",                    // en_IN
    "(HK$1,234,567.50)",                 // en_HK
    "-R1,234,567.50",                    // en_ZA
    "(1\u{202f}234\u{202f}567,50 $)",    // fr_CA
    "-1.234.567,50 €",                   // de_DE
    "-€ 1\u{202f}234\u{202f}567,50",     // de_AT
    "CHF- 1\u{2019}234\u{2019}567.50",   // de_CH
    "€ -1.234.567,50",                   // nl_NL
    "-S/ 1,234,567.50",                  // es_PE
    "-R$ 1.234.567,50",                  // pt_BR
    "kr. -1.234.567,50",                 // da_DK
    "kr-1\u{202f}234\u{202f}567,50",     // nb_NO
    "-1\u{202f}234\u{202f}567,50 zł",    // pl_PL
    "-1\u{202f}234\u{202f}567,50 грн.",  // uk_UA
    "-Rp1.234.567,50",                   // id_ID
    "￥-1,234,567.50",                   // zh_CN
    "-1.234.567,50€",                    // el_GR
  )

  expect amounts.read([entry]).all_cents() == [-123_456_750]
}
