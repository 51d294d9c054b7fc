fn describe(entry: [u8]) -> Text {
  var marks = List<Mark>()
  locate(entry, edit marks)
  marks.map(mark => "{mark.kind.name}:{mark.size()}").join(" ")
}

test describe {
  ""            => ""
  "1.234,50"    => "digits:1 point:1 digits:3 comma:1 digits:2"
  "(€12)"       => "open:1 symbol:3 digits:2 close:1"
  "1'234 CR\t"  => "digits:1 apostrophe:1 digits:3 space:1 symbol:2 padding:1"
  "$   1 \t\r"  => "symbol:1 padding:3 digits:1 space:1 padding:2"
  "+-"          => "plus:1 minus:1"
  "1\u{2014}\0" => "digits:1 symbol:4"
}

test "a mark is found wherever it falls in a window" {
  (text, expected) = each(
    ("\u{a0}", "space:2"),
    ("\u{2009}", "space:3"),
    ("\u{202f}", "space:3"),
    ("\u{2019}", "apostrophe:3"),
    ("\u{2013}", "minus:3"),
    ("\u{2212}", "minus:3"),
    ("US$", "symbol:3"),
  )

  for before in 1..140 {
    expect describe("{"7".repeat(before)}{text}77") == "digits:{before} {expected} digits:2"
  }
}

test "the marks cover every byte" (entry: List<u8>) {
  var marks = List<Mark>(), at = 0
  locate(entry, edit marks)
  for mark in marks {
    expect mark.start == at and mark.end > at
    at = mark.end
  }

  expect at == entry.size
}
