import ./marks { Mark }

fn magnitude_of(entry: Str) -> Int {
  var found = List<Mark>()
  magnitude(layout.of_entry(entry, edit found))
}

test magnitude_of {
  "0"                         => 0
  "7"                         => 700
  "7,5"                       => 750
  "-.05"                      => 5
  "1\u{202f}234,50 €"         => 123_450
  "1,234"                     => 123_400
  "0,120"                     => 12
  "92,233,720,368,547,758.07" => Int.max_value()
}

test "any number of zeros may pad an amount" {
  expect magnitude_of("{"0".repeat(100)}12.5{"0".repeat(100)}") == 1250
}

test "nothing is rounded" {
  expect magnitude_of(
    each("0.001", "1,234.505", "12.50000000000000000000001")
  ) fails :fraction_of_cent
}

test "nothing wraps around" {
  expect magnitude_of(each("92233720368547758.08", "184467440737095516.16")) fails :too_large
}
