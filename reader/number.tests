import ./marks

// Lists the formats that read a number as a whole one, and then those that see a decimal mark in
// it.
fn describe(number: Str) -> Text {
  var found = List<Mark>()
  marks.locate(number, edit found)
  fitting = fit(number, found)
  [fitting.as_whole, fitting.as_decimal]
    .map(set => Format.all.filter(format => set.has(format)).map(format => format.name).join(" "))
    .join("/")
}

test describe {
  "1.234,50"     => "/point_comma"
  "1,234.50"     => "/comma_point indian"
  "123,456.50"   => "/comma_point"
  "1,23,456"     => "indian/"
  "1 234"        => "space_point space_comma/"
  "1,234"        => "comma_point indian/point_comma space_comma apostrophe_comma"
  "0,234"        => "/point_comma space_comma apostrophe_comma"
  "1234,567"     => "/point_comma space_comma apostrophe_comma"
  ".5"           => "/comma_point space_point apostrophe_point indian"
  "1,234,56"     => "/"
  "1,,234"       => "/"
  "1 234,567.89" => "/"
  "1\t234"       => "/"
  "07.01.2027"   => "/"
  "1e5"          => "/"
}

test "each format's example fits it alone" {
  format = each(Format.all)
  expect describe(format.example) == "/{format.name}"
}
