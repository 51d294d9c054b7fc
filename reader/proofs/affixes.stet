part of affixes

proof fn affixes_have_every_sign(
  entry: [u8],
  marks: [Mark],
  first: Int,
  last: Int,
  before: Affix,
  after: Affix,
  sign: Sign,
) {
  require cover(marks, entry, entry.size) and 0 <= first <= last < marks.size
  require every k in first..last + 1 { marks[k].kind is not :minus | :open | :close }
  require every mark in marks[..first] { before.has_noted(mark) }
  require every mark in marks[last + 1..] { after.has_noted(mark) }
  require sign_of(before.sign, after.sign) == sign
  claim keeps_sign(entry, sign, 0, 0)

  prove every k in 0..first { before.has_noted(marks[k]) }
  prove every k in last + 1..marks.size { after.has_noted(marks[k]) } by {
    prove marks[k] == marks[last + 1..][k - last - 1]
  }

  prove every at in 0..entry.size {
    (entry[at] != '-' or sign is :leading_minus | :minus_before_decimal_mark | :trailing_minus)
      and (entry[at] is not '(' | ')' or sign == :parentheses)
  } by {
    each_byte_has_its_mark(marks, entry, at)
  }
}
