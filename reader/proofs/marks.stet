part of marks

// Which of the marks has the byte at this position.
pub spec fn mark_at(marks: [Mark], position: Int) -> Int {
  marks.find_where(mark => position < mark.end) else 0
}

pub proof fn each_byte_has_its_mark(marks: [Mark], entry: [u8], position: Int) {
  require cover(marks, entry, entry.size) and 0 <= position < entry.size

  spec own = mark_at(marks, position)
  claim 0 <= own < marks.size and belongs(entry[position], marks[own].kind)
  claim every at in 0..marks.size {
    (position < marks[at].start) == (own < at) and (position < marks[at].end) == (own <= at)
  }
}

pub proof fn marks_are_in_order(marks: [Mark], entry: [u8], first: Int) {
  require cover(marks, entry, entry.size) and 0 <= first < marks.size
  claim every at in first + 1..marks.size { marks[first].end <= marks[at].start }
}

proof fn table_has_kinds() {
  claim every byte: u8 { byte_kinds[byte] == byte_kind(byte) }
}
