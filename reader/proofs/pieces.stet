part of pieces

spec fn piece_start(item_count: Int, number: Int, size: Int) -> Int {
  require item_count >= 0

  (number * size).clamp(0, item_count)
}

spec fn piece<T: Exact>(items: [T], number: Int, size: Int) -> [T] {
  require size > 0

  items[piece_start(items.size, number, size)..piece_start(items.size, number + 1, size)]
}

spec fn agrees(scan: Scan, id: Int, question: Question) -> Bool {
  scan.findings.get(id) is some(:clue(clue)) and vote.says_yes(clue, question)
}

// How many of these ids are below `limit`, and are of findings that say yes.
spec fn ids_that_agree(scan: Scan, ids: [u16], limit: Int, question: Question) -> Int {
  ids.count(id => id < limit and agrees(scan, id, question))
}

proof fn ids_answer_for_entries(
  scan: Scan,
  entries: [Parsed],
  readings: [Reading],
  question: Question,
  count: Int,
) {
  require scan.is_of(entries, readings) and 0 <= count <= scan.ids.size
  claim ids_that_agree(scan, scan.ids[..count], scan.findings.size, question)
    == answer(entries[..min(count, entries.size)], question)
  decreases count

  if count > 0 {
    ids_answer_for_entries(scan, entries, readings, question, count - 1)
  }
}

proof fn ids_give_the_findings(
  scans: [Scan],
  entries: [Parsed],
  readings: [Reading],
  size: PieceSize,
  k: Int,
) {
  require entries.size == readings.size and 0 <= k < scans.size == entries.size.ceil_div(size)
  require are_scans_of(scans, entries, readings, size)

  spec (scan, start, end) = (scans[k], k * size, piece_start(entries.size, k + 1, size))
  claim start == piece_start(entries.size, k, size) and scan.has_ids(end - start)
  claim every at in start..end { entries[at].finding == scan.findings[scan.ids[at - start]] }
}

spec fn are_settled_up_to(
  count: Int,
  entries: [Parsed],
  size: PieceSize,
  verdict: Verdict,
  readings: [Reading],
  found: [Evidence],
) -> Bool {
  count <= found.size and every k in 0..count {
    are_settled(piece(entries, k, size), verdict, k * size, piece(readings, k, size), found[k])
  }
}

// The positions from `from` to `to` whose entries have a role.
spec fn with_role_in(entries: [Parsed], verdict: Verdict, role: Role, from: Int, to: Int) -> [Int] {
  range_list(from, to)
    .filter(at => entries.get(at) is some(entry) and has_role(entry, verdict, role))
}

proof fn mask_lists_its_entries(
  entries: [Parsed],
  verdict: Verdict,
  role: Role,
  mask: u64,
  start: Int,
  end: Int,
  count: Int,
) {
  require 0 <= start <= end <= entries.size and 0 <= count <= 64
  require every k in 0..64 {
    has_bit(mask, k) == (start + k < end and has_role(entries[start + k], verdict, role))
  }

  claim with_role_in(entries, verdict, role, 0, start) + evidence.in_mask(mask, start, count)
    == with_role_in(entries, verdict, role, 0, min(start + count, end))
  decreases count

  if count > 0 {
    mask_lists_its_entries(entries, verdict, role, mask, start, end, count - 1)
  }
}

proof fn blocks_list_their_entries(
  entries: [Parsed],
  verdict: Verdict,
  role: Role,
  found: Evidence,
  end: Int,
  count: Int,
) {
  spec start = found.start

  require start <= end <= entries.size
    and 0 <= count <= found.blocks.size == (end - start).ceil_div(64)
  require every number in 0..found.blocks.size {
    settling.has_roles(found.blocks[number], entries[start..end], number * 64, verdict)
  }

  claim with_role_in(entries, verdict, role, 0, start)
      + evidence.in_blocks(found.blocks[..count], role, start)
    == with_role_in(entries, verdict, role, 0, min(start + 64 * count, end))

  decreases count

  if count > 0 {
    blocks_list_their_entries(entries, verdict, role, found, end, count - 1)
    mask_lists_its_entries(
      entries,
      verdict,
      role,
      found.blocks[count - 1][role],
      start + 64 * (count - 1),
      end,
      64,
    )
  }
}

// The cuts leave no trace: the first `count` pieces give what their entries would as one.
proof fn pieces_join(
  entries: [Parsed],
  size: PieceSize,
  verdict: Verdict,
  readings: [Reading],
  found: [Evidence],
  count: Int,
) {
  require readings.size == entries.size and 0 <= count <= found.size == entries.size.ceil_div(size)
  require every k in 0..found.size {
    are_settled(piece(entries, k, size), verdict, k * size, piece(readings, k, size), found[k])
  }

  spec end = piece_start(entries.size, count, size)
  claim every at in 0..end { readings[at] == final_reading(entries[at], verdict) }
  claim every role in 0..role_count {
    in_pieces(found[..count], role) == with_role_in(entries, verdict, role, 0, end)
  }

  decreases count

  if count > 0 {
    spec (last, start) = (found[count - 1], (count - 1) * size)
    pieces_join(entries, size, verdict, readings, found, count - 1)

    prove every role in 0..role_count {
      in_pieces(found[..count], role) == with_role_in(entries, verdict, role, 0, end)
    } by {
      blocks_list_their_entries(entries, verdict, role, last, end, last.blocks.size)
    }
  }
}
