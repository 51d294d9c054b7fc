import random
import ../tests/helpers/made_up
import ./convention { Convention }

fn outcome(take source: Pieces) -> (Verdict, List<Reading>, List<List<Int>>) {
  verdict = vote.decide(source.tallies(), Convention {})
  settled = source.settle(verdict)
  positions =
    List.filled_by(evidence.role_count, role => evidence.positions(settled.evidence, role))
  (verdict, settled.readings, positions)
}

test "the number of pieces changes nothing, even if some are empty" (seed: Int) {
  var rng = random.new(seed)
  entries = made_up.messy_source(edit rng, rng.below(100))
  text = entries.map(entry => entry + "\n").join("") + (if rng.chance(0.5) { "1,5" } else { "" })
  texts = text.lines()
  count = rng.between(2, 12)

  whole = outcome(scan_entries(texts, :never_zeros, 1))
  expect outcome(scan_entries(texts, :never_zeros, count)) == whole
  expect outcome(scan_lines(text, :never_zeros, count)) == whole
}
