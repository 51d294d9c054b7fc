import random

test "every line is found, however long the lines are" (seed: Int) {
  var rng = random.new(seed)
  longest = [1, 3, 12, 100, 2 * page_size][rng.below(5)]
  var text = "", expected = List<Size>()
  for _ in 0..rng.between(1, if longest > page_size { 4 } else { max_starts }) {
    expected.push(text.size)
    text.add("{"7".repeat(rng.below(longest))}\n")
  }

  expected.push(text.size)
  if text.ends_with("7\n") and rng.chance(0.5) { _ = text.pop() }

  index = Index.new(text, rng.between(1, 4))
  count = index.line_count()
  expect List.filled_by(count, line => index.start_of(line)) == expected[..expected.size - 1]

  var starts: Starts = [0; max_starts + 2 * block_size]
  find_starts(text, 0, count, edit starts)
  expect starts[..count + 1] == expected
}
