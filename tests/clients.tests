// Reads what made-up clients write, so that the right answers don't come from any parser.

import amounts { Convention, Difference, Negative, Settings }
import random
import ../reader/currencies
import ./helpers/compare { expect_match }
import ./helpers/made_up { any_cents, any_client, borrowed, messy_source, pick }
import ./outcome { outcome_of }
import ./plain

test "a client's amounts are read as they were meant, or left in doubt" (seed: Int) {
  var rng = random.new(seed)
  client = any_client(edit rng)
  max_digits = pick(edit rng, [6, 8, 19])
  meant = List.filled_by(rng.below(12), _ => any_cents(edit rng, max_digits))
  entries = meant.map(cents => client.write(edit rng, cents))

  report = amounts.read(borrowed(entries))
  expect report.convention.formats.has(client.format)
  expect report.convention.negatives.has(client.negative)
  for at, reading in report.readings {
    expect reading == :cents(meant[at]) or reading is :doubtful(:format | :negative)
  }

  known = Convention { formats: [client.format], negatives: [client.negative] }
  expect amounts.read(borrowed(entries), known).all_cents() == meant
}

test "a client's column agrees in any order, unless its total is out" (seed: Int) {
  var rng = random.new(seed)
  client = any_client(edit rng)
  known = Convention { formats: [client.format], negatives: [client.negative] }
  settings = Settings {
    skip_positions: [0],
    skip_blanks: true,
    dashes_are_zeros: true,
    total: :last_entry,
  }

  meant = List.filled_by(rng.below(12), _ => any_cents(edit rng, 17))
  sum = meant.sum()
  var items = meant.map(cents => client.write(edit rng, cents)) + ["", "{client.currency} -"]

  for total in [sum - 1, sum, sum + 1] {
    rng.shuffle(edit items)
    entries = ["2026"] + items + [client.write(edit rng, total), ""]
    check = amounts.read(borrowed(entries), known, settings).check()
    expect check == if total == sum { :agrees } else { :differs(Difference { sum, total }) }
  }
}

test "a client who leaves the total empty loses no item" (seed: Int) {
  var rng = random.new(seed)
  client = any_client(edit rng)
  known = Convention { formats: [client.format], negatives: [client.negative] }
  meant = List.filled_by(rng.between(1, 6), _ => any_cents(edit rng, 17))
  var entries = meant.map(cents => client.write(edit rng, cents))
  var settings = Settings { skip_blanks: true, total: :last_entry }

  // The empty cell is among other blanks, and footnotes that the caller skips.
  var footer: List<Text> = [""]
  for _ in 0..rng.below(4) {
    footer.push(pick<Text>(edit rng, ["", "\u{a0}", "Page 1", "2026"]))
  }

  rng.shuffle(edit footer)
  for row in footer {
    if row.bytes.any(byte => byte.is_digit()) { settings.skip_positions.push(entries.size) }
    entries.push(row)
  }

  // Nothing can tell a last item that's the sum of the others from a total.
  last = meant.size - 1
  if meant[..last].sum() != meant[last] {
    column = outcome_of(amounts.read(borrowed(entries), known, settings)).column
    expect column.values == :total_may_be_missing(last)
      and column.sum == :total_may_be_missing(last)
  }

  expect_match(borrowed(entries), known, settings)
}

test "a till's cents are read as they were meant, or left in doubt" (seed: Int) {
  var rng = random.new(seed)
  client = any_client(edit rng)
  settings = Settings { figures_are_in_cents: true }
  meant = List.filled_by(rng.below(12), _ => any_cents(edit rng, 16))
  entries = meant.map(cents => client.write(edit rng, cents * 100))
  for at, reading in amounts.read(borrowed(entries), settings: settings).readings {
    expect reading == :cents(meant[at]) or reading is :doubtful(:format | :negative)
  }

  known = Convention { formats: [client.format], negatives: [client.negative] }
  expect amounts.read(borrowed(entries), known, settings).all_cents() == meant
}

// A single stray entry is likelier to go undisputed than many different ones are.
test "no other entries shrink an amount like 1,000" (seed: Int) {
  var rng = random.new(seed)
  whole = rng.between(100, 10.pow(rng.between(3, 5)) - 1) * 10
  entry = whole.with_commas().replace(",", pick<Text>(edit rng, [",", "."]))
  strays = messy_source(edit rng, 10)
  for others in strays.map(stray => List.filled(rng.between(1, 4), stray)) + [strays] {
    reading = amounts.read(borrowed([entry] + others)).readings[0]
    expect reading == :cents(whole * 100) or reading is :doubtful(:format) | :conflict(:format)
  }
}

// This client's last group mark is a point or a comma, and any of the others may be an apostrophe.
test "no whole amount shrinks, whichever of its groups have an apostrophe" (seed: Int) {
  var rng = random.new(seed)
  client = any_client(edit rng)
  whole = (1_000_000 + any_cents(edit rng, 16).abs()) / 10 * 10
  mark = pick<Text>(edit rng, [".", ","])
  groups = whole.with_commas().split(',').list()
  var number = copy groups[0]
  for group in groups[1..groups.size - 1] {
    number.add("{pick<Text>(edit rng, ["'", "\u{2019}", mark])}{group}")
  }

  is_negative = rng.chance(0.3)
  entry = client.with_marks(edit rng, "{number}{mark}{groups[groups.size - 1]}", is_negative)
  entries = [entry] + messy_source(edit rng, rng.below(4))
  known = Convention { negatives: [client.negative] }
  settings = Settings { dashes_are_zeros: rng.chance(0.5), figures_are_in_cents: rng.chance(0.5) }
  meant = whole * (if settings.figures_are_in_cents { 1 } else { 100 })
  if amounts.read(borrowed(entries), known, settings).readings[0] is :cents(cents) {
    expect cents == if is_negative { -meant } else { meant }
  }

  expect_match(borrowed(entries), known, settings)
}

// `twin` is `entry` with an ordinary minus in the given style. Beside the `others`, the two have to
// give the same report, except that `entry` is in doubt unless that's the only known style.
fn expect_to_vote_as(entry: Str, twin: Str, minus: Negative, others: [Text], settings: Settings) {
  entries = [entry] + borrowed(others)
  known_styles: List<List<Negative>> =
    [[]] + Negative.all.map(style => [style]) + Negative.all.map(style => [minus, style])

  for negatives in known_styles {
    known = Convention { negatives }
    var expected = outcome_of(amounts.read([twin] + borrowed(others), known, settings))
    is_minus = Set.of(negatives).keys() == [minus]
    if not is_minus
        and expected.readings[0] is not :conflict(_)
          | :doubtful(:format)
          | :unreadable(:bad_number | :bad_symbol) {
      expected.readings[0] = :doubtful(:negative)
    }

    expected.column = plain.add_up(expected.readings, settings)
    expect outcome_of(amounts.read(entries, known, settings)) == expected
    expect_match(entries, known, settings)
  }
}

// The entry is compared with one that has its 0 written out, and so has only one meaning.
test "a dash that may stand for 0 votes as a minus, but only a known style gives it a value" (
  seed: Int,
) {
  var rng = random.new(seed)
  start = pick<Text>(edit rng, ["", "", "Fr. ", "Fr.", "€", "CHF{" ".repeat(rng.below(130))}"])
  dash = pick<Text>(edit rng, ["-", "\u{2013}", "\u{2212}"])
  fraction = "{pick<Text>(edit rng, [".", ","])}{rng.below(100)}{"0".repeat(rng.below(3))}"
  end = if start.is_empty() { pick<Text>(edit rng, ["", " €"]) } else { "" }
  others = messy_source(edit rng, rng.below(4))
  entry = "{start}{dash}{fraction}{end}"
  expect_to_vote_as(entry, "{start}{dash}0{fraction}{end}", :leading_minus, others, Settings {})
}

// The entry is compared with one that has a space before its dash, and so is taken for a minus.
test "a dash that closes a currency votes as a minus, but only a known style gives it a value" (
  seed: Int,
) {
  var rng = random.new(seed)
  name = pick(edit rng, currencies.names.filter(name => name.ends_with(".")))
  number = any_client(edit rng).write_number(edit rng, any_cents(edit rng, 19).abs())
  no_cents = pick<Text>(edit rng, ["", "", "", "", ".–", ",--", "/-"])
  gap = pick<Text>(edit rng, ["", " ", "\u{a0}", " ".repeat(rng.below(130))])
  amount = "{number}{no_cents}{gap}{name}"
  dash = pick<Text>(edit rng, ["-", "\u{2013}", "\u{2212}"])
  others = messy_source(edit rng, rng.below(4)) + [pick<Text>(edit rng, ["12", "12,-"])]
  settings = Settings { dashes_are_zeros: rng.chance(0.5), figures_are_in_cents: rng.chance(0.5) }
  expect_to_vote_as("{amount}{dash}", "{amount} {dash}", :trailing_minus, others, settings)
}

test "an amount that's pasted beside an empty cell's dash changes no answer" (
  seed: Int,
  known: Convention,
) {
  var rng = random.new(seed)
  amount = any_client(edit rng).write(edit rng, any_cents(edit rng, 19))
  empty = pick<Text>(edit rng, ["-", "-", "\u{2013}", "\u{2212}", "$ -", "- €", "kr.-", "–.–"])
  gaps =
    List.filled_by(2, _ => pick<Text>(edit rng, ["", "\t", "\u{a0}", " ".repeat(rng.below(130))]))
  between = gaps.join("\t")
  others = messy_source(edit rng, rng.below(4))
  settings = Settings { dashes_are_zeros: rng.chance(0.5), figures_are_in_cents: rng.chance(0.5) }

  for row in ["{amount}{between}{empty}", "{empty}{between}{amount}"] {
    entries = [row] + others
    found = outcome_of(amounts.read(borrowed(entries), known, settings))
    expect found.readings[0] is :unreadable(_)

    var expected = outcome_of(amounts.read(["n/a"] + borrowed(others), known, settings))
    expected.readings[0] = found.readings[0]
    expected.column = plain.add_up(expected.readings, settings)
    expect found == expected
    expect_match(borrowed(entries), known, settings)
  }
}

test "a messy source matches the plain parser" (seed: Int, known: Convention) {
  var rng = random.new(seed)
  entries = messy_source(edit rng, rng.below(40))
  expect_match(borrowed(entries))
  expect_match(borrowed(entries), known)
}

test "the order of the entries changes only the order of the results" (seed: Int) {
  var rng = random.new(seed)
  entries = messy_source(edit rng, rng.below(20))
  var order = List.filled_by(entries.size, at => at)
  rng.shuffle(edit order)

  before = outcome_of(amounts.read(borrowed(entries)))
  after = outcome_of(amounts.read(order.map(at => entries[at][..])))
  expect after.convention == before.convention
  expect after.readings == order.map(at => before.readings[at])
  expect after.conflicts.map(at => order[at]).sorted() == before.conflicts
  expect after.proofs.map(proofs => proofs.map(at => order[at]).sorted()) == before.proofs
}

test "a source of many batches matches the plain parser" {
  var rng = random.new(each(1..4))
  expect_match(borrowed(messy_source(edit rng, 1000)))
}

// From 1,500 entries on, a source is scanned in pieces, and from 5,000 they're settled in parallel.
test "a source that's cut into pieces matches the plain parser" {
  set_time_limit(120s)
  size = each(1499, 1500, 1501, 4999, 5000)
  var rng = random.new(size)
  expect_match(borrowed(messy_source(edit rng, size)))
}

test "one entry in any piece settles, disputes or contradicts the whole source" {
  set_time_limit(120s)
  var entries = List<Str>.filled_by(1600, at => if at % 2 == 0 { "1,230-" } else { "1.230-" })
  entries[each(0, 400, 401, 1599)] = "0,50 €"
  expect_match(entries)
  expect_match(entries, Convention { formats: [:point_comma] })

  entries[700] = "7,5"
  entries[1100] = "2.50"
  expect_match(entries)
}
