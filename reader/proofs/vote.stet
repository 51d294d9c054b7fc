part of vote

spec fn is_about(question: Question, part: Part) -> Bool {
  match question {
    :has_a_vote => true
    :fits_format(_) | :needs_mark(_, _) => part == :format
    :fits_negative(_) | :is_credit | :has_trailing_minus => part == :negative
    :fits_currency(_) | :names_currency(_) => part == :currency
  }
}

proof fn alike_clues_agree(a: Clue, b: Clue, part: Part) {
  require key_of(a, part) == key_of(b, part)
  claim every question: Question {
    if is_about(question, part) { says_yes(a, question) == says_yes(b, question) }
  }
}

proof fn one_yes_is_a_vote(tallies: [Tally], question: Question) {
  claim (yes_votes(tallies, question) > 0) == tallies.any(tally => says_yes(tally.clue, question))
  claim yes_votes(tallies, question) >= 0
}

// Whether `part` is `whole` with some items left out.
spec fn is_part_of<T: Exact>(part: [T], whole: [T]) -> Bool {
  opaque

  decreases whole.size

  if part.is_empty() or whole.is_empty() { return part.is_empty() }
  earlier = whole[..whole.size - 1]
  is_part_of(part, earlier)
    or (identical(part[part.size - 1], whole[whole.size - 1])
      and is_part_of(part[..part.size - 1], earlier))
}

proof fn a_part_keeps_order<T: Exact>(part: [T], whole: [T], is_before: fn(T, T) -> Bool) {
  require is_part_of(part, whole) and is_increasing(whole, is_before)
  claim is_increasing(part, is_before)
  claim every item in part {
    any other in whole { identical(item, other) }
  }

  decreases whole.size

  if part.size > 0 {
    spec earlier = whole[..whole.size - 1]
    if is_part_of(part, earlier) {
      a_part_keeps_order(part, earlier, is_before)
    } else {
      a_part_keeps_order(part[..part.size - 1], earlier, is_before)
    }
  }
}

proof fn filter_keeps_order<T: Exact>(
  items: [T],
  keeps: fn(T) -> Bool,
  is_before: fn(T, T) -> Bool,
) {
  require is_increasing(items, is_before)
  claim is_increasing(items.filter(keeps), is_before)
}

pub proof fn only_the_answers_matter(
  verdict: Verdict,
  known: Convention,
  a: fn(Question) -> Int,
  b: fn(Question) -> Int,
) {
  require is_verdict(verdict, known, a) and every question: Question { a(question) == b(question) }
  claim is_verdict(verdict, known, b)

  prove every format: Format {
    is_best_format(format, known, a) == is_best_format(format, known, b)
  }

  prove every style: Negative {
    is_best_style(style, known, a) == is_best_style(style, known, b)
  }
}

proof fn order_leaves_one_list<T: Exact>(a: [T], b: [T], is_before: fn(T, T) -> Bool) {
  require is_increasing(a, is_before) and is_increasing(b, is_before)
  require every x in a {
    every y in a { not (is_before(x, y) and is_before(y, x)) }
  }

  require every x in a {
    any y in b { identical(x, y) }
  }

  require every y in b {
    any x in a { identical(x, y) }
  }

  claim identical(a, b)
  decreases a.size

  if a.size > 0 {
    order_leaves_one_list(a[..a.size - 1], b[..b.size - 1], is_before)
  }
}

pub proof fn the_rules_leave_one_verdict(
  one: Verdict,
  other: Verdict,
  known: Convention,
  votes: fn(Question) -> Int,
) {
  require is_verdict(one, known, votes) and is_verdict(other, known, votes)
  claim one == other

  spec (x, y) = (one.survivors, other.survivors)
  prove every name: Text { x.currencies.has(name) == y.currencies.has(name) }
  order_leaves_one_list(x.formats, y.formats, (a, b) => Int(a) < Int(b))
  order_leaves_one_list(x.negatives, y.negatives, (a, b) => Int(a) < Int(b))
  order_leaves_one_list(x.currencies, y.currencies, (a, b) => a < b)
}
