// Chooses a source's convention. It only counts clues, so the order of the entries can't matter.

part proofs/vote

import ./convention { Convention, DecimalMark, Format, Negative, Part }
import ./currencies
import ./layout { Clue }

// A clue, and how many entries gave it.
pub data Tally { clue: Clue, count: Size } where count > 0

pub data Verdict {
  survivors: Convention,

  // Some entry that was outvoted shows a decimal mark that no surviving format has.
  is_decimal_mark_disputed: Bool,
}

// What the vote may ask of a source. The answer is how many of its entries say yes.
pub type Question =
  | has_a_vote
  | fits_format(Format)
  | fits_negative(Negative)
  | fits_currency(Text)
  | names_currency(Text)
  | is_credit
  | needs_mark(DecimalMark, List<Format>)  // It does in each known format that it fits.

pub spec fn says_yes(clue: Clue, question: Question) -> Bool {
  match question {
    :has_a_vote => true
    :fits_format(format) => clue.fit.has(format)
    :fits_negative(style) => clue.fits_negative(style)
    :fits_currency(name) => clue.currency is not some(at) or currencies.names[at] == name
    :names_currency(name) => clue.currency is some(at) and currencies.names[at] == name
    :is_credit => clue.sign == :credit
    :needs_mark(mark, known) => (any format: Format {
      allows(known, format) and clue.fit.has(format)
    })
      and every format: Format {
        if allows(known, format) and clue.fit.has(format) { format.decimal_mark == mark }
      }
  }
}

pub spec fn yes_votes(tallies: [Tally], question: Question) -> Int {
  tallies.sum(tally => if says_yes(tally.clue, question) { tally.count } else { 0 })
}

pub spec fn allows<T: Exact>(known: [T], choice: T) -> Bool {
  known.is_empty() or known.has(choice)
}

// The rules of the vote, for a source that gives these answers.
pub spec fn is_verdict(verdict: Verdict, known: Convention, votes: fn(Question) -> Int) -> Bool {
  survivors = verdict.survivors
  is_in_order(survivors)
    and (every format: Format {
      survivors.formats.has(format) == is_best_format(format, known, votes)
    })
    and (every style: Negative {
      survivors.negatives.has(style) == is_best_style(style, known, votes)
    })
    and (every name: Text {
      survivors.currencies.has(name) == is_best_currency(name, known, votes)
    })
    and verdict.is_decimal_mark_disputed == is_disputed(survivors, known, votes)
}

pub spec fn is_disputed(
  survivors: Convention,
  known: Convention,
  votes: fn(Question) -> Int,
) -> Bool {
  any mark: DecimalMark {
    votes(:needs_mark(mark, known.formats)) > 0
      and every format in survivors.formats { format.decimal_mark != mark }
  }
}

pub spec fn is_best_format(format: Format, known: Convention, votes: fn(Question) -> Int) -> Bool {
  allows(known.formats, format) and every rival: Format {
    if allows(known.formats, rival) { votes(:fits_format(rival)) <= votes(:fits_format(format)) }
  }
}

pub spec fn is_best_style(style: Negative, known: Convention, votes: fn(Question) -> Int) -> Bool {
  credits = votes(:is_credit)
  may_be(style, known, credits) and every rival: Negative {
    if may_be(rival, known, credits) {
      votes(:fits_negative(rival)) <= votes(:fits_negative(style))
    }
  }
}

// CR is negative unless the caller has ruled that out.
pub spec fn may_be(style: Negative, known: Convention, credits: Int) -> Bool {
  allows(known.negatives, style)
    and not (style == :debit and credits > 0 and allows(known.negatives, :credit))
}

pub spec fn is_best_currency(name: Text, known: Convention, votes: fn(Question) -> Int) -> Bool {
  is_candidate(name, known, votes) and every rival: Text {
    if is_candidate(rival, known, votes) {
      votes(:fits_currency(rival)) <= votes(:fits_currency(name))
    }
  }
}

pub spec fn is_candidate(name: Text, known: Convention, votes: fn(Question) -> Int) -> Bool {
  if known.currencies.is_empty() {
    votes(:names_currency(name)) > 0
  } else {
    known.currencies.has(name)
  }
}

// Each list is in a fixed order with no repeats, however the caller wrote `known`.
pub spec fn is_in_order(choices: Convention) -> Bool {
  opaque
  is_increasing(choices.formats, (a, b) => Int(a) < Int(b))
    and is_increasing(choices.negatives, (a, b) => Int(a) < Int(b))
    and is_increasing(choices.currencies, (a, b) => a < b)
}

pub spec fn is_increasing<T: Exact>(items: [T], is_before: fn(T, T) -> Bool) -> Bool {
  every later in 0..items.size {
    every at in 0..later { is_before(items[at], items[later]) }
  }
}

// The same votes three times over. Each list has one tally for all the clues that are alike in its
// part, so it's short, and says nothing of the other parts.
data Ballots { by_format: List<Tally>, by_sign: List<Tally>, by_currency: List<Tally> }

pub fn decide(tallies: [Tally], known: Convention) -> Verdict {
  proved require yes_votes(tallies, :has_a_vote) <= 1 << 48
  claim is_verdict(result, known, question => yes_votes(tallies, question))

  ballots = Ballots {
    by_format: merged(tallies, :format),
    by_sign: merged(tallies, :negative),
    by_currency: merged(tallies, :currency),
  }

  candidates = candidates_for(ballots, known)
  survivors = Convention {
    formats: best_formats(candidates.formats, ballots.by_format),
    negatives: best_styles(candidates.negatives, ballots.by_sign),
    currencies: best_currencies(candidates.currencies, ballots.by_currency),
  }

  proof survivors_keep_their_order(candidates, survivors)
  prove every format: Format {
    yes_votes(ballots.by_format, :fits_format(format)) == yes_votes(tallies, :fits_format(format))
  }

  prove every style: Negative {
    yes_votes(ballots.by_sign, :fits_negative(style)) == yes_votes(tallies, :fits_negative(style))
  }

  prove every name: Text {
    yes_votes(ballots.by_currency, :fits_currency(name)) == yes_votes(tallies, :fits_currency(name))
  }

  prove every name: Text {
    yes_votes(ballots.by_currency, :names_currency(name))
      == yes_votes(tallies, :names_currency(name))
  }

  prove yes_votes(ballots.by_sign, :is_credit) == yes_votes(tallies, :is_credit)
  prove every mark: DecimalMark {
    yes_votes(ballots.by_format, :needs_mark(mark, known.formats))
      == yes_votes(tallies, :needs_mark(mark, known.formats))
  }

  prove every format: Format {
    survivors.formats.has(format)
      == is_best_format(format, known, question => yes_votes(tallies, question))
  }

  prove every style: Negative {
    survivors.negatives.has(style)
      == is_best_style(style, known, question => yes_votes(tallies, question))
  }

  prove every name: Text {
    survivors.currencies.has(name)
      == is_best_currency(name, known, question => yes_votes(tallies, question))
  }

  prove candidates.formats.has(known.formats.first() else :comma_point)
  has_dispute = is_mark_disputed(
    ballots.by_format,
    candidates.formats,
    survivors.formats,
    proof_only(known.formats),
  )
  Verdict { survivors, is_decimal_mark_disputed: has_dispute }
}

// Clues that have the same key are alike in this part.
inline fn key_of(clue: Clue, part: Part) -> u8 {
  match part {
    :format => clue.fit.as_whole.bits | clue.fit.as_decimal.bits
    :negative => u8(Int(clue.sign))
    :currency => clue.currency else currencies.unmarked
  }
}

inline fn merged(tallies: [Tally], part: Part) -> List<Tally> {
  proved require yes_votes(tallies, :has_a_vote) <= 1 << 48
  claim yes_votes(result, :has_a_vote) == yes_votes(tallies, :has_a_vote)
  claim every question: Question {
    if is_about(question, part) { yes_votes(result, question) == yes_votes(tallies, question) }
  }

  // One more than the position of each key's sum, or 0 if it has none yet.
  var places = [u16(0); 256], sums = List<Tally>()
  sums.reserve_exact(min(tallies.size, 16))
  for at, tally in tallies {
    invariant sums.size == places.count(place => place > 0)
    invariant every key in 0..256 {
      places[key] == 0
        or (places[key] <= sums.size and key_of(sums[places[key] - 1].clue, part) == key)
    }

    invariant yes_votes(sums, :has_a_vote) == yes_votes(tallies[..at], :has_a_vote)
    invariant every question: Question {
      if is_about(question, part) {
        yes_votes(sums, question) == yes_votes(tallies[..at], question)
      }
    }

    key = key_of(tally.clue, part)
    place = places[key]
    if place > 0 {
      proof alike_clues_agree(tally.clue, sums[place - 1].clue, part)
      prove sums[place - 1].count <= yes_votes(sums, :has_a_vote)
      prove yes_votes(tallies[..at + 1], :has_a_vote) <= yes_votes(tallies, :has_a_vote)
      sums[place - 1].count += tally.count
    } else {
      sums.push(tally)
      places[key] = u16(sums.size)
    }
  }

  sums
}

fn candidates_for(ballots: Ballots, known: Convention) -> Convention {
  spec credits = yes_votes(ballots.by_sign, :is_credit)
  claim is_in_order(result)
  claim every format: Format { result.formats.has(format) == allows(known.formats, format) }
  claim every style: Negative { result.negatives.has(style) == may_be(style, known, credits) }
  claim every name: Text {
    result.currencies.has(name)
      == is_candidate(name, known, question => yes_votes(ballots.by_currency, question))
  }

  formats = Format.all.filter(format => known.formats.is_empty() or known.formats.has(format))
  var negatives =
    Negative.all.filter(style => known.negatives.is_empty() or known.negatives.has(style))

  proof one_yes_is_a_vote(ballots.by_sign, :is_credit)
  if negatives.has(:credit) and ballots.by_sign.any(tally => tally.clue.sign == :credit) {
    negatives.retain(style => style != :debit)
  }

  var names = if known.currencies.is_empty() {
    ballots.by_currency.filter_map(tally => currencies.names[try tally.clue.currency])
  } else {
    known.currencies
  }

  prove every name: Text {
    names.has(name)
      == is_candidate(name, known, question => yes_votes(ballots.by_currency, question))
  } by {
    one_yes_is_a_vote(ballots.by_currency, :names_currency(name))
  }

  names.sort()
  names.dedup()
  Convention { formats, negatives, currencies: names }
}

inline fn best_formats(choices: [Format], tallies: [Tally]) -> List<Format> {
  proved require yes_votes(tallies, :has_a_vote) <= 1 << 48
  claim is_part_of(result, choices) and result.is_empty() == choices.is_empty()
  claim every format: Format {
    result.has(format)
      == (choices.has(format) and every rival in choices {
        yes_votes(tallies, :fits_format(rival)) <= yes_votes(tallies, :fits_format(format))
      })
  }

  prove every format: Format {
    support(format, tallies, (clue, each) => clue.fit.has(each))
      == yes_votes(tallies, :fits_format(format))
  }

  best_fitting(choices, tallies, (clue, each) => clue.fit.has(each))
}

inline fn best_styles(choices: [Negative], tallies: [Tally]) -> List<Negative> {
  proved require yes_votes(tallies, :has_a_vote) <= 1 << 48
  claim is_part_of(result, choices) and result.is_empty() == choices.is_empty()
  claim every style: Negative {
    result.has(style)
      == (choices.has(style) and every rival in choices {
        yes_votes(tallies, :fits_negative(rival)) <= yes_votes(tallies, :fits_negative(style))
      })
  }

  prove every style: Negative {
    support(style, tallies, (clue, each) => clue.fits_negative(each))
      == yes_votes(tallies, :fits_negative(style))
  }

  best_fitting(choices, tallies, (clue, each) => clue.fits_negative(each))
}

inline fn best_currencies(choices: [Text], tallies: [Tally]) -> List<Text> {
  proved require yes_votes(tallies, :has_a_vote) <= 1 << 48
  claim is_part_of(result, choices) and result.is_empty() == choices.is_empty()
  claim every name: Text {
    result.has(name)
      == (choices.has(name) and every rival in choices {
        yes_votes(tallies, :fits_currency(rival)) <= yes_votes(tallies, :fits_currency(name))
      })
  }

  prove every name: Text {
    support(name, tallies, (clue, each) => clue.fits_currency(each))
      == yes_votes(tallies, :fits_currency(name))
  }

  best_fitting(choices, tallies, (clue, each) => clue.fits_currency(each))
}

// Keeps the choices that fit the most entries. With no conflict, those are the ones that fit them
// all.
fn best_fitting<T: Copy + Owned + Equal>(
  choices: [T],
  tallies: [Tally],
  fits: fn(Clue, T) -> Bool,
) -> List<T> {
  proved require yes_votes(tallies, :has_a_vote) <= 1 << 48
  claim is_part_of(result, choices)
  claim result.is_empty() == choices.is_empty()
  claim every winner in result { choices.has(winner) }
  claim every winner in result {
    every rival in choices {
      support(rival, tallies, fits) <= support(winner, tallies, fits)
    }
  }

  claim every choice in choices {
    result.has(choice) or any rival in choices {
      support(rival, tallies, fits) > support(choice, tallies, fits)
    }
  }

  votes = choices.map(choice => votes_for(tallies, clue => fits(clue, choice)))
  most = votes.max() else return []
  proof filter_gives_a_part(choices, choice => support(choice, tallies, fits) == most)
  choices.filter(choice => votes_for(tallies, clue => fits(clue, choice)) == most)
}

fn votes_for(tallies: [Tally], fits: fn(Clue) -> Bool) -> Int {
  proved require yes_votes(tallies, :has_a_vote) <= 1 << 48
  claim result == tallies.sum(each => if fits(each.clue) { each.count } else { 0 })

  var votes = 0
  for at, tally in tallies {
    invariant votes == tallies[..at].sum(each => if fits(each.clue) { each.count } else { 0 })
    invariant 0 <= votes <= yes_votes(tallies[..at], :has_a_vote)

    prove yes_votes(tallies[..at + 1], :has_a_vote) <= yes_votes(tallies, :has_a_vote)
    votes += if fits(tally.clue) { tally.count } else { 0 }
  }

  votes
}

fn is_mark_disputed(
  tallies: [Tally],
  candidates: [Format],
  survivors: [Format],
  known: ProofOnly<List<Format>>,
) -> Bool {
  proved require survivors.size > 0
    and every format: Format { candidates.has(format) == allows(known, format) }
  proved require known.size <= 1 << 48
  claim result == any mark: DecimalMark {
    yes_votes(tallies, :needs_mark(mark, known)) > 0
      and every format in survivors { format.decimal_mark != mark }
  }

  spec other: DecimalMark = if survivors[0].decimal_mark == :point { :comma } else { :point }
  proof one_yes_is_a_vote(tallies, :needs_mark(other, known))
  prove every clue: Clue {
    disputes(clue, candidates, survivors)
      == (says_yes(clue, :needs_mark(other, known))
        and every format in survivors { format.decimal_mark != other })
  }

  tallies.any(tally => disputes(tally.clue, candidates, survivors))
}

fn disputes(clue: Clue, candidates: [Format], survivors: [Format]) -> Bool {
  candidates.any(format => clue.fit.has(format)) and not candidates.any(format => {
    clue.fit.has(format) and survivors.any(survivor => survivor.decimal_mark == format.decimal_mark)
  })
}

spec fn support<T: Exact>(choice: T, tallies: [Tally], fits: fn(Clue, T) -> Bool) -> Int {
  tallies.sum(tally => if fits(tally.clue, choice) { tally.count } else { 0 })
}
