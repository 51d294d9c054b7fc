// Chooses a source's convention. It only counts clues, so the order of the entries can't matter.

import ./convention { Convention, Format, Negative }
import ./currencies
import ./layout { Clue }

// A clue, and how many entries gave it.
pub data Tally { clue: Clue, count: Size }

pub data Verdict {
  survivors: Convention,

  // Some entry that was outvoted shows a decimal mark that no surviving format has.
  is_decimal_mark_disputed: Bool,
}

// The same votes three times over. Each list has one tally for all the clues that are alike in its
// part, so it's short, and says nothing of the other parts.
data Ballots { by_format: List<Tally>, by_sign: List<Tally>, by_currency: List<Tally> }

pub fn decide(tallies: [Tally], known: Convention) -> Verdict {
  ballots = Ballots {
    by_format: merged(tallies, clue => clue.fit.as_whole.bits | clue.fit.as_decimal.bits),
    by_sign: merged(tallies, clue => u8(Int(clue.sign))),
    by_currency: merged(tallies, clue => clue.currency else currencies.unmarked),
  }

  candidates = candidates_for(ballots, known)
  survivors = Convention {
    formats: best_fitting(
      candidates.formats,
      ballots.by_format,
      (clue, format) => clue.fit.has(format),
    ),
    negatives: best_fitting(
      candidates.negatives,
      ballots.by_sign,
      (clue, style) => clue.fits_negative(style),
    ),
    currencies: best_fitting(
      candidates.currencies,
      ballots.by_currency,
      (clue, name) => clue.fits_currency(name),
    ),
  }

  is_disputed =
    ballots.by_format.any(tally => disputes(tally.clue, candidates.formats, survivors.formats))
  Verdict { survivors, is_decimal_mark_disputed: is_disputed }
}

inline fn merged(tallies: [Tally], key_of: fn(Clue) -> u8) -> List<Tally> {
  // One more than the position of each key's sum, or 0 if it has none yet.
  var places = [u16(0); 256], sums = List<Tally>()
  sums.reserve_exact(min(tallies.size, 16))
  for tally in tallies {
    edit place = places[key_of(tally.clue)]
    if place > 0 {
      sums[place - 1].count += tally.count
    } else {
      sums.push(tally)
      place = u16(sums.size)
    }
  }

  sums
}

// Each list is in a fixed order with no repeats, however the caller wrote it.
fn candidates_for(ballots: Ballots, known: Convention) -> Convention {
  formats = Format.all.filter(format => known.formats.is_empty() or known.formats.has(format))
  var negatives =
    Negative.all.filter(style => known.negatives.is_empty() or known.negatives.has(style))

  // CR is negative unless the caller has ruled that out.
  if negatives.has(:credit) and ballots.by_sign.any(tally => tally.clue.sign == :credit) {
    negatives.retain(style => style != :debit)
  }

  var names = if known.currencies.is_empty() {
    ballots.by_currency.filter_map(tally => currencies.names[try tally.clue.currency])
  } else {
    known.currencies
  }

  names.sort()
  names.dedup()
  Convention { formats, negatives, currencies: names }
}

// Keeps the choices that fit the most entries. With no conflict, those are the ones that fit them
// all.
fn best_fitting<T: Copy + Owned + Equal>(
  choices: [T],
  tallies: [Tally],
  fits: fn(Clue, T) -> Bool,
) -> List<T> {
  claim every winner in result { choices.has(winner) }
  claim every winner in result {
    every rival in choices {
      support(rival, tallies, fits) <= support(winner, tallies, fits)
    }
  }

  claim every choice in choices {
    result.has(choice) or any rival in choices {
      support(rival, tallies, fits) > support(choice, tallies, fits)
    }
  }

  votes = choices.map(choice => votes_for(tallies, clue => fits(clue, choice)))
  most = votes.max() else return []
  choices.filter(choice => votes_for(tallies, clue => fits(clue, choice)) == most)
}

fn votes_for(tallies: [Tally], fits: fn(Clue) -> Bool) -> Int {
  tallies.sum(tally => if fits(tally.clue) { tally.count } else { 0 })
}

fn disputes(clue: Clue, candidates: [Format], survivors: [Format]) -> Bool {
  candidates.any(format => clue.fit.has(format)) and not candidates.any(format => {
    clue.fit.has(format) and survivors.any(survivor => survivor.decimal_mark == format.decimal_mark)
  })
}

spec fn support<T: Exact>(choice: T, tallies: [Tally], fits: fn(Clue, T) -> Bool) -> Int {
  tallies.sum(tally => if fits(tally.clue, choice) { tally.count } else { 0 })
}
