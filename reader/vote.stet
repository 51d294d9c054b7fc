// Chooses a source's convention. It only counts clues, so the order of the entries can't matter.

import ./convention { Convention, Format, Negative }
import ./currencies
import ./layout { Clue }

// A clue, and how many entries gave it.
pub data Tally { clue: Clue, count: Size }

pub data Verdict {
  survivors: Convention,

  // Some entry that was outvoted shows a decimal mark that no surviving format has.
  is_decimal_mark_disputed: Bool,
}

pub fn decide(tallies: [Tally], known: Convention) -> Verdict {
  candidates = candidates_for(tallies, known)
  survivors = Convention {
    formats: best_fitting(candidates.formats, tallies, (clue, format) => clue.fit.has(format)),
    negatives: best_fitting(
      candidates.negatives,
      tallies,
      (clue, style) => clue.fits_negative(style),
    ),
    currencies: best_fitting(
      candidates.currencies,
      tallies,
      (clue, name) => clue.fits_currency(name),
    ),
  }

  is_disputed = tallies.any(tally => disputes(tally.clue, candidates.formats, survivors.formats))
  Verdict { survivors, is_decimal_mark_disputed: is_disputed }
}

// Each list is in a fixed order with no repeats, however the caller wrote it.
fn candidates_for(tallies: [Tally], known: Convention) -> Convention {
  formats = Format.all.filter(format => known.formats.is_empty() or known.formats.has(format))
  var negatives =
    Negative.all.filter(style => known.negatives.is_empty() or known.negatives.has(style))

  // CR is negative unless the caller has ruled that out.
  if negatives.has(:credit) and tallies.any(tally => tally.clue.sign == :credit) {
    negatives.retain(style => style != :debit)
  }

  var names = if known.currencies.is_empty() {
    tallies.filter_map(tally => currencies.names[try tally.clue.currency])
  } else {
    known.currencies
  }

  names.sort()
  names.dedup()
  Convention { formats, negatives, currencies: names }
}

// Keeps the choices that fit the most entries. With no conflict, those are the ones that fit them
// all.
fn best_fitting<T: Copy + Owned + Equal>(
  choices: [T],
  tallies: [Tally],
  fits: fn(Clue, T) -> Bool,
) -> List<T> {
  claim every winner in result { choices.has(winner) }
  claim every winner in result {
    every rival in choices {
      support(rival, tallies, fits) <= support(winner, tallies, fits)
    }
  }

  claim every choice in choices {
    result.has(choice) or any rival in choices {
      support(rival, tallies, fits) > support(choice, tallies, fits)
    }
  }

  votes = choices.map(choice => votes_for(tallies, clue => fits(clue, choice)))
  most = votes.max() else return []
  choices.filter(choice => votes_for(tallies, clue => fits(clue, choice)) == most)
}

fn votes_for(tallies: [Tally], fits: fn(Clue) -> Bool) -> Int {
  tallies.sum(tally => if fits(tally.clue) { tally.count } else { 0 })
}

fn disputes(clue: Clue, candidates: [Format], survivors: [Format]) -> Bool {
  candidates.any(format => clue.fit.has(format)) and not candidates.any(format => {
    clue.fit.has(format) and survivors.any(survivor => survivor.decimal_mark == format.decimal_mark)
  })
}

spec fn support<T: Exact>(choice: T, tallies: [Tally], fits: fn(Clue, T) -> Bool) -> Int {
  tallies.sum(tally => if fits(tally.clue, choice) { tally.count } else { 0 })
}
