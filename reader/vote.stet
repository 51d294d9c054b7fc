// Chooses a source's convention. It only counts clues, so the order of the entries can't matter.

part proofs/vote

import ./convention { Convention, DecimalMark, Format, Negative, Part }
import ./currencies
import ./layout { Clue }

// A clue, and how many entries gave it.
pub data Tally { clue: Clue, count: Size } where count > 0

pub data Verdict {
  // What the caller said, which settles the cases that the entries can't.
  known: Convention,
  survivors: Convention,

  // Some entry that was outvoted shows a decimal mark that no surviving format has.
  is_decimal_mark_disputed: Bool,

  // The caller lists the trailing minus, or lists no style while some entry has one.
  may_minus_trail: Bool,
}

// What the vote may ask of a source. The answer is how many of its entries say yes.
pub type Question =
  | has_a_vote
  | fits_format(Format)
  | fits_negative(Negative)
  | fits_currency(Text)
  | names_currency(Text)
  | is_credit
  | has_trailing_minus
  | needs_mark(DecimalMark, List<Format>)  // It does in each known format that it fits.

pub spec fn says_yes(clue: Clue, question: Question) -> Bool {
  match question {
    :has_a_vote => true
    :fits_format(format) => clue.fit.has(format)
    :fits_negative(style) => clue.fits_negative(style)
    :fits_currency(name) => clue.currency is not some(at) or currencies.names[at] == name
    :names_currency(name) => clue.currency is some(at) and currencies.names[at] == name
    :is_credit => clue.sign == :credit
    :has_trailing_minus => clue.sign is :trailing_minus | :minus_after_abbreviation
    :needs_mark(mark, known) => (any format: Format {
      allows(known, format) and clue.fit.has(format)
    })
      and every format: Format {
        if allows(known, format) and clue.fit.has(format) { format.decimal_mark == mark }
      }
  }
}

pub spec fn yes_votes(tallies: [Tally], question: Question) -> Int {
  tallies.sum(tally => if says_yes(tally.clue, question) { tally.count } else { 0 })
}

pub spec fn allows<T: Exact>(known: [T], choice: T) -> Bool {
  known.is_empty() or known.has(choice)
}

// The rules of the vote, for a source that gives these answers.
pub spec fn is_verdict(verdict: Verdict, known: Convention, votes: fn(Question) -> Int) -> Bool {
  survivors = verdict.survivors
  verdict.known == known
    and is_in_order(survivors)
    and (every format: Format {
      survivors.formats.has(format) == is_best_format(format, known, votes)
    })
    and (every style: Negative {
      survivors.negatives.has(style) == is_best_style(style, known, votes)
    })
    and (every name: Text {
      survivors.currencies.has(name) == is_best_currency(name, known, votes)
    })
    and verdict.is_decimal_mark_disputed == is_disputed(survivors, known, votes)
    and verdict.may_minus_trail == may_trail(known, votes(:has_trailing_minus))
}

pub spec fn may_trail(known: Convention, trailing_count: Int) -> Bool {
  known.negatives.has(:trailing_minus) or (known.negatives.is_empty() and trailing_count > 0)
}

pub spec fn is_disputed(
  survivors: Convention,
  known: Convention,
  votes: fn(Question) -> Int,
) -> Bool {
  any mark: DecimalMark {
    votes(:needs_mark(mark, known.formats)) > 0
      and every format in survivors.formats { format.decimal_mark != mark }
  }
}

pub spec fn is_best_format(format: Format, known: Convention, votes: fn(Question) -> Int) -> Bool {
  allows(known.formats, format) and every rival: Format {
    if allows(known.formats, rival) { votes(:fits_format(rival)) <= votes(:fits_format(format)) }
  }
}

pub spec fn is_best_style(style: Negative, known: Convention, votes: fn(Question) -> Int) -> Bool {
  credits = votes(:is_credit)
  may_be(style, known, credits) and every rival: Negative {
    if may_be(rival, known, credits) {
      votes(:fits_negative(rival)) <= votes(:fits_negative(style))
    }
  }
}

// CR is negative unless the caller has ruled that out.
pub spec fn may_be(style: Negative, known: Convention, credits: Int) -> Bool {
  allows(known.negatives, style)
    and not (style == :debit and credits > 0 and allows(known.negatives, :credit))
}

pub spec fn is_best_currency(name: Text, known: Convention, votes: fn(Question) -> Int) -> Bool {
  is_candidate(name, known, votes) and every rival: Text {
    if is_candidate(rival, known, votes) {
      votes(:fits_currency(rival)) <= votes(:fits_currency(name))
    }
  }
}

pub spec fn is_candidate(name: Text, known: Convention, votes: fn(Question) -> Int) -> Bool {
  if known.currencies.is_empty() {
    votes(:names_currency(name)) > 0
  } else {
    known.currencies.has(name)
  }
}

// Each list is in a fixed order with no repeats, however the caller wrote `known`.
pub spec fn is_in_order(choices: Convention) -> Bool {
  is_increasing(choices.formats, (a, b) => Int(a) < Int(b))
    and is_increasing(choices.negatives, (a, b) => Int(a) < Int(b))
    and is_increasing(choices.currencies, (a, b) => a < b)
}

pub spec fn is_increasing<T: Exact>(items: [T], is_before: fn(T, T) -> Bool) -> Bool {
  every later in 0..items.size {
    every at in 0..later { is_before(items[at], items[later]) }
  }
}

// The same votes three times over. Each list has one tally for all the clues that are alike in its
// part, so it's short, and says nothing of the other parts.
type Ballots { by_format: List<Tally>, by_sign: List<Tally>, by_currency: List<Tally> }
  claim yes_votes(@by_format, :has_a_vote) <= 1 << 48
  claim yes_votes(@by_sign, :has_a_vote) <= 1 << 48
  claim yes_votes(@by_currency, :has_a_vote) <= 1 << 48

spec fn Ballots.answer(self, question: Question) -> Int {
  if is_about(question, :format) { return yes_votes(@by_format, question) }
  yes_votes(if is_about(question, :negative) { @by_sign } else { @by_currency }, question)
}

pub fn decide(tallies: [Tally], known: Convention) -> Verdict {
  proved require yes_votes(tallies, :has_a_vote) <= 1 << 48
  claim is_verdict(result, known, question => yes_votes(tallies, question))

  ballots = ballots_of(tallies)
  verdict = ballots.decide(known)
  proof only_the_answers_matter(
    verdict,
    known,
    question => ballots.answer(question),
    question => yes_votes(tallies, question),
  )
  verdict
}

fn ballots_of(tallies: [Tally]) -> Ballots {
  proved require yes_votes(tallies, :has_a_vote) <= 1 << 48
  claim every question: Question { result.answer(question) == yes_votes(tallies, question) }

  Ballots {
    by_format: merged(tallies, :format),
    by_sign: merged(tallies, :negative),
    by_currency: merged(tallies, :currency),
  }
}

fn Ballots.decide(self, known: Convention) -> Verdict {
  claim is_verdict(result, known, question => @answer(question))

  allowed = allowed_formats(known)
  survivors = Convention {
    formats: @best_formats(allowed, known),
    negatives: @best_styles(known),
    currencies: @best_currencies(known),
  }

  has_dispute = @disputes_mark(allowed, survivors, known)
  Verdict {
    known,
    survivors,
    is_decimal_mark_disputed: has_dispute,
    may_minus_trail: @may_minus_trail(known),
  }
}

fn Ballots.may_minus_trail(self, known: Convention) -> Bool {
  claim result == may_trail(known, @answer(:has_trailing_minus))

  if not known.negatives.is_empty() { return known.negatives.has(:trailing_minus) }
  @by_sign.any(tally => tally.clue.has_trailing_minus())
}

// Clues that have the same key are alike in this part.
inline fn key_of(clue: Clue, part: Part) -> u8 {
  match part {
    :format => clue.fit.as_whole.bits | clue.fit.as_decimal.bits
    :negative => u8(Int(clue.sign))
    :currency => clue.currency else currencies.unmarked
  }
}

inline fn merged(tallies: [Tally], part: Part) -> List<Tally> {
  proved require yes_votes(tallies, :has_a_vote) <= 1 << 48
  claim yes_votes(result, :has_a_vote) == yes_votes(tallies, :has_a_vote)
  claim every question: Question {
    if is_about(question, part) { yes_votes(result, question) == yes_votes(tallies, question) }
  }

  // One more than the position of each key's sum, or 0 if it has none yet.
  var places = [u16(0); 256], sums = List<Tally>()
  sums.reserve_exact(min(tallies.size, 16))
  for at, tally in tallies {
    invariant sums.size == places.count(place => place > 0)
    invariant every key in 0..256 {
      places[key] == 0
        or (places[key] <= sums.size and key_of(sums[places[key] - 1].clue, part) == key)
    }

    invariant yes_votes(sums, :has_a_vote) == yes_votes(tallies[..at], :has_a_vote)
    invariant every question: Question {
      if is_about(question, part) {
        yes_votes(sums, question) == yes_votes(tallies[..at], question)
      }
    }

    key = key_of(tally.clue, part)
    place = places[key]
    if place > 0 {
      proof alike_clues_agree(tally.clue, sums[place - 1].clue, part)
      prove sums[place - 1].count <= yes_votes(sums, :has_a_vote)
      prove yes_votes(tallies[..at + 1], :has_a_vote) <= yes_votes(tallies, :has_a_vote)
      sums[place - 1].count += tally.count
    } else {
      sums.push(tally)
      places[key] = u16(sums.size)
    }
  }

  sums
}

spec fn are_allowed(formats: [Format], known: Convention) -> Bool {
  not formats.is_empty()
    and is_increasing(formats, (a, b) => Int(a) < Int(b))
    and every format: Format { formats.has(format) == allows(known.formats, format) }
}

fn allowed_formats(known: Convention) -> List<Format> {
  claim are_allowed(result, known)

  formats = Format.all.filter(format => known.formats.is_empty() or known.formats.has(format))
  proof filter_keeps_order(
    Format.all,
    format => known.formats.is_empty() or known.formats.has(format),
    (a, b) => Int(a) < Int(b),
  )
  prove formats.has(known.formats.first() else :comma_point)
  formats
}

fn Ballots.best_formats(self, allowed: [Format], _known: Convention) -> List<Format> {
  proved require are_allowed(allowed, _known)
  claim not result.is_empty() and is_increasing(result, (a, b) => Int(a) < Int(b))
  claim every format: Format {
    result.has(format) == is_best_format(format, _known, question => @answer(question))
  }

  best = best_fitting(allowed, @by_format, (clue, format) => clue.fit.has(format))
  proof a_part_keeps_order(best, allowed, (a, b) => Int(a) < Int(b))
  prove every format: Format {
    support(format, @by_format, (clue, each) => clue.fit.has(each)) == @answer(:fits_format(format))
  }

  best
}

fn Ballots.allowed_styles(self, known: Convention) -> List<Negative> {
  claim is_increasing(result, (a, b) => Int(a) < Int(b))
  claim every style: Negative {
    result.has(style) == may_be(style, known, @answer(:is_credit))
  }

  listed = known.negatives
  proof one_yes_is_a_vote(@by_sign, :is_credit)
  is_ledger =
    (listed.is_empty() or listed.has(:credit)) and @by_sign.any(tally => tally.clue.sign == :credit)
  proof filter_keeps_order(
    Negative.all,
    style => (listed.is_empty() or listed.has(style)) and not (is_ledger and style == :debit),
    (a, b) => Int(a) < Int(b),
  )
  Negative.all.filter(
    style => (listed.is_empty() or listed.has(style)) and not (is_ledger and style == :debit)
  )
}

fn Ballots.best_styles(self, known: Convention) -> List<Negative> {
  claim is_increasing(result, (a, b) => Int(a) < Int(b))
  claim every style: Negative {
    result.has(style) == is_best_style(style, known, question => @answer(question))
  }

  allowed = @allowed_styles(known)
  best = best_fitting(allowed, @by_sign, (clue, style) => clue.fits_negative(style))
  proof a_part_keeps_order(best, allowed, (a, b) => Int(a) < Int(b))
  prove every style: Negative {
    support(style, @by_sign, (clue, each) => clue.fits_negative(each))
      == @answer(:fits_negative(style))
  }

  best
}

fn Ballots.allowed_currencies(self, known: Convention) -> List<Text> {
  claim is_increasing(result, (a, b) => a < b)
  claim every name: Text {
    result.has(name) == is_candidate(name, known, question => @answer(question))
  }

  var names = if known.currencies.is_empty() {
    @by_currency.filter_map(tally => currencies.names[try tally.clue.currency])
  } else {
    known.currencies
  }

  prove every name: Text {
    names.has(name) == is_candidate(name, known, question => @answer(question))
  } by {
    one_yes_is_a_vote(@by_currency, :names_currency(name))
  }

  names.sort()
  names.dedup()
  names
}

fn Ballots.best_currencies(self, known: Convention) -> List<Text> {
  claim is_increasing(result, (a, b) => a < b)
  claim every name: Text {
    result.has(name) == is_best_currency(name, known, question => @answer(question))
  }

  allowed = @allowed_currencies(known)
  best = best_fitting(allowed, @by_currency, (clue, name) => clue.fits_currency(name))
  proof a_part_keeps_order(best, allowed, (a, b) => a < b)
  prove every name: Text {
    support(name, @by_currency, (clue, each) => clue.fits_currency(each))
      == @answer(:fits_currency(name))
  }

  best
}

// Keeps the choices that fit the most entries. With no conflict, those are the ones that fit them
// all.
fn best_fitting<T: Copy + Owned + Equal>(
  choices: [T],
  tallies: [Tally],
  fits: fn(Clue, T) -> Bool,
) -> List<T> {
  proved require yes_votes(tallies, :has_a_vote) <= 1 << 48
  claim is_part_of(result, choices)
  claim result.is_empty() == choices.is_empty()
  claim every winner in result { choices.has(winner) }
  claim every winner in result {
    every rival in choices {
      support(rival, tallies, fits) <= support(winner, tallies, fits)
    }
  }

  claim every choice in choices {
    result.has(choice) or any rival in choices {
      support(rival, tallies, fits) > support(choice, tallies, fits)
    }
  }

  var best = List<T>(), most = -1
  for at, choice in choices {
    invariant is_part_of(best, choices[..at])
      and best.is_empty() == (at == 0)
      and (at > 0 or most == -1)
    invariant every winner in best {
      choices.has(winner) and support(winner, tallies, fits) == most
    }

    invariant every k in 0..at {
      support(choices[k], tallies, fits) < most
        or (support(choices[k], tallies, fits) == most and best.has(choices[k]))
    }

    votes = votes_for(choice, tallies, fits)
    if votes > most {
      best.clear()
      most = votes
    }

    if votes == most { best.push(choice) }
  }

  best
}

fn votes_for<T>(choice: T, tallies: [Tally], fits: fn(Clue, T) -> Bool) -> Int {
  proved require yes_votes(tallies, :has_a_vote) <= 1 << 48
  claim result == support(choice, tallies, fits) and result >= 0

  var votes = 0
  for at, tally in tallies {
    invariant votes == support(choice, tallies[..at], fits)
    invariant 0 <= votes <= yes_votes(tallies[..at], :has_a_vote)

    prove yes_votes(tallies[..at + 1], :has_a_vote) <= yes_votes(tallies, :has_a_vote)
    votes += if fits(tally.clue, choice) { tally.count } else { 0 }
  }

  votes
}

fn Ballots.disputes_mark(
  self,
  allowed: [Format],
  survivors: Convention,
  _known: Convention,
) -> Bool {
  proved require not survivors.formats.is_empty() and are_allowed(allowed, _known)
  claim result == is_disputed(survivors, _known, question => @answer(question))

  formats = survivors.formats
  spec other: DecimalMark = if formats[0].decimal_mark == :point { :comma } else { :point }
  prove every clue: Clue {
    disputes(clue, allowed, formats)
      == (says_yes(clue, :needs_mark(other, _known.formats))
        and every format in formats { format.decimal_mark != other })
  }

  @by_format.any(tally => disputes(tally.clue, allowed, formats))
}

fn disputes(clue: Clue, candidates: [Format], survivors: [Format]) -> Bool {
  candidates.any(format => clue.fit.has(format)) and not candidates.any(format => {
    clue.fit.has(format) and survivors.any(survivor => survivor.decimal_mark == format.decimal_mark)
  })
}

spec fn support<T: Exact>(choice: T, tallies: [Tally], fits: fn(Clue, T) -> Bool) -> Int {
  tallies.sum(tally => if fits(tally.clue, choice) { tally.count } else { 0 })
}
