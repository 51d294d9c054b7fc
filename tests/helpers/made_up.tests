// Makes up clients, the amounts that they write, and their typing mistakes.

import amounts { Format, Negative }
import random { Rng }

pub data Client { format: Format, negative: Negative, currency: Text, space: Text }

pub fn pick<T: Copy + Owned>(edit rng: Rng, choices: [T]) -> T { choices[rng.below(choices.size)] }

pub fn any_client(edit rng: Rng) -> Client {
  Client {
    format: pick(edit rng, Format.all),
    negative: pick(edit rng, Negative.all),
    currency: pick<Text>(edit rng, ["", "", "$", "€", "CHF", "kr.", "zł"]),
    space: pick<Text>(edit rng, [" ", "\u{a0}", "\u{202f}"]),
  }
}

// Every length is as likely as any other, and round amounts are common, since they look like 1,000.
pub fn any_cents(edit rng: Rng, max_digits: Int) -> Int {
  digits = rng.between(1, max_digits)
  cents = rng.below(if digits == 19 { Int.max_value() } else { 10.pow(digits) })
  (cents - cents % pick(edit rng, [1, 10, 100, 10_000])) * pick(edit rng, [1, 1, -1])
}

pub fn Client.write_number(self, edit rng: Rng, cents: Int) -> Text {
  group_mark = match @format.group_mark {
    :comma => ","
    :point => "."
    :space => @space
    :apostrophe => pick<Text>(edit rng, ["'", "\u{2019}"])
  }

  var text = "{cents / 100}"
  if rng.chance(0.8) {
    var at = text.size - 3
    while at > 0 {
      text.insert(at, group_mark)
      at -= if @format == :indian { 2 } else { 3 }
    }
  }

  fraction = (cents % 100).zero_pad(2)
  places = pick<Text>(edit rng, [fraction, fraction.trim_end_chars("0"), "{fraction}0"])
  if places.is_empty() { return text }
  "{text}{if @format.decimal_mark == :point { "." } else { "," }}{places}"
}

pub fn Client.write(self, edit rng: Rng, cents: Int) -> Text {
  number = @write_number(edit rng, cents.abs())
  @with_marks(edit rng, number, is_negative: cents < 0)
}

pub fn Client.with_marks(self, edit rng: Rng, number: Str, is_negative: Bool) -> Text {
  gap = pick<Text>(edit rng, ["", @space, " ".repeat(rng.below(30))])
  amount = if rng.chance(0.5) { "{@currency}{gap}{number}" } else { "{number}{gap}{@currency}" }
  if not is_negative { return amount }
  match @negative {
    :leading_minus => "{pick<Text>(edit rng, ["-", "\u{2212}"])}{amount}"
    :trailing_minus => "{amount}-"
    :parentheses => "({amount})"
    :credit => "{amount} CR"
    :debit => "{amount} DR"
  }
}

// The entries of one to three clients, some with typing mistakes.
pub fn messy_source(edit rng: Rng, size: Size) -> List<Text> {
  clients = List.filled_by(rng.between(1, 3), _ => any_client(edit rng))
  max_digits = pick(edit rng, [6, 8, 19])
  List.filled_by(size, _ => {
    entry = pick(edit rng, clients).write(edit rng, any_cents(edit rng, max_digits))
    if rng.chance(0.3) { mistype(edit rng, entry) } else { entry }
  })
}

fn mistype(edit rng: Rng, entry: Str) -> Text {
  var chars = entry.char_list()
  at = rng.below(chars.size)
  if rng.chance(0.5) { _ = chars.remove(at) }
  if rng.chance(0.8) {
    chars.insert(at, pick(edit rng, "0019.,.,' \t-+()$€R/\0\u{2013}".char_list()))
  }

  chars.map(char => "{char}").join("")
}

// The entries as `read` takes them.
pub fn borrowed(entries: [Text]) -> List<Str> { entries.map(entry => entry[..]) }
