// Makes up the sources of an accounting practice's year-end import.

import amounts { Format, Negative }
import random { Rng }

pub table Kind | count: Int | fewest: Int | most: Int {
  statement    | 1500       | 10          | 200
  ledger       | 490        | 1000        | 20_000
  dump         | 10         | 500_000     | 500_000
}

data Client {
  format: Format,
  negative: Negative,
  space: Text,
  before: Text,  // The currency mark is on one side of the number, if there is one.
  after: Text,
  column: Size,
  is_right_aligned: Bool,
}

// For each Kind, the text of each of its sources.
pub fn year_end() -> List<List<Text>> {
  var rng = random.new(1)
  Kind.all.map(kind => List.filled_by(kind.count, at => source_text(edit rng, kind, at)))
}

// Sources take turns at each choice, so that even the ten largest are spread over them.
fn source_text(edit rng: Rng, kind: Kind, at: Size) -> Text {
  client = Client {
    ..any_client(edit rng, has_currency: at % 4 is 1 | 2),
    format: Format.all[at % 7],
    negative: Negative.all[(at + at / 5) % 5],
    space: if at / 7 % 2 == at % 7 % 2 { " " } else { "\u{a0}" },
    column: if at % 5 == 4 { rng.between(16, 48) } else { 0 },
  }

  var text = ""
  for _ in 0..rng.between(kind.fewest, kind.most) {
    entry = if rng.chance(0.01) { odd_entry(edit rng, client) } else { client.any_amount(edit rng) }
    text.add(
      if client.is_right_aligned {
        entry.pad_start(client.column)
      } else {
        entry.pad_end(client.column)
      }
    )
    text.push('\n')
  }

  text
}

fn any_client(edit rng: Rng, has_currency: Bool) -> Client {
  marks = [("$", ""), ("£", ""), ("₹", ""), ("CHF ", ""), ("", " €"), ("", " EUR"), ("", " kr.")]
  (before, after) = if has_currency { marks[rng.below(marks.size)] } else { ("", "") }
  Client {
    format: Format.all[rng.below(7)],
    negative: Negative.all[rng.below(5)],
    space: " ",
    before,
    after,
    column: 0,
    is_right_aligned: rng.chance(0.75),
  }
}

fn Client.any_amount(self, edit rng: Rng) -> Text {
  digits = rng.between(1, 9)
  cents = rng.between(10.pow(digits - 1), 10.pow(digits) - 1)
  group_mark = match @format.group_mark {
    :comma => ","
    :point => "."
    :space => @space
    :apostrophe => "'"
  }

  var whole = "{cents / 100}"
  var at = whole.size - 3
  while at > 0 {
    whole.insert(at, group_mark)
    at -= @format.group_size
  }

  decimal_mark = if @format.decimal_mark == :point { "." } else { "," }
  amount = "{@before}{whole}{decimal_mark}{(cents % 100).zero_pad(2)}{@after}"
  if rng.below(3) != 0 { return amount }
  match @negative {
    :leading_minus => "-{amount}"
    :trailing_minus => "{amount}-"
    :parentheses => "({amount})"
    :credit => "{amount} CR"
    :debit => "{amount} DR"
  }
}

fn odd_entry(edit rng: Rng, client: Client) -> Text {
  headings = ["Amount", "Total", "Balance brought forward", "Page {rng.between(1, 300)}"]
  match rng.below(4) {
    0 => ""
    1 => headings[rng.below(headings.size)]
    2 => {
      var chars = client.any_amount(edit rng).char_list()
      slips = "Olx.,- /".char_list()
      chars[rng.below(chars.size)] = slips[rng.below(slips.size)]
      chars.map(char => "{char}").join("")
    }
    else => {
      other = any_client(edit rng, has_currency: rng.chance(0.5))
      other.any_amount(edit rng)
    }
  }
}
