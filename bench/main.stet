// Times the package on a million entries from each of several kinds of source, and on tiny ones.

import amounts { Report, Settings }
import random { Rng }

const entry_count = 1_000_000
const rounds = 7

type Source =
  | bare
  | german
  | french
  | padded
  | ragged
  | wide
  | rates
  | huge
  | junk
  | sparse
  | dashed
  | till
  | cents

fn main() {
  for source in Source.all {
    var rng = random.new(1), text = ""
    for _ in 0..entry_count { text.add("{entry(edit rng, source)}\n") }
    entries = text.lines()
    settings = settings_for(source)
    lines_time = best_time(() => amounts.read_lines(text, settings: settings))
    entries_time = best_time(() => amounts.read(entries, settings: settings))
    Console.print("{source.name.pad_end(7)} read_lines {lines_time}, read {entries_time}")
  }

  tiny: List<Str> = ["1.234,50", "2.500", "87,10-"]
  for size in [0, 1, 3] {
    start = Clock.monotonic()
    var proof_count = 0
    for _ in 0..100_000 {
      proof_count += amounts.read(tiny[..size]).proofs(:format).size
    }

    nanoseconds = (Clock.monotonic() - start).micros() / 100
    Console.print("{size} entries: {nanoseconds} ns a source, {proof_count} proofs in all")
  }
}

fn settings_for(source: Source) -> Settings {
  match source {
    :sparse | :dashed => column_settings()
    :till => Settings { figures_are_in_cents: true }
    :cents => Settings { ..column_settings(), figures_are_in_cents: true }
    else => Settings {}
  }
}

fn column_settings() -> Settings {
  subtotals = List.filled_by(entry_count / 50, at => at * 50)
  Settings {
    skip_positions: subtotals,
    skip_blanks: true,
    dashes_are_zeros: true,
    total: :last_entry,
  }
}

fn entry(edit rng: Rng, source: Source) -> Text {
  whole = rng.below(10.pow(rng.between(1, 8))).with_commas()
  cents = rng.below(100).zero_pad(2)
  is_negative = rng.chance(0.3)
  match source {
    :bare => "{if is_negative { "-" } else { "" }}{whole.replace(",", "")}.{cents}"
    :german => "{whole.replace(",", ".")},{cents}{if is_negative { "-" } else { "" }}"
    :french =>
      "{whole.replace(",", "\u{202f}")},{cents}\u{a0}€{if is_negative { " CR" } else { "" }}"
    :padded => "${"{whole}.{cents}".pad_start(40)}"
    :ragged => "{" ".repeat(rng.below(50))}{whole}.{cents}{if is_negative { "-" } else { "" }}"
    :wide => "${"{whole}.{cents}".pad_start(80)}"
    :rates => "{whole}.{cents}{rng.below(100).zero_pad(2)}"
    :huge => "{(10.pow(15) + rng.below(10.pow(15))).with_commas()}.{cents}"
    :junk => "invoice {rng.next().hex(16)}"
    :sparse => match rng.below(3) {
      0 => ""
      1 => " $ -   "
      else => " $ {whole}.{cents} "
    }
    :dashed => if rng.chance(0.3) { "Fr. –.–" } else { "Fr. {whole.replace(",", "'")}.–" }
    :till => "{rng.below(10.pow(8)).zero_pad(10)}{if is_negative { "-" } else { "" }}"
    :cents => match rng.below(3) {
      0 => ""
      1 => "-"
      else => "{whole.replace(",", "")} EUR"
    }
  }
}

fn best_time(read: fn() -> Report) -> Text {
  var best = 1h
  for _ in 0..rounds {
    start = Clock.monotonic()
    report = read()
    best = min(best, Clock.monotonic() - start)
    if report.readings.size != entry_count { panic("every entry has a reading") }
    if report.check() is :unchecked(:no_value(_)) { panic("every item of a column has a value") }
  }

  "{(F64(best.micros()) * 1000.0 / F64(entry_count)).to_fixed(1).pad_start(5)} ns an entry"
}
