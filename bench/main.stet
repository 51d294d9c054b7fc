// Times the package on a million entries from each of several kinds of source, and on tiny ones.

import amounts { Report }
import random { Rng }

const entry_count = 1_000_000
const rounds = 7

type Source = bare | german | french | padded | ragged | wide | rates | huge | junk

fn main() {
  for source in Source.all {
    var rng = random.new(1), text = ""
    for _ in 0..entry_count { text.add("{entry(edit rng, source)}\n") }
    entries = text.lines()
    lines_time = best_time(() => amounts.read_lines(text))
    entries_time = best_time(() => amounts.read(entries))
    Console.print("{source.name.pad_end(7)} read_lines {lines_time}, read {entries_time}")
  }

  tiny: List<Str> = ["1.234,50", "2.500", "87,10-"]
  for size in [0, 1, 3] {
    start = Clock.monotonic()
    var proof_count = 0
    for _ in 0..100_000 {
      proof_count += amounts.read(tiny[..size]).proofs(:format).size
    }

    nanoseconds = (Clock.monotonic() - start).micros() / 100
    Console.print("{size} entries: {nanoseconds} ns a source, {proof_count} proofs in all")
  }
}

fn entry(edit rng: Rng, source: Source) -> Text {
  whole = rng.below(10.pow(rng.between(1, 8))).with_commas()
  cents = rng.below(100).zero_pad(2)
  is_negative = rng.chance(0.3)
  match source {
    :bare => "{if is_negative { "-" } else { "" }}{whole.replace(",", "")}.{cents}"
    :german => "{whole.replace(",", ".")},{cents}{if is_negative { "-" } else { "" }}"
    :french =>
      "{whole.replace(",", "\u{202f}")},{cents}\u{a0}€{if is_negative { " CR" } else { "" }}"
    :padded => "${"{whole}.{cents}".pad_start(40)}"
    :ragged => "{" ".repeat(rng.below(50))}{whole}.{cents}{if is_negative { "-" } else { "" }}"
    :wide => "${"{whole}.{cents}".pad_start(80)}"
    :rates => "{whole}.{cents}{rng.below(100).zero_pad(2)}"
    :huge => "{(10.pow(15) + rng.below(10.pow(15))).with_commas()}.{cents}"
    :junk => "invoice {rng.next().hex(16)}"
  }
}

fn best_time(read: fn() -> Report) -> Text {
  var best = 1h
  for _ in 0..rounds {
    start = Clock.monotonic()
    report = read()
    best = min(best, Clock.monotonic() - start)
    if report.readings.size != entry_count { panic("every entry has a reading") }
  }

  "{(F64(best.micros()) * 1000.0 / F64(entry_count)).to_fixed(1).pad_start(5)} ns an entry"
}
