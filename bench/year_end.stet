// Times an accounting practice's year-end import: 2,000 sources and about 10 million amounts. The
// argument is the number of rounds. The digest on standard output is for comparing two builds.

import amounts { Part, Report }
import ./hashing { mix, mix_readings }
import ./practice { Kind, year_end }

type Source = entries(List<Str>) | lines(Str)

fn main() {
  rounds = Env.args().first()?.to_int() else 100
  texts = year_end()
  sources = texts.map(of_kind => List.filled_by(of_kind.size, at => {
    if at % 2 == 0 { Source.entries(of_kind[at].lines()) } else { Source.lines(of_kind[at]) }
  }))

  var digest: u64 = 0, counts = [0; 3], times = [0s; 3], taken = 0
  for kind, of_kind in sources {
    for source in of_kind {
      report = source.report()
      counts[kind] += report.readings.size
      add_to_digest(edit digest, report)
    }
  }

  for _ in 0..rounds {
    for kind, of_kind in sources {
      start = Clock.monotonic()
      for source in of_kind { taken += take_results(source.report()) }
      times[kind] += Clock.monotonic() - start
    }
  }

  Console.print("{counts.sum()} amounts, {taken} results, digest {digest.hex(16)}")
  for at, kind in Kind.all { log_time(kind.name, times[at] / rounds, counts[at]) }
  log_time("import", (times[0] + times[1] + times[2]) / rounds, counts.sum())
}

fn Source.report(self) -> Report {
  match self {
    :entries(entries) => amounts.read(entries)
    :lines(text) => amounts.read_lines(text)
  }
}

fn take_results(report: Report) -> Int {
  report.readings.size
    + report.convention.formats.size
    + Part.all.sum(part => report.proofs(part).size)
    + report.conflicts().size
}

fn add_to_digest(edit digest: u64, report: Report) {
  mix_readings(edit digest, report.readings)
  for byte in "{report.convention}".bytes { mix(edit digest, byte) }
  for part in Part.all {
    for position in report.proofs(part) { mix(edit digest, position) }
  }

  for position in report.conflicts() { mix(edit digest, position) }
}

fn log_time(name: Str, time: Duration, count: Int) {
  ms = time.float_seconds() * 1000.0
  Log.line("{name}: {ms.to_fixed(2)} ms, {(ms * 1e6 / F64(count)).to_fixed(2)} ns an amount")
}
