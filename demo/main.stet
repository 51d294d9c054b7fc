// Reads one client's amounts from standard input, one on each line, and explains what it found. It
// exits with 1 if any amount has no value.

import amounts { Part, Report }
import io

const max_lines_listed = 5

fn main() -> u8 {
  report = amounts.read_lines(io.read_stdin())
  for position, reading in report.readings { Console.print("line {position + 1}: {reading}") }

  Console.print("")
  convention = report.convention
  print_part(report, :format, convention.formats.map(format => format.example))
  print_part(report, :negative, convention.negatives.map(style => style.example))
  print_part(report, :currency, convention.currencies.map(name => name[..]))

  conflicts = report.conflicts()
  if not conflicts.is_empty() { Console.print("conflicts: {line_numbers(conflicts)}") }
  if report.readings.all(reading => reading is :cents(_)) { 0 } else { 1 }
}

fn print_part(report: Report, part: Part, choices: [Str]) {
  if choices.is_empty() { return }
  proofs = report.proofs(part)
  evidence = if proofs.is_empty() { "not settled" } else { "shown by {line_numbers(proofs)}" }
  Console.print("{part.name}: {choices.join(" or ")} ({evidence})")
}

fn line_numbers(positions: [Int]) -> Text {
  noun = if positions.size == 1 { "line" } else { "lines" }
  listed = positions.first_items(max_lines_listed).map(position => "{position + 1}").join(", ")
  others = positions.size - max_lines_listed
  if others > 0 { "{noun} {listed} and {others} more" } else { "{noun} {listed}" }
}
