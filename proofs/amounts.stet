part of amounts

proof fn only_a_blank_is_skipped_unlisted(
  parsed: [Parsed],
  settings: Settings,
  verdict: Verdict,
  readings: [Reading],
) {
  require every entry in parsed { entry.finding != :skipped and entry.unsigned != :skipped }
  require readings == settings.applied_to(parsed)
    .map(entry => settings.unit().applied_to(final_reading(entry, verdict)))

  spec listed = settings.skip_positions
  spec left = skipping(parsed, listed)
  claim settings.skips_last_blank(readings)
    == (settings.skip_blanks and parsing.ends_in_blank(left))

  prove every at in 0..parsed.size { (left[at].finding == :skipped) == listed.has(at) }
  prove every at in 0..parsed.size {
    (readings[at] == :skipped and not listed.has(at))
      == (settings.skip_blanks and left[at].finding == :malformed(:blank))
  }
}
