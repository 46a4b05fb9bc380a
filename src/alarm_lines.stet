// Words the reasons for exit 4 that go to standard error.
import ./checks { Checks }

must only panic explicitly

// A line for each reason for an alarm that the results don't show. The list of excursions shows a
// zone that fails, but not one with no data.
pub fn alarm_reasons(checks: Checks, shows_verdicts: Bool) -> Text {
  if not checks.has_verdict() { return "no zone was checked against a limit\n" }
  if shows_verdicts { return "" }
  silent = checks.watches.keys().filter(zone => checks.verdict(zone) == :no_data)
  silent.sorted().map(zone => "zone {zone}: no_data, as it has no used pair\n").join("")
}
