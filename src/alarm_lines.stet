// Words the reasons for exit 4 that go to standard error.
import ./checks { Checks }

must only panic explicitly

// Gives a line for each reason for an alarm that the results don't show. The zones' rows show every
// verdict. The excursions' rows show a zone that fails, but not one with no data.
pub fn text(checks: Checks) -> Text {
  if not checks.has_verdict() { return "no zone was checked against a limit\n" }
  if not checks.plan.reports_excursions { return "" }
  silent = checks.watches.keys().filter(zone => checks.verdict(zone) == :no_data)
  silent.sorted().map(zone => "zone {zone}: no_data, as it has no used pair\n").join("")
}
