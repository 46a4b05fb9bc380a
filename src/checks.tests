import ./limits { Rule }

// Zone 1 has no limit, and zone 2 has the same one as `*`, a humidity of at most 60.
fn sample_checks(grace: Grace) -> Checks {
  rules: List<Rule> = [Rule { limit: :humidity_max, bound: 60 }]
  named = Map.of_pairs([(u16(1), List<Rule>()), (u16(2), rules)])
  Checks(Plan { limits: Limits { named, others: rules }, grace, reports_excursions: false })
}

// Gives the zone one frame of humidities at 20 °C, after a rejected frame if `is_rejected` is set.
fn verdict_of(zone: u16, grace: Grace, is_rejected: Bool, humidities: List<F32>) -> Verdict? {
  var checks = sample_checks(grace)
  if is_rejected { checks.add_rejected(zone) }
  checks.add_accepted(1, zone, humidities.flat_map(humidity => [humidity, 20.0]), :water)
  checks.verdict(zone)
}

test verdict_of {
  3, 0, true, [70.0, 999.0]  => :failed
  3, 1, false, [70.0, 70.0]  => :failed
  3, 0, true, [999.0]        => :no_data
  3, 0, false, []            => :no_data
  3, 0, true, [50.0]         => :partial
  3, 1, false, [999.0, 70.0] => :partial
  3, 1, false, [70.0, 50.0]  => :passed
  1, 0, true, [70.0, 999.0]  => none
}

test "a zone that's named is checked though it sends nothing, and one under * isn't" {
  var checks = sample_checks(0)
  checks.add_rejected(3)
  expect checks.watches.keys() == [1, 2]
  expect checks.verdict(1) is none and checks.verdict(2) == :no_data and checks.verdict(3) is none
}

test "a problem under another zone, or under none, leaves a pass alone" {
  var checks = sample_checks(0)
  checks.add_rejected(3)
  checks.add_rejected(none)
  checks.add_accepted(3, 2, [50.0, 20.0], :water)
  expect checks.verdict(2) == :passed
}

test "of the verdicts, only fail and no_data raise the alarm" {
  var checks = sample_checks(0)
  expect checks.has_alarm()
  checks.add_accepted(1, 2, [50.0, 20.0], :water)
  expect not checks.has_alarm()
  checks.add_rejected(2)
  expect not checks.has_alarm()
  checks.add_accepted(3, 9, [70.0, 20.0], :water)
  expect checks.has_alarm()
}
