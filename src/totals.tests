fn totals_of(pairs: [(F32, F32)]) -> Totals {
  var totals = Totals()
  for (relative, degrees) in pairs { totals.add(classify(relative, degrees)) }
  totals
}

fn climate_of(pairs: [(F32, F32)]) -> Climate {
  totals_of(pairs).climate(1013.25, :water) else panic("a pair should have been used")
}

test "a warm day and a cool night" {
  climate = climate_of([(40.0, 30.0), (95.0, 15.0)])
  expect climate.humidity == 67.5 and climate.temperature == 22.5

  // Their own dew points are 14.94 and 14.21. The mean humidity and temperature would give 16.19.
  expect climate.dew_point == DewPoint { celsius: 14.57, is_capped: false }
  expect climate.humidity_ratio.map(ratio => ratio.to_fixed(2)) == "10.35"
}

test "a saturated zone's dew point stops at its mean temperature" {
  expect climate_of([(100.0, 10.0), (100.0, 30.0)]).dew_point
    == DewPoint { celsius: 20, is_capped: true }
}

test "the mark compares the dew point with the mean temperature after both are rounded" {
  // Each dew point is a little above its mean, which is halfway between two hundredths.
  expect climate_of([(100.0, 20.0), (100.0, 20.01)]).dew_point
    == DewPoint { celsius: 20.01, is_capped: false }
  expect climate_of([(100.0, -20.0), (100.0, -20.01)]).dew_point
    == DewPoint { celsius: -20.01, is_capped: true }
}

test "each humidity is clamped before it's added" {
  pairs: List<(F32, F32)> = [(120.0, 20.0), (-10.0, 20.0), (100.0, 20.0), (0.0, 20.0)]
  expect totals_of(pairs).clamped == 2
  expect climate_of(pairs).humidity == 50.0
}

test "a perfectly dry zone has no dew point" {
  expect climate_of([(-3.0, 20.0)])
    == Climate { humidity: 0, temperature: 20, dew_point: none, humidity_ratio: 0.0 }
}

test "a mean's half rounds away from zero" {
  expect climate_of([(50.0, 0.0), (50.1, 0.01)]).humidity == 50.1
  expect climate_of([(50.0, 0.0), (50.0, -0.01)]).temperature == -0.01
}

test "one bad reading leaves out its whole pair" {
  bad: List<(F32, F32)> = [
    (F32.nan(), 5.0),
    (200.0, F32.infinity()),
    (10.0, 125.0),
    (110.0, 125.0),
    (6000.0, 20.0),
    (-40.0, 20.0),
  ]
  expect totals_of(bad).climate(1013.25, :water) is none
  expect totals_of(bad).unused == 6 and totals_of(bad).clamped == 0
  expect climate_of(bad + [(50.0, 20.0)]) == climate_of([(50.0, 20.0)])
}

test "any readings give results that make sense" (
  pairs: List<(F32, F32)>,
  pressure: AirPressure,
  cold_surface: Surface,
) {
  climate = totals_of(pairs).climate(pressure, cold_surface) else return
  if climate.dew_point is some(dew) { expect -273.15 < dew.celsius <= climate.temperature }
  if climate.humidity_ratio is some(ratio) { expect ratio.is_finite() and ratio >= 0.0 }
}
