fn is_within(value: F64, expected: F64, fraction: F64) -> Bool {
  (value - expected).abs() <= expected * fraction
}

fn dew_point_of(humidity: Humidity, temperature: Temperature) -> Celsius? {
  dew_point(vapor_pressure(humidity, temperature), temperature, :water)?.celsius
}

test "saturation pressures agree with the steam tables" {
  expect is_within(saturation_pressure(0.01), 6.1166, 0.001)
  expect is_within(saturation_pressure(20), 23.393, 0.001)
  expect is_within(saturation_pressure(35), 56.290, 0.001)
  expect is_within(saturation_pressure(60), 199.46, 0.001)
  expect is_within(saturation_pressure(100), 1014.18, 0.002)
}

test dew_point_of {
  50, 20 => 9.27
  80, 30 => 26.17
  30, 5  => -11.14
  0, 20  => none
}

test "saturated air is at its dew point, at every temperature" {
  for hundredths in -8000..=10_000 {
    temperature = Celsius.units(hundredths)

    // The limit is the highest there is, so that it can't hide a root that's too high.
    expect dew_point(vapor_pressure(100, temperature), 100, :water)?.celsius == temperature
  }
}

test "saturated air is never marked as capped, and is once it's 0.01 °C colder" {
  for hundredths in -8000..=10_000 {
    temperature = Celsius.units(hundredths)
    vapor = vapor_pressure(100, temperature)
    expect dew_point(vapor, temperature, :water)
      == DewPoint { celsius: temperature, is_capped: false }

    colder = Temperature.of(temperature - 0.01) else continue
    expect dew_point(vapor, colder, :water) == DewPoint { celsius: colder, is_capped: true }
  }
}

test "air that's cooled to its dew point is saturated" (
  humidity: Humidity,
  temperature: Temperature,
) {
  dew = dew_point_of(humidity, temperature) else return
  cooled = Temperature.of(dew) else return
  expect is_within(saturation_pressure(cooled), vapor_pressure(humidity, temperature), 0.001)
}

// Solved for t, Buck's equation is a quadratic, and this is its lower root.
fn solved_dew_point(vapor: F64) -> F64 {
  log = (vapor / 6.1121).ln()
  slope = 18.678 - log
  234.5 / 2.0 * (slope - (slope * slope - 4.0 * log * 257.14 / 234.5).sqrt())
}

test "the search finds the root of Buck's equation, however thinly the vapor is spread" (
  humidity: Humidity,
  temperature: Temperature,
  dry_pairs: u32,
) {
  vapor = vapor_pressure(humidity, temperature) / (1.0 + F64(dry_pairs))
  dew = dew_point(vapor, 100, :water)?.celsius else return
  expect (F64(dew) - solved_dew_point(vapor)).abs() <= 0.005_000_001
}

test "the driest mean that a capture could have still has a dew point" {
  dew = dew_point(vapor_pressure(0.1, -80) / 1e18, -80, each(Surface.all))?.celsius
    else panic("there's some vapor")
  expect -273.15 < dew < -80
}

test "more vapor than the air could hold gives the air's temperature" {
  expect dew_point(vapor_pressure(100, 25), 20, each(Surface.all))
    == DewPoint { celsius: 20, is_capped: true }
}

test "humidity ratios agree with a psychrometric chart" {
  vapor = vapor_pressure(50, 20)
  expect is_within(humidity_ratio(vapor, 1013.25) else 0.0, 7.26, 0.001)
  expect is_within(humidity_ratio(vapor, 800.0) else 0.0, 9.23, 0.001)
  expect humidity_ratio(0.0, 1013.25) == 0.0
}

test "there's no humidity ratio once the vapor reaches the air's pressure" {
  expect humidity_ratio(500.0, 500.0) is none
  expect humidity_ratio(501.0, 500.0) is none
}

// So any vapor has just one dew point, wherever the search for it starts.
test "the pressure at which vapor condenses never falls as the air warms" {
  surface = each(Surface.all)
  for hundredths in surface.lowest_dew_point.units..=hottest.units {
    expect surface.buck((F64(hundredths) - 0.5) / 100.0)
      <= surface.buck((F64(hundredths) + 0.5) / 100.0)
  }
}

// The estimate is most likely to be a step out at these.
test "the dew point steps up just where the vapor condenses" {
  cold_surface = each(Surface.all)
  for hundredths in -20_000..=10_000 {
    surface: Surface = if hundredths <= 0 { cold_surface } else { :water }
    edge = surface.buck((F64(hundredths) - 0.5) / 100.0)
    expect dew_point(edge, 100, cold_surface)?.celsius == Celsius.units(hundredths)
    expect dew_point(F64.from_bits(edge.bits() - 1), 100, cold_surface)?.celsius
      == Celsius.units(hundredths - 1)
  }
}

// These are from the IAPWS's equation for the sublimation of ice (2011).
test "saturation pressures over ice agree with the tables" {
  expect is_within(Surface.ice.buck(0.0), 6.1115, 0.001)
  expect is_within(Surface.ice.buck(-10.0), 2.5987, 0.001)
  expect is_within(Surface.ice.buck(-20.0), 1.0324, 0.001)
  expect is_within(Surface.ice.buck(-40.0), 0.12841, 0.001)
}

fn frost_point_of(humidity: Humidity, temperature: Temperature) -> DewPoint? {
  dew_point(vapor_pressure(humidity, temperature), temperature, :ice)
}

test frost_point_of {
  70, -18  => DewPoint { celsius: -19.90, is_capped: false }
  30, 10   => DewPoint { celsius: -6.01, is_capped: false }
  50, 20   => DewPoint { celsius: 9.27, is_capped: false }
  100, 0   => DewPoint { celsius: 0, is_capped: false }
  85, -18  => DewPoint { celsius: -18, is_capped: true }
  100, -80 => DewPoint { celsius: -80, is_capped: true }
  0, -18   => none
}

// The equation for ice is a quadratic too.
fn solved_frost_point(vapor: F64) -> F64 {
  log = (vapor / 6.1115).ln()
  slope = 23.036 - log
  333.7 / 2.0 * (slope - (slope * slope - 4.0 * log * 279.82 / 333.7).sqrt())
}

test "with ice, the search finds that equation's root below 6.1121 hPa, and else water's" (
  humidity: Humidity,
  temperature: Temperature,
  dry_pairs: u32,
) {
  vapor = vapor_pressure(humidity, temperature) / (1.0 + F64(each(0, dry_pairs)))
  dew = dew_point(vapor, 100, :ice)?.celsius else return
  solved = if vapor < 6.1121 { solved_frost_point(vapor) } else { solved_dew_point(vapor) }
  expect (F64(dew) - solved).abs() <= 0.005_000_001
}

test "there's no jump where ice gives way to water" {
  vapor = each(6.1114, 6.1115, 6.112_099_999, 6.1121, 6.1122)
  expect dew_point(vapor, 20, :ice) == DewPoint { celsius: 0, is_capped: false }
}

// So taking it over ice never widens a pair's margin, which could hide an excursion.
test "frost forms no later than dew would, down to the least vapor that a pair can have" {
  lowest = dew_point_of(0.1, -80) else panic("there's some vapor")
  for hundredths in lowest.units..=0 {
    edge = (F64(hundredths) - 0.5) / 100.0
    expect Surface.ice.buck(edge) <= Surface.water.buck(edge)
  }
}
