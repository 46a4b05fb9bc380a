fn is_within(value: F64, expected: F64, fraction: F64) -> Bool {
  (value - expected).abs() <= expected * fraction
}

fn dew_point_of(humidity: Humidity, temperature: Temperature) -> Celsius? {
  dew_point(vapor_pressure(humidity, temperature), temperature)?.celsius
}

test "saturation pressures agree with the steam tables" {
  expect is_within(saturation_pressure(0.01), 6.1166, 0.001)
  expect is_within(saturation_pressure(20), 23.393, 0.001)
  expect is_within(saturation_pressure(35), 56.290, 0.001)
  expect is_within(saturation_pressure(60), 199.46, 0.001)
  expect is_within(saturation_pressure(100), 1014.18, 0.002)
}

test dew_point_of {
  50, 20 => 9.27
  80, 30 => 26.17
  30, 5  => -11.14
  0, 20  => none
}

test "saturated air is at its dew point, at every temperature" {
  for hundredths in -8000..=10_000 {
    temperature = Celsius.units(hundredths)

    // The limit is the highest there is, so that it can't hide a root that's too high.
    expect dew_point(vapor_pressure(100, temperature), 100)?.celsius == temperature
  }
}

test "saturated air is never marked as capped, and is once it's 0.01 °C colder" {
  for hundredths in -8000..=10_000 {
    temperature = Celsius.units(hundredths)
    vapor = vapor_pressure(100, temperature)
    expect dew_point(vapor, temperature) == DewPoint { celsius: temperature, is_capped: false }

    colder = Temperature.of(temperature - 0.01) else continue
    expect dew_point(vapor, colder) == DewPoint { celsius: colder, is_capped: true }
  }
}

test "air that's cooled to its dew point is saturated" (
  humidity: Humidity,
  temperature: Temperature,
) {
  dew = dew_point_of(humidity, temperature) else return
  cooled = Temperature.of(dew) else return
  expect is_within(saturation_pressure(cooled), vapor_pressure(humidity, temperature), 0.001)
}

// Solved for t, Buck's equation is a quadratic, and this is its lower root.
fn solved_dew_point(vapor: F64) -> F64 {
  log = (vapor / 6.1121).ln()
  slope = 18.678 - log
  234.5 / 2.0 * (slope - (slope * slope - 4.0 * log * 257.14 / 234.5).sqrt())
}

test "the search finds the root of Buck's equation, however thinly the vapor is spread" (
  humidity: Humidity,
  temperature: Temperature,
  dry_pairs: u32,
) {
  vapor = vapor_pressure(humidity, temperature) / (1.0 + F64(dry_pairs))
  dew = dew_point(vapor, 100)?.celsius else return
  expect (F64(dew) - solved_dew_point(vapor)).abs() <= 0.005_000_001
}

test "the driest mean that a capture could have still has a dew point" {
  dew = dew_point(vapor_pressure(0.1, -80) / 1e18, -80)?.celsius else panic("there's some vapor")
  expect -273.15 < dew < -80
}

test "more vapor than the air could hold gives the air's temperature" {
  expect dew_point(vapor_pressure(100, 25), 20) == DewPoint { celsius: 20, is_capped: true }
}

test "humidity ratios agree with a psychrometric chart" {
  vapor = vapor_pressure(50, 20)
  expect is_within(humidity_ratio(vapor, 1013.25) else 0.0, 7.26, 0.001)
  expect is_within(humidity_ratio(vapor, 800.0) else 0.0, 9.23, 0.001)
  expect humidity_ratio(0.0, 1013.25) == 0.0
}

test "there's no humidity ratio once the vapor reaches the air's pressure" {
  expect humidity_ratio(500.0, 500.0) is none
  expect humidity_ratio(501.0, 500.0) is none
}

// So any vapor has just one dew point, wherever the search for it starts.
test "the pressure at which vapor condenses never falls as the air warms" {
  for hundredths in lowest_dew_point.units..=hottest.units {
    expect buck((F64(hundredths) - 0.5) / 100.0) <= buck((F64(hundredths) + 0.5) / 100.0)
  }
}

// The estimate is most likely to be a step out at these.
test "the dew point steps up just where the vapor condenses" {
  for hundredths in -20_000..=10_000 {
    edge = buck((F64(hundredths) - 0.5) / 100.0)
    expect dew_point(edge, 100)?.celsius == Celsius.units(hundredths)
    expect dew_point(F64.from_bits(edge.bits() - 1), 100)?.celsius == Celsius.units(hundredths - 1)
  }
}
