// The physics of moist air. Every pressure is in hectopascals.
import ./readings { Celsius, Humidity, Temperature, coldest, hottest }

must only panic explicitly

pub type AirPressure = F64 where it > 0.0 and it.is_finite(), "has to be a number above 0"

// Arden Buck's equation (1996) gives the saturation pressure over liquid water at t °C as
// a × exp((b - t / d) × t / (c + t)).
const buck_a = 6.1121
const buck_b = 18.678
const buck_c = 257.14
const buck_d = 234.5

// A thousand times the ratio of water's molar mass to dry air's.
const grams_per_kilogram = 621.945

// Looking up every temperature's saturation pressure takes an `exp` out of the work for each pair.
const temperature_count = hottest.units - coldest.units + 1

const saturation_pressures: List<F64> =
  List.filled_by(temperature_count, i => saturation_pressure(Celsius.units(coldest.units + i)))

pub fn vapor_pressure(humidity: Humidity, temperature: Temperature) -> F64 {
  F64(humidity.units) * 0.001 * saturation_pressures[temperature.units - coldest.units]
}

fn saturation_pressure(temperature: Temperature) -> F64 {
  t = F64(temperature)
  buck_a * ((buck_b - t / buck_d) * t / (buck_c + t)).exp()
}

// Returns none for perfectly dry air, which has no dew point. `vapor` is a result of
// `vapor_pressure`, or a mean of them.
pub fn dew_point(vapor: F64, temperature: Temperature) -> Celsius? {
  claim (result is none) == (vapor == 0.0)
  claim if result is some(dew) { dew <= temperature }

  if vapor == 0.0 { return none }

  // Solved for t, Buck's equation is a quadratic, and this is its lower root.
  log = (vapor / buck_a).ln()
  slope = buck_b - log
  root = buck_d / 2.0 * (slope - (slope * slope - 4.0 * log * buck_c / buck_d).sqrt())
  hundredths = (root * 100.0).round().to_int() else panic("no usable reading has that much vapor")

  // A mean of vapor pressures can be more than air at the mean temperature could hold.
  min(Celsius.units(hundredths), temperature)
}

// Returns the grams of water in the air for each kilogram of dry air, or none if the vapor alone
// would reach the air's pressure.
pub fn humidity_ratio(vapor: F64, pressure: AirPressure) -> F64? {
  if vapor >= pressure { return none }
  grams_per_kilogram * vapor / (pressure - vapor)
}
