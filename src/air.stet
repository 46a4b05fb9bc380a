// The physics of moist air. Every pressure is in hectopascals.
import ./readings { Celsius, Humidity, Temperature, coldest, hottest }

must not panic

// The range keeps out a pressure in pascals, kilopascals or inches of mercury.
pub type AirPressure = F64 where 300.0 <= it <= 1200.0

// Arden Buck's equations (1996) give the saturation pressure over each surface at t °C as
// a × exp((b - t / d) × t / (c + t)). That falls to 0 at -c, so any vapor at all has a dew point of
// at least the last column.
pub table Surface | a: F64 | b: F64 | c: F64 | d: F64 | lowest_dew_point: Celsius {
  water           | 6.1121 | 18.678 | 257.14 | 234.5  | -257.13
  ice             | 6.1115 | 23.036 | 279.82 | 333.7  | -279.81
}

// This much vapor has a dew point of 0 °C.
const freezing_vapor = 6.1121

// A thousand times the ratio of water's molar mass to dry air's.
const grams_per_kilogram = 621.945

// Looking up every temperature's saturation pressure takes an `exp` out of the work for each pair.
const temperature_count = hottest.units - coldest.units + 1

const saturation_pressures: List<F64> =
  List.filled_by(temperature_count, i => saturation_pressure(Celsius.units(coldest.units + i)))

// The prover can't follow `exp`, so the build checks the table.
const are_pressures_sane: Bool = saturation_pressures.all(pressure => 0.001 <= pressure <= 1100.0)

pub fn vapor_pressure(humidity: Humidity, temperature: Temperature) -> F64 {
  claim 0.0 <= result <= 1101.0
  claim if humidity == 0 { result == 0.0 } else { result >= 1e-7 }

  prove are_pressures_sane
  F64(humidity.units) * 0.001 * saturation_pressures[temperature.units - coldest.units]
}

// Sensors give humidity over liquid water, even below freezing.
fn saturation_pressure(temperature: Temperature) -> F64 { Surface.water.buck(F64(temperature)) }

inline fn Surface.buck(self, t: F64) -> F64 { @a * ((@b - t / @d) * t / (@c + t)).exp() }

// Whether this much vapor has a dew point that rounds to this many hundredths of a degree, or more.
inline fn Surface.condenses_at(self, vapor: F64, hundredths: Int) -> Bool {
  @buck((F64(hundredths) - 0.5) / 100.0) <= vapor
}

// Solves Buck's equation for the dew point, in hundredths of a degree. This is only where the
// search starts, so an error here would cost time but change no result.
fn Surface.estimated_dew_point(self, vapor: F64) -> F64 {
  log = (vapor / @a).ln()
  slope = @b - log
  (50.0 * @d * (slope - (slope * slope - 4.0 * @c / @d * log).sqrt())).round()
}

// It's capped if the vapor's own dew point is above the air's temperature, which is given instead.
pub data DewPoint { celsius: Celsius, is_capped: Bool }

// Returns none for perfectly dry air, which has no dew point. `vapor` is a result of
// `vapor_pressure`, or a mean of them. A dew point below freezing is taken over `cold_surface`,
// whatever the air's temperature, and any other over water.
pub fn dew_point(vapor: F64, temperature: Temperature, cold_surface: Surface) -> DewPoint? {
  proved require vapor >= 0.0
  claim terminates
  claim (result is none) == (vapor == 0.0)
  claim if result is some(dew) { cold_surface.lowest_dew_point <= dew.celsius <= temperature }
  claim if vapor < 6.1121 { result == cold_surface.dew_point(vapor, temperature) }
  claim if vapor >= 6.1121 or cold_surface == :water {
    result == Surface.water.dew_point(vapor, temperature)
  }

  if cold_surface == :ice and vapor < freezing_vapor {
    Surface.ice.dew_point(vapor, temperature)
  } else {
    Surface.water.dew_point(vapor, temperature)
  }
}

// It's inline so that each surface's figures are constants, which saves time on every dew margin.
inline fn Surface.dew_point(self, vapor: F64, temperature: Temperature) -> DewPoint? {
  proved require vapor >= 0.0
  claim terminates
  claim (result is none) == (vapor == 0.0)
  claim if result is some(dew) { @lowest_dew_point <= dew.celsius <= temperature }
  claim if result is some(dew) {
    @condenses_at(vapor, dew.celsius.units)
      and (dew.celsius == temperature or not @condenses_at(vapor, dew.celsius.units + 1))
  }

  // It's marked exactly when it's lower than the vapor's own, and only the cap ever makes it so.
  claim if result is some(dew) { dew.is_capped == @condenses_at(vapor, dew.celsius.units + 1) }
  claim if result is some(dew) and dew.is_capped { dew.celsius == temperature }

  if vapor == 0.0 { return none }

  // A mean of vapor pressures can be more than air at the mean temperature could hold, so the
  // search goes no higher than that.
  var low = @lowest_dew_point.units, high = temperature.units

  // A dew margin needs this for every pair, and the estimate nearly always leaves nothing to
  // search.
  estimate = @estimated_dew_point(vapor).to_int_clamped(low, high)
  if @condenses_at(vapor, estimate) {
    low = estimate
    if not @condenses_at(vapor, estimate + 1) { high = estimate }
  }

  while low < high {
    // The dew point is always between the two.
    invariant @condenses_at(vapor, low)
      and (high == temperature.units or not @condenses_at(vapor, high + 1))
    decreases high - low

    middle = high - (high - low) / 2
    if @condenses_at(vapor, middle) { low = middle } else { high = middle - 1 }
  }

  is_capped = low == temperature.units and @condenses_at(vapor, temperature.units + 1)
  DewPoint { celsius: Celsius.units(low), is_capped }
}

// The build checks that neither equation gives `freezing_vapor` a dew point above 0 °C.
const warm_hundredths: List<Int> = List.filled_by(hottest.units, i => i + 1)

const is_freezing_vapor_sane: Bool = warm_hundredths.all(
  hundredths => not Surface.water.condenses_at(freezing_vapor, hundredths)
    and not Surface.ice.condenses_at(freezing_vapor, hundredths)
)

// If a dew point is above 0 °C over either surface, it's the same over the other, and so is its
// mark.
pub proof fn warm_dew_point_is_unchanged(
  vapor: F64,
  temperature: Temperature,
  one: Surface,
  other: Surface,
) {
  require vapor >= 0.0
  claim if dew_point(vapor, temperature, one) is some(dew) and dew.celsius > 0 {
    dew_point(vapor, temperature, other) == dew
  }

  if dew_point(vapor, temperature, one) is some(dew) and dew.celsius > 0 {
    warm_dew_needs_more_vapor(one, vapor, dew.celsius.units)
  }
}

proof fn warm_dew_needs_more_vapor(surface: Surface, vapor: F64, hundredths: Int) {
  require 1 <= hundredths <= hottest.units
  claim if surface.condenses_at(vapor, hundredths) { vapor > freezing_vapor }

  prove is_freezing_vapor_sane
  prove warm_hundredths[hundredths - 1] == hundredths
  prove not Surface.water.condenses_at(freezing_vapor, hundredths)
  prove not Surface.ice.condenses_at(freezing_vapor, hundredths)
}

// Returns the grams of water in the air for each kilogram of dry air, or none if the vapor alone
// would reach the air's pressure.
pub fn humidity_ratio(vapor: F64, pressure: AirPressure) -> F64? {
  if vapor >= pressure { return none }
  grams_per_kilogram * vapor / (pressure - vapor)
}
