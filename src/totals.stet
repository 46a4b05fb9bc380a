// Adds up one zone's readings, and works out its results.
import ./air { AirPressure, DewPoint, Surface }
import ./pairs { Classified, classify }
import ./readings { Celsius, Humidity, Percent, Temperature, humidity, is_clamped, temperature }

// The counts are of pairs, and the sums are over the pairs that were used.
pub type Totals {
  pub readonly used: Int = 0,
  pub readonly unused: Int = 0,
  pub readonly clamped: Int = 0,
  pub readonly humidity_tenths: Int = 0,
  pub readonly temperature_hundredths: Int = 0,
  pub readonly vapor: F64 = 0.0,
}
  claim 0 <= @clamped <= @used and @unused >= 0
  claim 0 <= @humidity_tenths <= 1000 * @used
  claim -8000 * @used <= @temperature_hundredths <= 10_000 * @used
  claim if @humidity_tenths == 0 { @vapor == 0.0 } else { @vapor >= 1e-7 }

pub data Climate {
  humidity: Percent,
  temperature: Celsius,
  dew_point: DewPoint?,
  humidity_ratio: F64?,
}

pub fn Totals.new() -> Totals { Totals {} }

pub fn Totals.add(edit self, pair: Classified) {
  claim every humidity_reading: F32, temperature_reading: F32 {
    if identical(pair, classify(humidity_reading, temperature_reading)) {
      identical(@sums(), with_pair((old self).sums(), humidity_reading, temperature_reading))
    }
  }

  // Every pair is counted once, and an unused one changes nothing but that count.
  claim if pair is :used(_) {
    @used == old @used + 1 and @unused == old @unused
  } else {
    identical(self, Totals { ..old self, unused: old @unused + 1 })
  }

  :used(rounded) = pair else {
    @unused += 1
    return
  }

  @clamped += Int(rounded.is_clamped)
  @vapor += air.vapor_pressure(rounded.humidity, rounded.temperature)
  @used += 1
  @humidity_tenths += rounded.humidity.units
  @temperature_hundredths += rounded.temperature.units
}

// Returns none if no pair was used.
pub fn Totals.climate(self, pressure: AirPressure, cold_surface: Surface) -> Climate? {
  claim never panics
  claim (result is none) == (@used == 0)
  claim if result is some(climate) { (climate.dew_point is none) == (@humidity_tenths == 0) }
  claim if result is some(climate) { 0 <= climate.humidity <= 100 }
  claim if result is some(climate) and climate.dew_point is some(dew) {
    dew.celsius <= climate.temperature
  }

  claim if result is some(climate) {
    vapor = @vapor / F64(@used)
    is_rounded_mean(climate.humidity.units, @humidity_tenths, @used)
      and is_rounded_mean(climate.temperature.units, @temperature_hundredths, @used)
      and climate.dew_point == air.dew_point(vapor, climate.temperature, cold_surface)
      and identical(climate.humidity_ratio, air.humidity_ratio(vapor, pressure))
  }

  if @used == 0 { return none }
  mean_humidity: Humidity = Percent.units(rounded_mean(@humidity_tenths, @used))
  mean_temperature: Temperature = Celsius.units(rounded_mean(@temperature_hundredths, @used))
  mean_vapor = @vapor / F64(@used)
  Climate {
    humidity: mean_humidity,
    temperature: mean_temperature,
    dew_point: air.dew_point(mean_vapor, mean_temperature, cold_surface),
    humidity_ratio: air.humidity_ratio(mean_vapor, pressure),
  }
}

// Of a zone's results, the surface can only change the dew point.
pub proof fn only_dew_point_follows_surface(totals: Totals, pressure: AirPressure) {
  claim identical(
    totals.climate(pressure, :ice).map(climate => Climate { ..climate, dew_point: none }),
    totals.climate(pressure, :water).map(climate => Climate { ..climate, dew_point: none }),
  )
}

fn rounded_mean(sum: Int, count: Int) -> Int {
  require count > 0
  claim is_rounded_mean(result, sum, count)

  sum.mul_div(1, count, :half_up) else panic("a mean is no larger than its sum")
}

// Whether `mean` is the whole number nearest to sum / count. A half goes away from zero.
spec fn is_rounded_mean(mean: Int, sum: Int, count: Int) -> Bool {
  twice_error = 2 * (mean * count - sum)
  if sum >= 0 { -count < twice_error <= count } else { -count <= twice_error < count }
}

// All that a zone's row is worked out from, for claims.
pub spec data Sums {
  used: Int = 0,
  unused: Int = 0,
  clamped: Int = 0,
  humidity: Int = 0,
  temperature: Int = 0,
  vapor: F64 = 0.0,
}

pub spec fn Totals.sums(self) -> Sums {
  Sums {
    used: @used,
    unused: @unused,
    clamped: @clamped,
    humidity: @humidity_tenths,
    temperature: @temperature_hundredths,
    vapor: @vapor,
  }
}

// The sums after the first `count` pairs of `readings`.
pub spec fn with_pairs(start: Sums, readings: [F32], count: Int) -> Sums {
  require 0 <= 2 * count <= readings.size
  decreases count
  claim result.used + result.unused == start.used + start.unused + count

  if count == 0 { return start }
  with_pair(
    with_pairs(start, readings, count - 1),
    readings[2 * count - 2],
    readings[2 * count - 1],
  )
}

pub spec fn with_pair(sums: Sums, humidity_reading: F32, temperature_reading: F32) -> Sums {
  left_out = Sums { ..sums, unused: sums.unused + 1 }
  if not humidity_reading.is_finite() or not temperature_reading.is_finite() { return left_out }
  relative = humidity(humidity_reading) else return left_out
  degrees = temperature(temperature_reading) else return left_out
  Sums {
    used: sums.used + 1,
    unused: sums.unused,
    clamped: sums.clamped + Int(is_clamped(humidity_reading)),
    humidity: sums.humidity + relative.units,
    temperature: sums.temperature + degrees.units,
    vapor: sums.vapor + air.vapor_pressure(relative, degrees),
  }
}
