// Decides whether a pair of readings is used, and what's checked of it if it is.
import ./air { Surface }
import ./limits { Level, Measure }
import ./readings { Celsius, Humidity, Temperature }

must not panic

// A used pair's readings, rounded and clamped.
pub data Rounded { humidity: Humidity, temperature: Temperature, is_clamped: Bool }

// An unused pair holds each of its readings that's bad, as it was sent.
pub type Classified = used(Rounded) | unused(bad_humidity: F32?, bad_temperature: F32?)

// This alone decides whether a pair is used, so the sums, the problems and the checks all agree.
pub fn classify(humidity_reading: F32, temperature_reading: F32) -> Classified {
  claim (result is :used(_))
    == (readings.humidity(humidity_reading) is not none
      and readings.temperature(temperature_reading) is not none)

  // A NaN or an infinity is never used.
  claim if not humidity_reading.is_finite() or not temperature_reading.is_finite() {
    result is not :used(_)
  }

  // Nor is a humidity that rounds to outside -10 to 120, such as a sensor's error code.
  claim if not (-10.0500001 < F64(humidity_reading) < 120.0500001) { result is not :used(_) }

  humidity = readings.humidity(humidity_reading) else {
    are_both_bad = readings.temperature(temperature_reading) is none
    return :unused(humidity_reading, if are_both_bad { temperature_reading } else { none })
  }

  temperature =
    readings.temperature(temperature_reading) else return :unused(none, temperature_reading)
  :used(Rounded { humidity, temperature, is_clamped: readings.is_clamped(humidity_reading) })
}

// Perfectly dry air has no dew point, and so no margin.
pub data Pair { humidity: Humidity, temperature: Temperature, dew_margin: Celsius? }

// Classifies a pair, and works out its dew margin. That's slow, so only a check against limits
// calls this. Returns none if the pair is unused.
pub fn used_pair(humidity_reading: F32, temperature_reading: F32, cold_surface: Surface) -> Pair? {
  claim terminates
  claim (result is none)
    == (readings.humidity(humidity_reading) is none
      or readings.temperature(temperature_reading) is none)
  claim if result is some(pair) {
    readings.humidity(humidity_reading) == pair.humidity
      and readings.temperature(temperature_reading) == pair.temperature
      and (pair.dew_margin is none) == (pair.humidity == 0)
  }

  :used(Rounded { humidity, temperature, .. }) =
    classify(humidity_reading, temperature_reading) else return none
  dew_point = air.dew_point(air.vapor_pressure(humidity, temperature), temperature, cold_surface)
  Pair { humidity, temperature, dew_margin: dew_point.map(dew => temperature - dew.celsius) }
}

pub fn Pair.level(self, measure: Measure) -> Level? {
  match measure {
    :humidity => Level.units(10 * @humidity.units)
    :temperature => Level.units(@temperature.units)
    :dew_margin => Level.units((try @dew_margin).units)
  }
}
