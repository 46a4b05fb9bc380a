// What's checked of a used pair of readings.
import ./air { Surface }
import ./limits { Level, Measure }
import ./readings { Celsius, Humidity, Temperature }

must not panic

// Perfectly dry air has no dew point, and so no margin.
pub data Pair { humidity: Humidity, temperature: Temperature, dew_margin: Celsius? }

// Rounds and clamps two readings. Returns none if the pair is unused.
pub fn used_pair(humidity_reading: F32, temperature_reading: F32, cold_surface: Surface) -> Pair? {
  claim terminates
  claim (result is none)
    == (readings.humidity(humidity_reading) is none
      or readings.temperature(temperature_reading) is none)
  claim if result is some(pair) {
    readings.humidity(humidity_reading) == pair.humidity
      and readings.temperature(temperature_reading) == pair.temperature
      and (pair.dew_margin is none) == (pair.humidity == 0)
  }

  humidity = try readings.humidity(humidity_reading)
  temperature = try readings.temperature(temperature_reading)
  dew_point = air.dew_point(air.vapor_pressure(humidity, temperature), temperature, cold_surface)
  Pair { humidity, temperature, dew_margin: dew_point.map(dew => temperature - dew.celsius) }
}

pub fn Pair.level(self, measure: Measure) -> Level? {
  match measure {
    :humidity => Level.units(10 * @humidity.units)
    :temperature => Level.units(@temperature.units)
    :dew_margin => Level.units((try @dew_margin).units)
  }
}
