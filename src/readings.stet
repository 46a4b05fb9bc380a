// Decides whether a reading can be used, and rounds it. Results are only worked out from a Humidity
// and a Temperature, and neither can hold a NaN or an infinity.

must not panic

pub type Percent = Decimal(1)
pub type Celsius = Decimal(2)

// The vapor pressure formula in air.stet isn't to be trusted outside these.
pub const coldest: Celsius = -80
pub const hottest: Celsius = 100

// A working sensor can overshoot 0–100 this far. Anything beyond is an error code or a fault.
pub const driest: Percent = -10
pub const dampest: Percent = 120

pub type Humidity = Percent where 0 <= it <= 100
pub type Temperature = Celsius where coldest <= it <= hottest

// Rounds a relative humidity. It's then refused if it's far outside 0–100, and otherwise clamped.
pub fn humidity(reading: F32) -> Humidity? {
  claim if not reading.is_finite() { result is none }
  claim if -10.0499999 <= F64(reading) <= 120.0499999 { result is not none }
  claim if not (-10.0500001 < F64(reading) < 120.0500001) { result is none }
  claim if result is some(rounded) {
    is_nearest(F64(rounded.units), (F64(reading) * 10.0).clamp(0.0, 1000.0))
  }

  rounded = try tenths(reading).to_int(driest.units, dampest.units)
  Percent.units(rounded.clamp(0, 1000))
}

// Whether `humidity` has to clamp this reading, if it accepts it.
pub fn is_clamped(reading: F32) -> Bool {
  claim if -0.0499999 <= F64(reading) <= 100.0499999 { not result }
  claim if reading.is_finite() and not (-0.0500001 < F64(reading) < 100.0500001) { result }

  tenths(reading) < 0.0 or tenths(reading) > 1000.0
}

// Rounds a temperature. One that's out of range is refused, and never clamped.
pub fn temperature(reading: F32) -> Temperature? {
  claim if not reading.is_finite() { result is none }
  claim if -80.0 <= reading <= 100.0 { result is not none }
  claim if reading < -80.01 or reading > 100.01 { result is none }
  claim if result is some(rounded) { is_nearest(F64(rounded.units), F64(reading) * 100.0) }

  hundredths = (F64(reading) * 100.0).round()
  Celsius.units(try hundredths.to_int(coldest.units, hottest.units))
}

fn tenths(reading: F32) -> F64 { (F64(reading) * 10.0).round() }

// The last digit leaves room for the rounding of this subtraction. A half may go either way.
spec fn is_nearest(whole: F64, exact: F64) -> Bool { (whole - exact).abs() <= 0.500001 }
