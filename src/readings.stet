// Decides whether a reading can be used, and rounds it. Results are only worked out from a Humidity
// and a Temperature, and neither can hold a NaN or an infinity.

must not panic

pub type Percent = Decimal(1)
pub type Celsius = Decimal(2)

// The vapor pressure formula in air.stet isn't to be trusted outside these.
pub const coldest: Celsius = -80
pub const hottest: Celsius = 100

pub type Humidity = Percent where 0 <= it <= 100
pub type Temperature = Celsius where coldest <= it <= hottest

// Rounds a relative humidity, and then clamps it.
pub fn humidity(reading: F32) -> Humidity? {
  claim (result is not none) == reading.is_finite()
  claim if result is some(rounded) {
    is_nearest(F64(rounded.units), (F64(reading) * 10.0).clamp(0.0, 1000.0))
  }

  if not reading.is_finite() { return none }
  Percent.units(tenths(reading).to_int_clamped(0, 1000))
}

// Whether `humidity` has to clamp this reading.
pub fn is_clamped(reading: F32) -> Bool {
  claim if -0.0499999 <= F64(reading) <= 100.0499999 { not result }
  claim if reading.is_finite() and not (-0.0500001 < F64(reading) < 100.0500001) { result }

  tenths(reading) < 0.0 or tenths(reading) > 1000.0
}

// Rounds a temperature. One that's out of range is refused, and never clamped.
pub fn temperature(reading: F32) -> Temperature? {
  claim if not reading.is_finite() { result is none }
  claim if -80.0 <= reading <= 100.0 { result is not none }
  claim if reading < -80.01 or reading > 100.01 { result is none }
  claim if result is some(rounded) { is_nearest(F64(rounded.units), F64(reading) * 100.0) }

  hundredths = (F64(reading) * 100.0).round()
  Celsius.units(try hundredths.to_int(coldest.units, hottest.units))
}

fn tenths(reading: F32) -> F64 { (F64(reading) * 10.0).round() }

// The last digit leaves room for the rounding of this subtraction. A half may go either way.
spec fn is_nearest(whole: F64, exact: F64) -> Bool { (whole - exact).abs() <= 0.500001 }
