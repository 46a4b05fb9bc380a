import half { F16 }

test humidity {
  45.25           => 45.3
  -4.25           => 0.0
  -10.046875      => 0.0
  -10.0546875     => none
  -45.25          => none
  99.9375         => 99.9
  99.96           => 100.0
  100.0625        => 100.0
  120.0           => 100.0
  120.0625        => none
  65504.0         => none
  F32.nan()       => none
  F32.infinity()  => none
  -F32.infinity() => none
}

test is_clamped {
  -0.06  => true
  -0.04  => false
  100.04 => false
  100.06 => true
}

test temperature {
  20.125          => 20.13
  -20.125         => -20.13
  -80.0           => -80.0
  -80.0625        => none
  100.0           => 100.0
  100.0625        => none
  F32.nan()       => none
  F32.infinity()  => none
  -F32.infinity() => none
}

test "a small negative reading doesn't print as minus zero" {
  expect "{humidity(-0.01) else panic("it's finite")}" == "0.0"
  expect "{temperature(-0.001) else panic("it's in range")}" == "0.00"
}

test "every half float is refused, or is rounded to the nearest value allowed" {
  for bits in 0..0x1_0000 {
    reading = F16.from_bits(u16(bits)).to_f32()
    exact = F64(reading)
    if humidity(reading) is some(rounded) {
      expect (F64(rounded.units) - 10.0 * exact.clamp(0.0, 100.0)).abs() <= 0.5
    } else {
      expect bits & 0x7c00 == 0x7c00 or exact < -10.05 or exact > 120.05
    }

    if temperature(reading) is some(rounded) {
      expect (F64(rounded.units) - 100.0 * exact).abs() <= 0.5
    } else {
      expect not (-80.0 <= exact <= 100.0)
    }
  }
}

// A half float is a whole number of 2^-24ths, so this rounds one with no floats at all.
fn rounded_exactly(bits: Int, scale: Int) -> Int {
  exponent = bits / 1024 % 32
  steps = if exponent == 0 { bits % 1024 } else { (1024 + bits % 1024) << (exponent - 1) }
  magnitude = (steps * scale + (1 << 23)) >> 24
  if bits >= 0x8000 { -magnitude } else { magnitude }
}

test "every finite half float rounds away from zero at a tie, and is then clamped or refused" {
  for bits in 0..0x1_0000 {
    if bits & 0x7c00 == 0x7c00 { continue }
    reading = F16.from_bits(u16(bits)).to_f32()
    in_tenths = rounded_exactly(bits, 10)
    if -100 <= in_tenths <= 1200 {
      expect humidity(reading)?.units == in_tenths.clamp(0, 1000)
    } else {
      expect humidity(reading) is none
    }

    expect is_clamped(reading) == not (0 <= in_tenths <= 1000)

    in_hundredths = rounded_exactly(bits, 100)
    if -8000 <= in_hundredths <= 10_000 {
      expect temperature(reading)?.units == in_hundredths
    } else {
      expect temperature(reading) is none
    }
  }
}
