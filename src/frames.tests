fn decoded(payload: [u8]) -> List<F32> {
  var readings: List<F32> = [99.0]  // This is left over from an earlier frame.
  decode(payload, edit readings)
  readings
}

// Works out a half float's value from the definition in IEEE 754.
fn value_of(bits: Int) -> F64 {
  sign = if bits >= 0x8000 { -1.0 } else { 1.0 }
  exponent = bits / 1024 % 32
  fraction = F64(bits % 1024) / 1024.0
  match exponent {
    0 => sign * fraction.ldexp(-14)
    31 => if fraction == 0.0 { sign * F64.infinity() } else { F64.nan() }
    else => sign * (1.0 + fraction).ldexp(exponent - 15)
  }
}

test "a frame, worked by hand" {
  bytes: List<u8> = [7, 1, 2, 0, 0x40, 0x52, 0x00, 0x4d, 0x30, 0x56, 0x80, 0xc5]
  frame = parse(bytes)
  expect frame.zone == 263
  expect decoded(frame.payload) == [50.0, 20.0, 99.0, -5.5]
}

test "a frame may have no readings" { expect decoded(parse([7, 0, 0, 0]).payload).is_empty() }

test "only the length that the count gives is accepted" {
  for length in 0..20 {
    bytes = concat([[7, 0, 2, 0], [u8(0); 16]])
    match length {
      0..=3 => expect parse(bytes[..length]) fails Rejection.no_header(length)
      12 => expect parse(bytes[..length]).payload.size == 8
      else => expect parse(bytes[..length]) fails Rejection.wrong_count(2, length)
    }
  }
}

test "every bit pattern decodes to its value" {
  var payload = List<u8>()
  for bits in 0..0x1_0000 { payload.put_le16(u16(bits)) }
  readings = decoded(payload)
  expect readings.size == 0x1_0000
  for bits, reading in readings {
    expected = value_of(bits)
    expect if expected.is_nan() { reading.is_nan() } else { F64(reading) == expected }
  }
}
