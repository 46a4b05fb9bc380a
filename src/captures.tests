// Builds frames and captures for the tests.
import half { F16 }

pub fn frame_of(zone: u16, pairs: [(F32, F32)]) -> List<u8> {
  var bytes = List<u8>()
  bytes.put_le16(zone)
  bytes.put_le16(u16(pairs.size))
  for (humidity, temperature) in pairs {
    bytes.put_le16(F16.from_f32(humidity).bits())
    bytes.put_le16(F16.from_f32(temperature).bits())
  }

  bytes
}

pub fn capture_of(frames: [List<u8>]) -> List<u8> {
  var capture = List<u8>()
  for frame in frames {
    for byte in frame {
      match byte {
        0xc0 => capture.extend([0xdb, 0xdc])
        0xdb => capture.extend([0xdb, 0xdd])
        else => capture.push(byte)
      }
    }

    capture.push(0xc0)
  }

  capture
}
