// Reads one frame. Every number in it is 16 bits wide and little-endian:
//
//   zone    which zone the sensor is in
//   count   how many pairs of readings follow
//   pairs   for each, a relative humidity in percent and then a temperature in °C, as half floats
import half { F16, F16Pair }

must not panic

const header_size = 4
const pair_size = 4
pub const max_size = size_for(0xffff)

// Why a frame can't be read. A length is the number of bytes in the frame.
pub type Rejection = no_header(length: Size) | wrong_count(count: u16, length: Size)

// A frame that's as long as its count says. Only `parse` makes one.
pub type Frame { pub readonly zone: u16, pub readonly payload: [u8] }
  claim @payload.size % pair_size == 0

pub fn parse(bytes: [u8]) -> Frame fails Rejection {
  claim succeeds == count_agrees(bytes)
  claim if succeeds {
    result.zone == zone_in(bytes) and result.payload == bytes[4..]
  }

  claim if fails rejection { rejection == rejection_of(bytes) }

  if bytes.size < header_size { fail :no_header(bytes.size) }
  count = bytes.load_le16(2)
  if bytes.size != size_for(count) { fail :wrong_count(count, bytes.size) }
  Frame { zone: bytes.load_le16(0), payload: bytes[header_size..] }
}

pub fn size_for(count: u16) -> u32 { header_size + u32(count) * pair_size }

// Replaces `readings` with the payload's, in order, so that humidities and temperatures alternate.
// It takes them two at a time, from one 32-bit word.
pub fn decode(payload: [u8], edit readings: List<F32>) {
  require payload.size % pair_size == 0
  claim same as decode_one_by_one

  readings.clear()
  for i in 0..payload.size / pair_size {
    invariant identical(readings, decode_one_by_one.after(2 * i).readings)

    pair = F16Pair.from_bits(payload.load_le32(pair_size * i))
    readings.extend([pair.first().to_f32(), pair.second().to_f32()])
  }
}

// The plain version, which says what `decode` has to do.
fn decode_one_by_one(payload: [u8], edit readings: List<F32>) {
  require payload.size % pair_size == 0
  claim identical(readings, readings_in(payload))

  readings.clear()
  for i in 0..payload.size / 2 {
    readings.push(F16.from_bits(payload.load_le16(2 * i)).to_f32())
  }
}

pub spec fn readings_in(payload: [u8]) -> [F32] {
  range_list(0, payload.size / 2).map(i => F16.from_bits(payload.load_le16(2 * i)).to_f32())
}

pub spec fn count_agrees(bytes: [u8]) -> Bool {
  bytes.size >= 4 and bytes.size == 4 + 4 * (bytes[2] + 256 * bytes[3])
}

// The splitter's limit never costs a frame whose count agrees.
pub proof fn every_count_fits(bytes: [u8]) {
  claim if count_agrees(bytes) { bytes.size <= max_size }
}

// Why a frame whose count doesn't agree is rejected.
pub spec fn rejection_of(bytes: [u8]) -> Rejection {
  require bytes.size <= 1 << 56

  if bytes.size < 4 { return :no_header(bytes.size) }
  :wrong_count(u16(bytes[2] + 256 * bytes[3]), bytes.size)
}

pub spec fn zone_in(bytes: [u8]) -> Int {
  require bytes.size >= 2

  bytes[0] + 256 * bytes[1]
}
