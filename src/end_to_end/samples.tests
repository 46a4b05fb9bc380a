// The types that tests generate, and the captures and limits that they stand for.
import half { F16 }
import /src/captures { capture_of }
import ./model { Bounds, Limit, Model, shown }

// Most bit patterns are absurd as readings, so the first two cases keep to the range of real ones,
// and the next two are a few half floats either side of a humidity's limits.
pub type Reading =
  | ordinary(Sixteenths)
  | cold(u8)
  | near_driest(Steps)
  | near_dampest(Steps)
  | any_bits(u16)
  | nan
  | infinite
  | escaped

pub type Sixteenths = Int where -100 <= it <= 1700
pub type Steps = Int where -8 <= it <= 8
pub type Zone = u16 where it <= 2
pub type Damage = intact | also_intact | lost_byte(u8) | extra_byte | extra_pair
pub data Sample { zone: Zone, pairs: List<(Reading, Reading)>, damage: Damage }

pub fn half_of(reading: Reading) -> F16 {
  match reading {
    :ordinary(sixteenths) => F16.from_f64(F64(sixteenths) / 16.0)
    :cold(quarters) => F16.from_f64(F64(quarters) / -4.0)
    :near_driest(steps) => F16.from_f64(-10.0 + F64(steps) / 128.0)
    :near_dampest(steps) => F16.from_f64(120.0 + F64(steps) / 16.0)
    :any_bits(bits) => F16.from_bits(bits)
    :nan => F16.from_bits(0xfc01)
    :infinite => F16.from_bits(0x7c00)
    :escaped => F16.from_bits(0xc0db)  // This is -2.43, and both of its bytes need an escape.
  }
}

pub fn bytes_of(sample: Sample) -> List<u8> {
  var bytes = concat([sample.zone.le_bytes(), u16(sample.pairs.size).le_bytes()])
  for (first, second) in sample.pairs {
    bytes.put_le16(half_of(first).bits())
    bytes.put_le16(half_of(second).bits())
  }

  match sample.damage {
    :intact | :also_intact => {}
    :lost_byte(at) => _ = bytes.remove(2 + Int(at) % (bytes.size - 2))
    :extra_byte => bytes.push(0)
    :extra_pair => bytes.extend([0x40, 0x52, 0x00, 0x4d])
  }

  bytes
}

// What can happen to a frame once it has been escaped. A number chooses the byte.
pub type Noise =
  | quiet
  | lost_end
  | stray_end(u8)
  | stray_escape(u8)
  | escape_before_end
  | lost_escape
  | wrong_escape(u8)
  | flipped_bit(u8)

pub fn wire_bytes(sample: Sample, noise: Noise) -> List<u8> {
  var wire = capture_of([bytes_of(sample)])
  size = wire.size
  match noise {
    :quiet => {}
    :lost_end => wire.truncate(size - 1)
    :stray_end(at) => wire.insert(Int(at) % size, 0xc0)
    :stray_escape(at) => wire.insert(Int(at) % size, 0xdb)
    :escape_before_end => wire.insert(size - 1, 0xdb)
    :lost_escape => if wire.find(0xdb) is some(at) { _ = wire.remove(at) }
    :wrong_escape(byte) => if wire.find_last(0xdb) is some(at) { wire[at + 1] = byte }
    :flipped_bit(bit) => wire[Int(bit) / 8 % size] ^= u8(1) << (bit % 8)
  }

  wire
}

// A cell of limits. One that's near a pair's value is equal to it, or a hundredth either side.
pub type Cell = empty | anywhere(u16) | near(pair: u8, offset: u8)
pub type Line = [Cell; 5]
pub type NamedZone = u16 where it <= 3

table lowest_allowed(limit: Limit) -> Int {
  :humidity_min or :humidity_max       => 0
  :temperature_min or :temperature_max => -8000
  :dew_margin_min                      => 1
}

// Makes a line that's valid.
pub fn bounds_of(line: Line, model: Model) -> Bounds {
  points = model.zones.values().flat_map(zone => zone.points)
  var bounds = Map<Limit, Int>()
  for column, limit in Limit.all {
    bound: Int? = match line[column] {
      :empty => none
      :anywhere(number) => Int(number) % 10_001
      :near(_, _) if points.is_empty() => none
      :near(pair, offset) =>
        points[Int(pair) % points.size].value_for(limit).map(value => value + Int(offset) % 3 - 1)
    }

    if bound is some(value) { bounds[limit] = value.clamp(lowest_allowed(limit), 10_000) }
  }

  put_in_order(edit bounds, :humidity_min, :humidity_max)
  put_in_order(edit bounds, :temperature_min, :temperature_max)
  bounds
}

fn put_in_order(edit bounds: Bounds, minimum: Limit, maximum: Limit) {
  (some(one), some(other)) = (bounds.get(minimum), bounds.get(maximum)) else return
  (low, high) = (min(one, other), max(one, other))
  bounds[minimum] = low
  bounds[maximum] = high
}

pub fn limits_line(zone: Str, bounds: Bounds) -> Text {
  "{zone},{Limit.all.map(limit => shown(bounds.get(limit), 2)).join(",")}\n"
}
