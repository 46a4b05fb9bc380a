// A slow, plain model of the whole command. It uses none of the program's code, and has to stay
// that way, or one slip would change both.
import half { F16 }

pub fn saturation(t: F64) -> F64 { 6.1121 * ((18.678 - t / 234.5) * (t / (257.14 + t))).exp() }

fn ice_saturation(t: F64) -> F64 { 6.1115 * ((23.036 - t / 333.7) * t / (279.82 + t)).exp() }

// Searches for the temperature at which this much vapor saturates the air.
pub fn dew_point(vapor: F64, frost: Bool) -> F64 {
  var low = -200.0, high = 200.0
  for _ in 0..50 {
    middle = (low + high) / 2.0
    held = if frost and vapor < 6.1121 { ice_saturation(middle) } else { saturation(middle) }
    if held < vapor { low = middle } else { high = middle }
  }

  low
}

// What the command should make of the frames so far. `listed` has the start of each problem's line.
pub data Model {
  frost: Bool,
  frame_count: Int = 0,
  zones: Map<u16, ZoneModel> = Map(),
  listed: List<Text> = [],
}

pub data ZoneModel {
  used: List<(F64, F64)> = [],
  unused: Int = 0,
  clamped: Int = 0,
  points: List<Point> = [],
}

// A used pair, with its values in hundredths.
pub data Point {
  frame: Int,
  place: Int,
  humidity: Int,
  temperature: Int,
  dew_margin: Int?,
  raw_temperature: F16,
}

fn dew_margin(h: F64, t: F64, frost: Bool) -> Int? {
  if h == 0.0 { return none }
  hundredths(t) - min(hundredths(dew_point(h / 100.0 * saturation(t), frost)), hundredths(t))
}

fn hundredths(value: F64) -> Int { (value * 100.0).round().to_int() else panic("it's finite") }

pub fn Model.reject(edit self, zone: u16?, reason: Str) {
  @frame_count += 1
  named = if zone is some(number) { "zone {number}" } else { "no zone" }
  @listed.push("frame {@frame_count}, {named}: rejected, as {reason}")
}

pub fn Model.accept(edit self, zone: u16, pairs: [(F16, F16)]) {
  @frame_count += 1
  edit sums = @zones.get_or_insert(zone, ZoneModel {})
  for pair, (first, second) in pairs {
    place = "frame {@frame_count}, zone {zone}: pair {pair + 1}'s"
    h = (F64(first.to_f32()) * 10.0).round() / 10.0
    t = (F64(second.to_f32()) * 100.0).round() / 100.0
    if not (-10.0 <= h <= 120.0) { @listed.push("{place} humidity is {words_for(first, "%")}") }
    if not (-80.0 <= t <= 100.0) {
      @listed.push("{place} temperature is {words_for(second, " °C")}")
    }

    if -10.0 <= h <= 120.0 and -80.0 <= t <= 100.0 {
      clamped = h.clamp(0.0, 100.0)
      sums.used.push((clamped, t))
      sums.clamped += Int(h < 0.0 or h > 100.0)
      sums.points.push(Point {
        frame: @frame_count,
        place: sums.used.size + sums.unused,
        humidity: hundredths(clamped),
        temperature: hundredths(t),
        dew_margin: dew_margin(clamped, t, @frost),
        raw_temperature: second,
      })
    } else {
      sums.unused += 1
    }
  }
}

fn words_for(reading: F16, unit: Str) -> Text {
  match reading.bits() {
    0x7c00 => "+infinity"
    0xfc00 => "-infinity"
    0x7c01..=0x7fff | 0xfc01..=0xffff => "NaN"
    else => "{reading.to_f32()}{unit}"
  }
}

// Reads a capture a byte at a time, as README.md describes it.
pub fn model_of(capture: [u8], frost: Bool = false) -> Model {
  var model = Model { frost }, frame = List<u8>()
  var has_begun = false, is_escaped = false, is_broken = false
  for byte in capture {
    if byte == 0xc0 {
      if is_broken or is_escaped {
        model.reject(frame.le16(0), "it has a broken escape")
      } else if has_begun {
        model.read_frame(frame)
      }

      (frame, is_escaped, is_broken) = ([], false, false)
    } else if is_escaped {
      is_escaped = false
      is_broken = byte is not 0xdc | 0xdd
      if not is_broken {
        frame.push(if byte == 0xdc { 0xc0 } else { 0xdb })
      }
    } else if not is_broken {
      if byte == 0xdb { is_escaped = true } else { frame.push(byte) }
    }

    has_begun = byte != 0xc0
  }

  if has_begun { model.reject(frame.le16(0), "the capture ends inside it") }
  model
}

fn Model.read_frame(edit self, frame: [u8]) {
  (some(zone), some(count)) = (frame.le16(0), frame.le16(2))
    else return @reject(frame.le16(0), "it has only {frame.size} byte")

  needed = 4 + 4 * Int(count)
  if frame.size != needed {
    return @reject(zone, "a count of {count} needs {needed} bytes but it has {frame.size}")
  }

  var pairs = List<(F16, F16)>()
  for at in 4..frame.size by 4 {
    pairs.push((F16.from_bits(frame.load_le16(at)), F16.from_bits(frame.load_le16(at + 2))))
  }

  @accept(zone, pairs)
}

// The columns of the limits file, after the zone. `places` is how many its worst value is shown to.
pub table Limit   | is_minimum: Bool | places: Int {
  humidity_min    | true             | 1
  humidity_max    | false            | 1
  temperature_min | true             | 2
  temperature_max | false            | 2
  dew_margin_min  | true             | 2
}

// A line's limits, in hundredths. An empty cell has no entry.
pub type Bounds = Map<Limit, Int>

pub fn Point.value_for(self, limit: Limit) -> Int? {
  match limit {
    :humidity_min | :humidity_max => @humidity
    :temperature_min | :temperature_max => @temperature
    :dew_margin_min => @dew_margin
  }
}

pub fn shown(value: Int?, places: Int) -> Text {
  (F64(value else return "") / 100.0).to_fixed(places)
}

fn breaks(point: Point, limit: Limit, bounds: Bounds) -> Bool {
  (some(value), some(bound)) = (point.value_for(limit), bounds.get(limit)) else return false
  is_temperature = limit is :temperature_min | :temperature_max
  if is_temperature and is_nearest(point.raw_temperature, bound) { return false }
  if limit.is_minimum { value < bound } else { value > bound }
}

// Whether neither of a half float's neighbors is nearer to a limit, which is in hundredths.
fn is_nearest(reading: F16, bound: Int) -> Bool {
  if reading.to_f32() == 0.0 { return bound == 0 }
  distances = [reading.bits(), reading.bits() - 1, reading.bits() + 1].map(
    bits => (F64(F16.from_bits(bits).to_f32()) * 100.0 - F64(bound)).abs()
  )
  distances.min() == distances[0]
}

// Looks ahead from each pair that begins an excursion, and so finds them in their rows' order.
pub fn excursion_rows(zone: u16, points: [Point], bounds: Bounds, grace: Int) -> List<Text> {
  var rows = List<Text>()
  for at, first in points {
    for limit in Limit.all {
      if at > 0 and breaks(points[at - 1], limit, bounds) { continue }
      rest = points[at..]
      run = rest[..rest.find_where(point => not breaks(point, limit, bounds)) else rest.size]
      if run.size <= grace { continue }
      values = run.filter_map(point => point.value_for(limit))
      worst = if limit.is_minimum { values.min() } else { values.max() }
      span = "{first.frame},{first.place},{run[run.size - 1].place},{run.size}"
      rows.push("{zone},{limit.name},{span},{shown(worst, limit.places)}")
    }
  }

  rows
}

// The columns that limits add to a zone's row.
pub fn Model.checked_cells(self, zone: u16, points: [Point], bounds: Bounds, count: Int) -> Text {
  humidities = points.map(point => point.humidity)
  temperatures = points.map(point => point.temperature)
  extremes = [
    shown(humidities.min(), 1),
    shown(humidities.max(), 1),
    shown(temperatures.min(), 2),
    shown(temperatures.max(), 2),
    shown(points.filter_map(point => point.dew_margin).min(), 2),
  ].join(",")
  if bounds.is_empty() { return "{extremes},," }
  verdict = if count > 0 {
    "fail"
  } else if points.is_empty() {
    "no_data"
  } else if @listed.any(line => line.contains(", zone {zone}: ")) {
    "partial"
  } else {
    "pass"
  }

  "{extremes},{count},{verdict}"
}
