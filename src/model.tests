// Compares the whole command with a slow model, which uses none of the program's code.
import half { F16 }
import server/scenarios { CommandResult, run_command, start_command, write_file }
import ./captures { capture_of, frame_of }
import ./main

// Most bit patterns are absurd as readings, so the first two cases keep to the range of real ones,
// and the next two are a few half floats either side of a humidity's limits.
type Reading =
  | ordinary(Sixteenths)
  | cold(u8)
  | near_driest(Steps)
  | near_dampest(Steps)
  | any_bits(u16)
  | nan
  | infinite
  | escaped

type Sixteenths = Int where -100 <= it <= 1700
type Steps = Int where -8 <= it <= 8
type Zone = u16 where it <= 2
type Damage = intact | also_intact | lost_byte(u8) | extra_byte | extra_pair
data Sent { zone: Zone, pairs: List<(Reading, Reading)>, damage: Damage }

fn half_of(reading: Reading) -> F16 {
  match reading {
    :ordinary(sixteenths) => F16.from_f64(F64(sixteenths) / 16.0)
    :cold(quarters) => F16.from_f64(F64(quarters) / -4.0)
    :near_driest(steps) => F16.from_f64(-10.0 + F64(steps) / 128.0)
    :near_dampest(steps) => F16.from_f64(120.0 + F64(steps) / 16.0)
    :any_bits(bits) => F16.from_bits(bits)
    :nan => F16.from_bits(0xfc01)
    :infinite => F16.from_bits(0x7c00)
    :escaped => F16.from_bits(0xc0db)  // This is -2.43, and both of its bytes need an escape.
  }
}

fn bytes_of(sent: Sent) -> List<u8> {
  var bytes = concat([sent.zone.le_bytes(), u16(sent.pairs.size).le_bytes()])
  for (first, second) in sent.pairs {
    bytes.put_le16(half_of(first).bits())
    bytes.put_le16(half_of(second).bits())
  }

  match sent.damage {
    :intact | :also_intact => {}
    :lost_byte(at) => _ = bytes.remove(2 + Int(at) % (bytes.size - 2))
    :extra_byte => bytes.push(0)
    :extra_pair => bytes.extend([0x40, 0x52, 0x00, 0x4d])
  }

  bytes
}

fn saturation(t: F64) -> F64 { 6.1121 * ((18.678 - t / 234.5) * (t / (257.14 + t))).exp() }

fn ice_saturation(t: F64) -> F64 { 6.1115 * ((23.036 - t / 333.7) * t / (279.82 + t)).exp() }

// Searches for the temperature at which this much vapor saturates the air.
fn dew_point(vapor: F64, frost: Bool) -> F64 {
  var low = -200.0, high = 200.0
  for _ in 0..50 {
    middle = (low + high) / 2.0
    held = if frost and vapor < 6.1121 { ice_saturation(middle) } else { saturation(middle) }
    if held < vapor { low = middle } else { high = middle }
  }

  low
}

// Whether a cell is the exact value, rounded to a multiple of `step`.
fn shows(cell: Str, exact: F64, step: F64) -> Bool {
  cell.to_float() is some(shown) and (shown - exact).abs() <= step * 0.5001 + exact.abs() * 1e-9
}

// Checks a row's results against the humidities and temperatures that should have been used.
fn check_results(cells: [Str], used: [(F64, F64)], frost: Bool) {
  if used.is_empty() {
    expect cells == ["", "", "", "", "900", ""]
    return
  }

  count = F64(used.size)
  temperature = used.sum(((_, t)) => t) / count
  vapor = used.sum(((h, t)) => h / 100.0 * saturation(t)) / count
  expect shows(cells[0], used.sum(((h, _)) => h) / count, 0.1)
  expect shows(cells[1], temperature, 0.01)
  expect if vapor == 0.0 {
    cells[2] == ""
  } else {
    shows(cells[2], min(dew_point(vapor, frost), temperature), 0.01)
  }

  expect if vapor >= 900.0 {
    cells[3] == ""
  } else {
    shows(cells[3], 621.945 * vapor / (900.0 - vapor), 0.001)
  }

  // The row's own temperature is the one to compare with, and it was checked above.
  shown_temperature = cells[1].to_float() else panic("it's a number")
  is_capped = (dew_point(vapor, frost) * 100.0).round() > (shown_temperature * 100.0).round()
  expect cells[4..] == ["900", if vapor == 0.0 { "" } else if is_capped { "yes" } else { "no" }]
}

// What the command should make of the frames so far. `listed` has the start of each problem's line.
type Model {
  frost: Bool,
  frame_count: Int = 0,
  zones: Map<u16, ZoneModel> = Map(),
  listed: List<Text> = [],
}

data ZoneModel {
  used: List<(F64, F64)> = [],
  unused: Int = 0,
  clamped: Int = 0,
  points: List<Point> = [],
}

// A used pair. It has a value in hundredths for each column of limits.
data Point { frame: Int, place: Int, values: List<Int?>, sent_temperature: F16 }

fn values_of(h: F64, t: F64, frost: Bool) -> List<Int?> {
  (humidity, temperature) = (hundredths(h), hundredths(t))
  margin: Int? = if h == 0.0 {
    none
  } else {
    temperature - min(hundredths(dew_point(h / 100.0 * saturation(t), frost)), temperature)
  }

  [humidity, humidity, temperature, temperature, margin]
}

fn hundredths(value: F64) -> Int { (value * 100.0).round().to_int() else panic("it's finite") }

fn Model.reject(edit self, zone: u16?, reason: Str) {
  @frame_count += 1
  named = if zone is some(number) { "zone {number}" } else { "no zone" }
  @listed.push("frame {@frame_count}, {named}: rejected, as {reason}")
}

fn Model.accept(edit self, zone: u16, pairs: [(F16, F16)]) {
  @frame_count += 1
  edit sums = @zones.get_or_insert(zone, ZoneModel {})
  for pair, (first, second) in pairs {
    place = "frame {@frame_count}, zone {zone}: pair {pair + 1}'s"
    h = (F64(first.to_f32()) * 10.0).round() / 10.0
    t = (F64(second.to_f32()) * 100.0).round() / 100.0
    if not (-10.0 <= h <= 120.0) { @listed.push("{place} humidity is {words_for(first, "%")}") }
    if not (-80.0 <= t <= 100.0) {
      @listed.push("{place} temperature is {words_for(second, " °C")}")
    }

    if -10.0 <= h <= 120.0 and -80.0 <= t <= 100.0 {
      sums.used.push((h.clamp(0.0, 100.0), t))
      sums.clamped += Int(h < 0.0 or h > 100.0)
      values = values_of(h.clamp(0.0, 100.0), t, @frost)
      sums.points.push(Point {
        frame: @frame_count,
        place: sums.used.size + sums.unused,
        values,
        sent_temperature: second,
      })
    } else {
      sums.unused += 1
    }
  }
}

fn words_for(reading: F16, unit: Str) -> Text {
  match reading.bits() {
    0x7c00 => "+infinity"
    0xfc00 => "-infinity"
    0x7c01..=0x7fff | 0xfc01..=0xffff => "NaN"
    else => "{reading.to_f32()}{unit}"
  }
}

// Reads a capture a byte at a time, as README.md describes it.
fn model_of(capture: [u8], frost: Bool = false) -> Model {
  var model = Model { frost }, frame = List<u8>()
  var has_begun = false, is_escaped = false, is_broken = false
  for byte in capture {
    if byte == 0xc0 {
      if is_broken or is_escaped {
        model.reject(frame.le16(0), "it has a broken escape")
      } else if has_begun {
        model.read_frame(frame)
      }

      (frame, is_escaped, is_broken) = ([], false, false)
    } else if is_escaped {
      is_escaped = false
      is_broken = byte is not 0xdc | 0xdd
      if not is_broken {
        frame.push(if byte == 0xdc { 0xc0 } else { 0xdb })
      }
    } else if not is_broken {
      if byte == 0xdb { is_escaped = true } else { frame.push(byte) }
    }

    has_begun = byte != 0xc0
  }

  if has_begun { model.reject(frame.le16(0), "the capture ends inside it") }
  model
}

fn Model.read_frame(edit self, frame: [u8]) {
  (some(zone), some(count)) = (frame.le16(0), frame.le16(2))
    else return @reject(frame.le16(0), "it has only {frame.size} byte")

  needed = 4 + 4 * Int(count)
  if frame.size != needed {
    return @reject(zone, "a count of {count} needs {needed} bytes but it has {frame.size}")
  }

  var pairs = List<(F16, F16)>()
  for at in 4..frame.size by 4 {
    pairs.push((F16.from_bits(frame.load_le16(at)), F16.from_bits(frame.load_le16(at + 2))))
  }

  @accept(zone, pairs)
}

fn Model.check(self, result: CommandResult) {
  expect result.exit_code == Int(not @listed.is_empty())
  expect result.stderr.lines().size == @listed.size
  for index, line in result.stderr.lines() { expect line.starts_with(@listed[index]) }

  rows = result.stdout.lines()
  expect rows.size == 1 + @zones.size
  for index, zone in @zones.keys().sorted() {
    sums = @zones[zone]
    expect rows[1 + index].starts_with("{zone},{sums.used.size},{sums.unused},{sums.clamped},")
    check_results(rows[1 + index].split(',').list()[4..], sums.used, @frost)
  }
}

fn Model.options(self) -> Str {
  if @frost { "-p 900 --csv --frost" } else { "-p 900 --csv" }
}

test "the command agrees with a plain model" (capture: List<Sent>) with scenarios {
  var model = Model { frost: each(false, true) }
  for sent in capture {
    if sent.damage is :intact | :also_intact {
      model.accept(sent.zone, sent.pairs.map(((h, t)) => (half_of(h), half_of(t))))
    } else {
      model.reject(sent.zone, "")
    }
  }

  input = capture_of(capture.map(sent => bytes_of(sent)))
  scenarios.run(main.main, autostart: false, () => {
    model.check(run_command("- {model.options()}", input: input))
  })
}

// What can happen to a frame once it has been escaped. A number chooses the byte.
type Noise =
  | quiet
  | lost_end
  | stray_end(u8)
  | stray_escape(u8)
  | escape_before_end
  | lost_escape
  | wrong_escape(u8)
  | flipped_bit(u8)

fn wire_bytes(sent: Sent, noise: Noise) -> List<u8> {
  var wire = capture_of([bytes_of(sent)])
  size = wire.size
  match noise {
    :quiet => {}
    :lost_end => wire.truncate(size - 1)
    :stray_end(at) => wire.insert(Int(at) % size, 0xc0)
    :stray_escape(at) => wire.insert(Int(at) % size, 0xdb)
    :escape_before_end => wire.insert(size - 1, 0xdb)
    :lost_escape => if wire.find(0xdb) is some(at) { _ = wire.remove(at) }
    :wrong_escape(byte) => if wire.find_last(0xdb) is some(at) { wire[at + 1] = byte }
    :flipped_bit(bit) => wire[Int(bit) / 8 % size] ^= u8(1) << (bit % 8)
  }

  wire
}

test "the command agrees with it when escapes and end bytes are damaged" (
  frames: List<(Sent, Noise)>,
  first_read: u8,
) with scenarios {
  // The first read of a file takes 4 KB, so these empty frames make it end among the real ones.
  padding = List.filled(4096 - Int(first_read), u8(0xc0))
  capture = frames.flat_map(((sent, noise)) => wire_bytes(sent, noise))
  scenarios.run(main.main, autostart: false, () => {
    write_file("day", padding + capture)
    model_of(capture).check(run_command("day -p 900 --csv"))
  })
}

test "the command agrees with it when standard input comes a few bytes at a time" (
  frames: List<(Sent, Noise)>,
  piece_sizes: List<u8>,
) with scenarios {
  capture = frames.flat_map(((sent, noise)) => wire_bytes(sent, noise))
  scenarios.run(main.main, autostart: false, () => {
    process = start_command("- -p 900 --csv")
    var at = 0
    for size in piece_sizes {
      end = min(at + 1 + Int(size) % 16, capture.size)
      process.type_bytes(capture[at..end])
      scenarios.wait(1s)
      at = end
    }

    process.type_bytes(capture[at..])
    process.close_input()
    exit_code = process.wait_for_exit(1m) else panic("the input has ended")
    model_of(capture)
      .check(CommandResult { exit_code, stdout: process.stdout(), stderr: process.stderr() })
  })
}

// A cell of limits. One that's near a pair's value is equal to it, or a hundredth either side.
type Cell = empty | anywhere(u16) | near(pair: u8, offset: u8)
type Line = [Cell; 5]
type NamedZone = u16 where it <= 3

const limit_names: List<Text> = [
  "humidity_min", "humidity_max", "temperature_min", "temperature_max", "dew_margin_min",
]

const lowest_limits = [0, 0, -8000, -8000, 1]

// Makes a line that's valid. Its limits are in hundredths.
fn Model.bounds_of(self, line: Line) -> List<Int?> {
  points = @zones.values().flat_map(zone => zone.points)
  var bounds = List<Int?>()
  for column, cell in line {
    bound: Int? = match cell {
      :empty => none
      :anywhere(number) => Int(number) % 10_001
      :near(_, _) if points.is_empty() => none
      :near(pair, offset) =>
        points[Int(pair) % points.size].values[column].map(value => value + Int(offset) % 3 - 1)
    }

    bounds.push(bound.map(it => it.clamp(lowest_limits[column], 10_000)))
  }

  for at in [0, 2] {
    if bounds[at] is some(low) and bounds[at + 1] is some(high) and low > high {
      bounds.swap(at, at + 1)
    }
  }

  bounds
}

fn shown(value: Int?, places: Int) -> Text { (F64(value else return "") / 100.0).to_fixed(places) }

fn limits_line(zone: Str, bounds: [Int?]) -> Text {
  "{zone},{bounds.map(bound => shown(bound, 2)).join(",")}\n"
}

fn breaks(point: Point, column: Int, bounds: [Int?]) -> Bool {
  (some(value), some(bound)) = (point.values[column], bounds[column]) else return false
  if column is 2 | 3 and is_nearest(point.sent_temperature, bound) { return false }
  if limit_names[column].ends_with("_min") { value < bound } else { value > bound }
}

// Whether neither of a half float's neighbors is nearer to a limit, which is in hundredths.
fn is_nearest(sent: F16, bound: Int) -> Bool {
  if sent.to_f32() == 0.0 { return bound == 0 }
  distances = [sent.bits(), sent.bits() - 1, sent.bits() + 1].map(
    bits => (F64(F16.from_bits(bits).to_f32()) * 100.0 - F64(bound)).abs()
  )
  distances.min() == distances[0]
}

// Looks ahead from each pair that begins an excursion, and so finds them in the list's order.
fn excursion_rows(zone: u16, points: [Point], bounds: [Int?], grace: Int) -> List<Text> {
  var rows = List<Text>()
  for at, first in points {
    for column, name in limit_names {
      if at > 0 and breaks(points[at - 1], column, bounds) { continue }
      rest = points[at..]
      run = rest[..rest.find_where(point => not breaks(point, column, bounds)) else rest.size]
      if run.size <= grace { continue }
      values = run.filter_map(point => point.values[column])
      worst = if name.ends_with("_min") { values.min() } else { values.max() }
      places = "{first.frame},{first.place},{run[run.size - 1].place},{run.size}"
      rows.push("{zone},{name},{places},{shown(worst, if column < 2 { 1 } else { 2 })}")
    }
  }

  rows
}

// The columns that limits add to a zone's row.
fn Model.checked_cells(self, zone: u16, points: [Point], bounds: [Int?], count: Int) -> Text {
  values = [0, 2, 4].map(column => points.filter_map(point => point.values[column]))
  humidities = "{shown(values[0].min(), 1)},{shown(values[0].max(), 1)}"
  degrees = "{shown(values[1].min(), 2)},{shown(values[1].max(), 2)},{shown(values[2].min(), 2)}"
  if bounds.all(bound => bound is none) { return "{humidities},{degrees},," }
  verdict = if count > 0 {
    "fail"
  } else if points.is_empty() {
    "no_data"
  } else if @listed.any(line => line.contains(", zone {zone}: ")) {
    "partial"
  } else {
    "pass"
  }

  "{humidities},{degrees},{count},{verdict}"
}

test "the command agrees with it on limits, in both reports" (
  frames: List<(Sent, Noise, u8)>,
  named: Map<NamedZone, Line>,
  others: Line?,
  grace_choice: u8,
) with scenarios {
  // Most frames are left sound, so that excursions have a chance to cross them.
  capture = frames.flat_map(((sent, noise, luck)) => if luck % 4 == 3 {
    wire_bytes(sent, noise)
  } else {
    wire_bytes(Sent { ..sent, damage: :intact }, :quiet)
  })

  model = model_of(capture, each(false, true))
  grace = Int(grace_choice) % 4
  var file = "zone,{limit_names.join(",")}\n", zones = Set.of(model.zones.keys())
  if others is some(line) { file.add(limits_line("*", model.bounds_of(line))) }
  for zone, line in named {
    file.add(limits_line("{zone}", model.bounds_of(line)))
    _ = zones.add(zone)
  }

  scenarios.run(main.main, autostart: false, () => {
    write_file("day", capture)
    write_file("limits", file)
    plain = run_command("day {model.options()}")
    model.check(plain)

    var rows = List<Text>(), list = List<Text>(), exit_code = plain.exit_code
    var silent = ""
    for zone in zones.keys().sorted() {
      line: Line = (if zone <= 3 { named.get(zone) } else { none }) else others else [:empty; 5]
      bounds = model.bounds_of(line)
      points = (model.zones.get(zone) else ZoneModel {}).points
      found = excursion_rows(zone, points, bounds, grace)
      cells = model.checked_cells(zone, points, bounds, found.size)
      start = plain.stdout.lines().first_where(row => row.starts_with("{zone},"))
      rows.push(if start is some(row) { "{row},{cells}" } else { "{zone},0,0,0,,,,,900,,{cells}" })
      list.extend(found)
      if cells.ends_with("fail") or cells.ends_with("no_data") { exit_code = 4 }
      if cells.ends_with("no_data") { silent += "zone {zone}: no_data, as it has no used pair\n" }
    }

    var stderr = plain.stderr
    if rows.all(row => row.ends_with(",")) {
      exit_code = 4
      stderr += "no zone was checked against a limit\n"
    }

    for (option, expected, named_silent) in [("", rows, Text("")), ("--excursions", list, silent)] {
      result = run_command("day {model.options()} --limits limits --grace {grace} {option}")
      expect result.exit_code == exit_code and result.stderr == stderr + named_silent
      expect result.stdout.lines()[1..].join("\n") == expected.join("\n")
    }
  })
}

// What a zone may send, and the line that it or `*` may have.
type Deed = within | too_damp | unusable | no_pairs | rejected
type Terms = no_line | no_limit | limited

fn frame_for(zone: u16, deed: Deed) -> List<u8> {
  match deed {
    :within => frame_of(zone, [(50.0, 20.0)])
    :too_damp => frame_of(zone, [(70.0, 20.0)])
    :unusable => frame_of(zone, [(F32.nan(), 20.0)])
    :no_pairs => frame_of(zone, [])
    :rejected => frame_of(zone, []) + [0]
  }
}

// This reads only what the command prints, as an operator would, and uses no model.
test "exit 4 always has its reason printed, and both reports point to the same zones" (
  deeds: List<(Zone, Deed)>,
  terms: [Terms; 4],
  has_grace: Bool,
) with scenarios {
  input = capture_of(deeds.map(((zone, deed)) => frame_for(zone, deed)))
  var file = "zone,{limit_names.join(",")}\n"
  for at, zone in ["0", "1", "2", "*"] {
    if terms[at] is :no_limit { file.add("{zone},,,,,\n") }
    if terms[at] is :limited { file.add("{zone},,60,,,\n") }
  }

  scenarios.run(main.main, autostart: false, () => {
    write_file("limits", file)
    command = "- -p 900 --csv --limits limits --grace {Int(has_grace)}"
    rows = run_command(command, input: input)
    list = run_command("{command} --excursions", input: input)
    alarming =
      rows.stdout.lines().filter(row => row.ends_with(",fail") or row.ends_with(",no_data"))
    for result in [rows, list] {
      is_unchecked = result.stderr.ends_with("no zone was checked against a limit\n")
      expect (result.exit_code == 4) == (is_unchecked or not alarming.is_empty())
    }

    for zone in 0..=2 {
      is_shown = list.stdout.lines().any(row => row.starts_with("{zone},"))
        or list.stderr.lines().any(line => line.starts_with("zone {zone}: "))
      expect is_shown == alarming.any(row => row.starts_with("{zone},"))
    }
  })
}

// This compares the command with itself, so it shares no belief with the model.
test "--frost changes only dew points below freezing, and never widens a margin" (
  capture: List<Sent>,
) with scenarios {
  input = capture_of(capture.map(sent => bytes_of(sent)))
  scenarios.run(main.main, autostart: false, () => {
    write_file("limits", "zone,{limit_names.join(",")}\n*,,,,,3\n")
    water = run_command("- -p 900 --csv --limits limits", input: input)
    ice = run_command("- -p 900 --csv --limits limits --frost", input: input)
    expect ice.stderr == water.stderr and ice.stdout.lines().size == water.stdout.lines().size
    expect ice.exit_code == water.exit_code or ice.exit_code == 4

    names = water.stdout.lines()[0].split(',').list()
    for at, line in water.stdout.lines() {
      before = line.split(',').list()
      after = ice.stdout.lines()[at].split(',').list()
      for column, name in names {
        if after[column] == before[column] { continue }
        match name {
          "dew_point_c" | "dew_point_capped" =>
            expect number(before[6]) < 0.0 and number(after[6]) <= 0.0
          "dew_margin_low" => expect number(after[column]) < number(before[column])
          "excursions" | "verdict" => expect after[16] == "fail"
          else => panic("--frost changed {name}")
        }
      }
    }
  })
}

fn number(cell: Str) -> F64 { cell.to_float() else panic("it's a number") }
