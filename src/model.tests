// Compares the whole command with a slow model, which uses none of the program's code.
import half { F16 }
import server/scenarios { CommandResult, run_command, start_command, write_file }
import ./captures { capture_of }
import ./main

// Most bit patterns are absurd as readings, so the first case keeps to the range of real ones,
// and the next two are a few half floats either side of a humidity's limits.
type Reading =
  | ordinary(Sixteenths)
  | near_driest(Steps)
  | near_dampest(Steps)
  | any_bits(u16)
  | nan
  | infinite
  | escaped

type Sixteenths = Int where -100 <= it <= 1700
type Steps = Int where -8 <= it <= 8
type Zone = u16 where it <= 2
type Damage = intact | also_intact | lost_byte(u8) | extra_byte | extra_pair
data Sent { zone: Zone, pairs: List<(Reading, Reading)>, damage: Damage }

fn half_of(reading: Reading) -> F16 {
  match reading {
    :ordinary(sixteenths) => F16.from_f64(F64(sixteenths) / 16.0)
    :near_driest(steps) => F16.from_f64(-10.0 + F64(steps) / 128.0)
    :near_dampest(steps) => F16.from_f64(120.0 + F64(steps) / 16.0)
    :any_bits(bits) => F16.from_bits(bits)
    :nan => F16.from_bits(0xfc01)
    :infinite => F16.from_bits(0x7c00)
    :escaped => F16.from_bits(0xc0db)  // This is -2.43, and both of its bytes need an escape.
  }
}

fn bytes_of(sent: Sent) -> List<u8> {
  var bytes = concat([sent.zone.le_bytes(), u16(sent.pairs.size).le_bytes()])
  for (first, second) in sent.pairs {
    bytes.put_le16(half_of(first).bits())
    bytes.put_le16(half_of(second).bits())
  }

  match sent.damage {
    :intact | :also_intact => {}
    :lost_byte(at) => _ = bytes.remove(2 + Int(at) % (bytes.size - 2))
    :extra_byte => bytes.push(0)
    :extra_pair => bytes.extend([0x40, 0x52, 0x00, 0x4d])
  }

  bytes
}

fn saturation(t: F64) -> F64 { 6.1121 * ((18.678 - t / 234.5) * (t / (257.14 + t))).exp() }

// Searches for the temperature at which this much vapor saturates the air.
fn dew_point(vapor: F64) -> F64 {
  var low = -200.0, high = 200.0
  for _ in 0..50 {
    middle = (low + high) / 2.0
    if saturation(middle) < vapor { low = middle } else { high = middle }
  }

  low
}

// Whether a cell is the exact value, rounded to a multiple of `step`.
fn shows(cell: Str, exact: F64, step: F64) -> Bool {
  cell.to_float() is some(shown) and (shown - exact).abs() <= step * 0.5001 + exact.abs() * 1e-9
}

// Checks a row's results against the humidities and temperatures that should have been used.
fn check_results(cells: [Str], used: [(F64, F64)]) {
  if used.is_empty() {
    expect cells == ["", "", "", "", "900", ""]
    return
  }

  count = F64(used.size)
  temperature = used.sum(((_, t)) => t) / count
  vapor = used.sum(((h, t)) => h / 100.0 * saturation(t)) / count
  expect shows(cells[0], used.sum(((h, _)) => h) / count, 0.1)
  expect shows(cells[1], temperature, 0.01)
  expect if vapor == 0.0 {
    cells[2] == ""
  } else {
    shows(cells[2], min(dew_point(vapor), temperature), 0.01)
  }

  expect if vapor >= 900.0 {
    cells[3] == ""
  } else {
    shows(cells[3], 621.945 * vapor / (900.0 - vapor), 0.001)
  }

  // The row's own temperature is the one to compare with, and it was checked above.
  shown_temperature = cells[1].to_float() else panic("it's a number")
  is_capped = (dew_point(vapor) * 100.0).round() > (shown_temperature * 100.0).round()
  expect cells[4..] == ["900", if vapor == 0.0 { "" } else if is_capped { "yes" } else { "no" }]
}

// What the command should make of the frames so far. `listed` has the start of each problem's line.
type Model { frame_count: Int = 0, zones: Map<u16, ZoneModel> = Map(), listed: List<Text> = [] }

data ZoneModel { used: List<(F64, F64)> = [], unused: Int = 0, clamped: Int = 0 }

fn Model.reject(edit self, zone: u16?, reason: Str) {
  @frame_count += 1
  named = if zone is some(number) { "zone {number}" } else { "no zone" }
  @listed.push("frame {@frame_count}, {named}: rejected, as {reason}")
}

fn Model.accept(edit self, zone: u16, pairs: [(F16, F16)]) {
  @frame_count += 1
  edit sums = @zones.get_or_insert(zone, ZoneModel {})
  for pair, (first, second) in pairs {
    place = "frame {@frame_count}, zone {zone}: pair {pair + 1}'s"
    h = (F64(first.to_f32()) * 10.0).round() / 10.0
    t = (F64(second.to_f32()) * 100.0).round() / 100.0
    if not (-10.0 <= h <= 120.0) { @listed.push("{place} humidity is {words_for(first, "%")}") }
    if not (-80.0 <= t <= 100.0) {
      @listed.push("{place} temperature is {words_for(second, " °C")}")
    }

    if -10.0 <= h <= 120.0 and -80.0 <= t <= 100.0 {
      sums.used.push((h.clamp(0.0, 100.0), t))
      sums.clamped += Int(h < 0.0 or h > 100.0)
    } else {
      sums.unused += 1
    }
  }
}

fn words_for(reading: F16, unit: Str) -> Text {
  match reading.bits() {
    0x7c00 => "+infinity"
    0xfc00 => "-infinity"
    0x7c01..=0x7fff | 0xfc01..=0xffff => "NaN"
    else => "{reading.to_f32()}{unit}"
  }
}

// Reads a capture a byte at a time, as README.md describes it.
fn model_of(capture: [u8]) -> Model {
  var model = Model {}, frame = List<u8>(), has_begun = false, is_escaped = false, is_broken = false
  for byte in capture {
    if byte == 0xc0 {
      if is_broken or is_escaped {
        model.reject(frame.le16(0), "it has a broken escape")
      } else if has_begun {
        model.read_frame(frame)
      }

      (frame, is_escaped, is_broken) = ([], false, false)
    } else if is_escaped {
      is_escaped = false
      is_broken = byte is not 0xdc | 0xdd
      if not is_broken {
        frame.push(if byte == 0xdc { 0xc0 } else { 0xdb })
      }
    } else if not is_broken {
      if byte == 0xdb { is_escaped = true } else { frame.push(byte) }
    }

    has_begun = byte != 0xc0
  }

  if has_begun { model.reject(frame.le16(0), "the capture ends inside it") }
  model
}

fn Model.read_frame(edit self, frame: [u8]) {
  (some(zone), some(count)) = (frame.le16(0), frame.le16(2))
    else return @reject(frame.le16(0), "it has only {frame.size} byte")

  needed = 4 + 4 * Int(count)
  if frame.size != needed {
    return @reject(zone, "a count of {count} needs {needed} bytes but it has {frame.size}")
  }

  var pairs = List<(F16, F16)>()
  for at in 4..frame.size by 4 {
    pairs.push((F16.from_bits(frame.load_le16(at)), F16.from_bits(frame.load_le16(at + 2))))
  }

  @accept(zone, pairs)
}

fn Model.check(self, result: CommandResult) {
  expect result.exit_code == Int(not @listed.is_empty())
  expect result.stderr.lines().size == @listed.size
  for index, line in result.stderr.lines() { expect line.starts_with(@listed[index]) }

  rows = result.stdout.lines()
  expect rows.size == 1 + @zones.size
  for index, zone in @zones.keys().sorted() {
    sums = @zones[zone]
    expect rows[1 + index].starts_with("{zone},{sums.used.size},{sums.unused},{sums.clamped},")
    check_results(rows[1 + index].split(',').list()[4..], sums.used)
  }
}

test "the command agrees with a plain model" (capture: List<Sent>) with scenarios {
  var model = Model {}
  for sent in capture {
    if sent.damage is :intact | :also_intact {
      model.accept(sent.zone, sent.pairs.map(((h, t)) => (half_of(h), half_of(t))))
    } else {
      model.reject(sent.zone, "")
    }
  }

  input = capture_of(capture.map(sent => bytes_of(sent)))
  scenarios.run(main.main, autostart: false, () => {
    model.check(run_command("- -p 900 --csv", input: input))
  })
}

// What can happen to a frame once it has been escaped. A number chooses the byte.
type Noise =
  | quiet
  | lost_end
  | stray_end(u8)
  | stray_escape(u8)
  | escape_before_end
  | lost_escape
  | wrong_escape(u8)
  | flipped_bit(u8)

fn wire_bytes(sent: Sent, noise: Noise) -> List<u8> {
  var wire = capture_of([bytes_of(sent)])
  size = wire.size
  match noise {
    :quiet => {}
    :lost_end => wire.truncate(size - 1)
    :stray_end(at) => wire.insert(Int(at) % size, 0xc0)
    :stray_escape(at) => wire.insert(Int(at) % size, 0xdb)
    :escape_before_end => wire.insert(size - 1, 0xdb)
    :lost_escape => if wire.find(0xdb) is some(at) { _ = wire.remove(at) }
    :wrong_escape(byte) => if wire.find_last(0xdb) is some(at) { wire[at + 1] = byte }
    :flipped_bit(bit) => wire[Int(bit) / 8 % size] ^= u8(1) << (bit % 8)
  }

  wire
}

test "the command agrees with it when escapes and end bytes are damaged" (
  frames: List<(Sent, Noise)>,
  first_read: u8,
) with scenarios {
  // The first read of a file takes 4 KB, so these empty frames make it end among the real ones.
  padding = List.filled(4096 - Int(first_read), u8(0xc0))
  capture = frames.flat_map(((sent, noise)) => wire_bytes(sent, noise))
  scenarios.run(main.main, autostart: false, () => {
    write_file("day", padding + capture)
    model_of(capture).check(run_command("day -p 900 --csv"))
  })
}

test "the command agrees with it when standard input comes a few bytes at a time" (
  frames: List<(Sent, Noise)>,
  piece_sizes: List<u8>,
) with scenarios {
  capture = frames.flat_map(((sent, noise)) => wire_bytes(sent, noise))
  scenarios.run(main.main, autostart: false, () => {
    process = start_command("- -p 900 --csv")
    var at = 0
    for size in piece_sizes {
      end = min(at + 1 + Int(size) % 16, capture.size)
      process.type_bytes(capture[at..end])
      scenarios.wait(1s)
      at = end
    }

    process.type_bytes(capture[at..])
    process.close_input()
    exit_code = process.wait_for_exit(1m) else panic("the input has ended")
    model_of(capture)
      .check(CommandResult { exit_code, stdout: process.stdout(), stderr: process.stderr() })
  })
}
