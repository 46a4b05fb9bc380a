// Compares the whole command with a slow model, which uses none of the program's code.
import half { F16 }
import server/scenarios { run_command }
import ./captures { capture_of }
import ./main

// Most bit patterns are absurd as readings, so the first case keeps to the range of real ones.
type Reading = ordinary(Sixteenths) | any_bits(u16) | nan | infinite
type Sixteenths = Int where -100 <= it <= 1700
type Zone = u16 where it <= 2
type Damage = intact | also_intact | lost_byte(u8) | extra_byte | extra_pair
data Sent { zone: Zone, pairs: List<(Reading, Reading)>, damage: Damage }

fn half_of(reading: Reading) -> F16 {
  match reading {
    :ordinary(sixteenths) => F16.from_f64(F64(sixteenths) / 16.0)
    :any_bits(bits) => F16.from_bits(bits)
    :nan => F16.from_bits(0xfc01)
    :infinite => F16.from_bits(0x7c00)
  }
}

fn bytes_of(sent: Sent) -> List<u8> {
  var bytes = concat([sent.zone.le_bytes(), u16(sent.pairs.size).le_bytes()])
  for (first, second) in sent.pairs {
    bytes.put_le16(half_of(first).bits())
    bytes.put_le16(half_of(second).bits())
  }

  match sent.damage {
    :intact | :also_intact => {}
    :lost_byte(at) => _ = bytes.remove(2 + Int(at) % (bytes.size - 2))
    :extra_byte => bytes.push(0)
    :extra_pair => bytes.extend([0x40, 0x52, 0x00, 0x4d])
  }

  bytes
}

fn saturation(t: F64) -> F64 { 6.1121 * ((18.678 - t / 234.5) * (t / (257.14 + t))).exp() }

// Searches for the temperature at which this much vapor saturates the air.
fn dew_point(vapor: F64) -> F64 {
  var low = -200.0, high = 200.0
  for _ in 0..50 {
    middle = (low + high) / 2.0
    if saturation(middle) < vapor { low = middle } else { high = middle }
  }

  low
}

// Whether a cell is the exact value, rounded to a multiple of `step`.
fn shows(cell: Str, exact: F64, step: F64) -> Bool {
  cell.to_float() is some(shown) and (shown - exact).abs() <= step * 0.5001 + exact.abs() * 1e-9
}

// Checks a row's results against the humidities and temperatures that should have been used.
fn check_results(cells: [Str], used: [(F64, F64)]) {
  if used.is_empty() {
    expect cells == ["", "", "", ""]
    return
  }

  count = F64(used.size)
  temperature = used.sum(((_, t)) => t) / count
  vapor = used.sum(((h, t)) => h / 100.0 * saturation(t)) / count
  expect shows(cells[0], used.sum(((h, _)) => h) / count, 0.1)
  expect shows(cells[1], temperature, 0.01)
  expect if vapor == 0.0 {
    cells[2] == ""
  } else {
    shows(cells[2], min(dew_point(vapor), temperature), 0.01)
  }

  expect if vapor >= 900.0 {
    cells[3] == ""
  } else {
    shows(cells[3], 621.945 * vapor / (900.0 - vapor), 0.001)
  }
}

test "the command agrees with a plain model" (capture: List<Sent>) with scenarios {
  var used = Map<u16, List<(F64, F64)>>(), unused = [0; 3], clamped = [0; 3], listed = List<Text>()
  for index, sent in capture {
    place = "frame {index + 1}, zone {sent.zone}"
    if sent.damage is not :intact | :also_intact {
      listed.push("{place}: rejected")
      continue
    }

    edit zone_used = used.get_or_insert(sent.zone, [])
    for pair, (first, second) in sent.pairs {
      h = (F64(half_of(first).to_f32()) * 10.0).round() / 10.0
      t = (F64(half_of(second).to_f32()) * 100.0).round() / 100.0
      if not h.is_finite() { listed.push("{place}: pair {pair + 1}'s humidity") }
      if not (-80.0 <= t <= 100.0) { listed.push("{place}: pair {pair + 1}'s temperature") }
      if h.is_finite() and -80.0 <= t <= 100.0 {
        zone_used.push((h.clamp(0.0, 100.0), t))
        clamped[sent.zone] += Int(h < 0.0 or h > 100.0)
      } else {
        unused[sent.zone] += 1
      }
    }
  }

  scenarios.run(main.main, autostart: false, () => {
    result = run_command("- -p 900 --csv", input: capture_of(capture.map(sent => bytes_of(sent))))
    expect result.exit_code == Int(not listed.is_empty())
    expect result.stderr.lines().size == listed.size
    for index, line in result.stderr.lines() { expect line.starts_with(listed[index]) }

    rows = result.stdout.lines()
    expect rows.size == 1 + used.size
    for index, zone in used.keys().sorted() {
      expect rows[1 + index].starts_with("{zone},{used[zone].size},{unused[zone]},{clamped[zone]},")
      check_results(rows[1 + index].split(',').list()[4..8], used[zone])
    }
  })
}
