// Compares the whole command with the model, on generated captures and limits.
import server/scenarios { CommandResult, run_command, start_command, write_file }
import /src/captures { capture_of }
import /src/main
import ./model { Model, ZoneModel, dew_point, excursion_rows, model_of, saturation }
import ./runs { Row, csv_header, limit_headings, no_data_line, number, rows_in, unchecked_line }
import ./samples {
  Line, NamedZone, Noise, Sample, bounds_of, bytes_of, half_of, limits_line, wire_bytes,
}

// Whether a cell is the exact value, rounded to a multiple of `step`.
fn shows(cell: Str, exact: F64, step: F64) -> Bool {
  cell.to_float() is some(shown) and (shown - exact).abs() <= step * 0.5001 + exact.abs() * 1e-9
}

// Checks a row's results against the humidities and temperatures that should have been used.
fn check_results(row: Row, used: [(F64, F64)], frost: Bool) {
  humidity = row["humidity_percent"]
  temperature = row["temperature_c"]
  dew = row["dew_point_c"]
  ratio = row["humidity_ratio_g_per_kg"]
  capped = row["dew_point_capped"]
  expect row["pressure_hpa"] == "900"
  if used.is_empty() {
    expect [humidity, temperature, dew, ratio, capped].all(cell => cell == "")
    return
  }

  count = F64(used.size)
  mean_temperature = used.sum(((_, t)) => t) / count
  vapor = used.sum(((h, t)) => h / 100.0 * saturation(t)) / count
  expect shows(humidity, used.sum(((h, _)) => h) / count, 0.1)
  expect shows(temperature, mean_temperature, 0.01)
  expect if vapor == 0.0 {
    dew == ""
  } else {
    shows(dew, min(dew_point(vapor, frost), mean_temperature), 0.01)
  }

  expect if vapor >= 900.0 {
    ratio == ""
  } else {
    shows(ratio, 621.945 * vapor / (900.0 - vapor), 0.001)
  }

  // The row's own temperature is the one to compare with, and it was checked above.
  is_capped = (dew_point(vapor, frost) * 100.0).round() > (number(temperature) * 100.0).round()
  expect capped == if vapor == 0.0 { "" } else if is_capped { "yes" } else { "no" }
}

fn check_run(result: CommandResult, model: Model) {
  expect result.exit_code == Int(not model.listed.is_empty())
  expect result.stderr.lines().size == model.listed.size
  for index, line in result.stderr.lines() { expect line.starts_with(model.listed[index]) }

  rows = rows_in(result.stdout)
  expect result.stdout.starts_with(csv_header) and rows.size == model.zones.size
  for index, zone in model.zones.keys().sorted() {
    row = rows[index]
    sums = model.zones[zone]
    expect row["zone"] == "{zone}" and row["used_pairs"] == "{sums.used.size}"
    expect row["unused_pairs"] == "{sums.unused}" and row["clamped_pairs"] == "{sums.clamped}"
    check_results(row, sums.used, model.frost)
  }
}

fn options_for(model: Model) -> Str {
  if model.frost { "-p 900 --csv --frost" } else { "-p 900 --csv" }
}

test "the command agrees with a plain model" (capture: List<Sample>) with scenarios {
  var model = Model { frost: each(false, true) }
  for sample in capture {
    if sample.damage is :intact | :also_intact {
      model.accept(sample.zone, sample.pairs.map(((h, t)) => (half_of(h), half_of(t))))
    } else {
      model.reject(sample.zone, "")
    }
  }

  input = capture_of(capture.map(sample => bytes_of(sample)))
  scenarios.run(main.main, autostart: false, () => {
    check_run(run_command("- {options_for(model)}", input: input), model)
  })
}

test "the command agrees with it when escapes and end bytes are damaged" (
  frames: List<(Sample, Noise)>,
  first_read: u8,
) with scenarios {
  // The first read of a file takes 4 KB, so these empty frames make it end among the real ones.
  padding = List.filled(4096 - Int(first_read), u8(0xc0))
  capture = frames.flat_map(((sample, noise)) => wire_bytes(sample, noise))
  scenarios.run(main.main, autostart: false, () => {
    write_file("day", padding + capture)
    check_run(run_command("day -p 900 --csv"), model_of(capture))
  })
}

test "the command agrees with it when standard input comes a few bytes at a time" (
  frames: List<(Sample, Noise)>,
  piece_sizes: List<u8>,
) with scenarios {
  capture = frames.flat_map(((sample, noise)) => wire_bytes(sample, noise))
  scenarios.run(main.main, autostart: false, () => {
    process = start_command("- -p 900 --csv")
    var at = 0
    for size in piece_sizes {
      end = min(at + 1 + Int(size) % 16, capture.size)
      process.type_bytes(capture[at..end])
      scenarios.wait(1s)
      at = end
    }

    process.type_bytes(capture[at..])
    process.close_input()
    exit_code = process.wait_for_exit(1m) else panic("the input has ended")
    result = CommandResult { exit_code, stdout: process.stdout(), stderr: process.stderr() }
    check_run(result, model_of(capture))
  })
}

test "the command agrees with it on limits, in both reports" (
  frames: List<(Sample, Noise, u8)>,
  named: Map<NamedZone, Line>,
  others: Line?,
  grace_choice: u8,
) with scenarios {
  // Most frames are left intact, so that excursions have a chance to cross them.
  capture = frames.flat_map(((sample, noise, luck)) => if luck % 4 == 3 {
    wire_bytes(sample, noise)
  } else {
    wire_bytes(Sample { ..sample, damage: :intact }, :quiet)
  })

  model = model_of(capture, each(false, true))
  grace = Int(grace_choice) % 4
  var file = "{limit_headings}\n", zones = Set.of(model.zones.keys())
  if others is some(line) { file.add(limits_line("*", bounds_of(line, model))) }
  for zone, line in named {
    file.add(limits_line("{zone}", bounds_of(line, model)))
    _ = zones.add(zone)
  }

  scenarios.run(main.main, autostart: false, () => {
    write_file("day", capture)
    write_file("limits", file)
    plain = run_command("day {options_for(model)}")
    check_run(plain, model)

    var rows = List<Text>(), excursions = List<Text>(), exit_code = plain.exit_code
    var silent = ""
    for zone in zones.keys().sorted() {
      line: Line = (if zone <= 3 { named.get(zone) } else { none }) else others else [:empty; 5]
      bounds = bounds_of(line, model)
      points = (model.zones.get(zone) else ZoneModel {}).points
      found = excursion_rows(zone, points, bounds, grace)
      cells = model.checked_cells(zone, points, bounds, found.size)
      start = plain.stdout.lines().first_where(row => row.starts_with("{zone},"))
      rows.push(if start is some(row) { "{row},{cells}" } else { "{zone},0,0,0,,,,,900,,{cells}" })
      excursions.extend(found)
      if cells.ends_with("fail") or cells.ends_with("no_data") { exit_code = 4 }
      if cells.ends_with("no_data") { silent += no_data_line(zone) }
    }

    var stderr = plain.stderr
    if rows.all(row => row.ends_with(",")) {
      exit_code = 4
      stderr += unchecked_line
    }

    for (option, expected, named_silent) in [
      ("", rows, Text("")),
      ("--excursions", excursions, silent),
    ] {
      result = run_command("day {options_for(model)} --limits limits --grace {grace} {option}")
      expect result.exit_code == exit_code and result.stderr == stderr + named_silent
      expect result.stdout.lines()[1..].join("\n") == expected.join("\n")
    }
  })
}
