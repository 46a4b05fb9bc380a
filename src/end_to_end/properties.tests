// Rules that hold for any capture. These tests read only what the command prints, as an operator
// would, and so share no belief with the model.
import server/scenarios { run_command, write_file }
import /src/captures { capture_of, frame_of }
import /src/main
import ./runs { checked_header, limit_headings, number, rows_in, unchecked_line }
import ./samples { Sample, Zone, bytes_of }

// What a zone may send, and the line that it or `*` may have.
type Deed = within | too_damp | unusable | no_pairs | rejected
type Terms = no_line | no_limit | limited

fn frame_for(zone: u16, deed: Deed) -> List<u8> {
  match deed {
    :within => frame_of(zone, [(50.0, 20.0)])
    :too_damp => frame_of(zone, [(70.0, 20.0)])
    :unusable => frame_of(zone, [(F32.nan(), 20.0)])
    :no_pairs => frame_of(zone, [])
    :rejected => frame_of(zone, []) + [0]
  }
}

test "exit 4 always has its reason printed, and both reports point to the same zones" (
  deeds: List<(Zone, Deed)>,
  terms: [Terms; 4],
  has_grace: Bool,
) with scenarios {
  input = capture_of(deeds.map(((zone, deed)) => frame_for(zone, deed)))
  var file = "{limit_headings}\n"
  for at, zone in ["0", "1", "2", "*"] {
    if terms[at] is :no_limit { file.add("{zone},,,,,\n") }
    if terms[at] is :limited { file.add("{zone},,60,,,\n") }
  }

  scenarios.run(main.main, autostart: false, () => {
    write_file("limits", file)
    command = "- -p 900 --csv --limits limits --grace {Int(has_grace)}"
    rows = run_command(command, input: input)
    excursions = run_command("{command} --excursions", input: input)
    alarming =
      rows.stdout.lines().filter(row => row.ends_with(",fail") or row.ends_with(",no_data"))
    for result in [rows, excursions] {
      is_unchecked = result.stderr.ends_with(unchecked_line)
      expect (result.exit_code == 4) == (is_unchecked or not alarming.is_empty())
    }

    for zone in 0..=2 {
      is_shown = excursions.stdout.lines().any(row => row.starts_with("{zone},"))
        or excursions.stderr.lines().any(line => line.starts_with("zone {zone}: "))
      expect is_shown == alarming.any(row => row.starts_with("{zone},"))
    }
  })
}

test "--frost changes only dew points below freezing, and never widens a margin" (
  capture: List<Sample>,
) with scenarios {
  input = capture_of(capture.map(sample => bytes_of(sample)))
  scenarios.run(main.main, autostart: false, () => {
    write_file("limits", "{limit_headings}\n*,,,,,3\n")
    water = run_command("- -p 900 --csv --limits limits", input: input)
    ice = run_command("- -p 900 --csv --limits limits --frost", input: input)
    expect ice.stderr == water.stderr and ice.stdout.lines().size == water.stdout.lines().size
    expect ice.exit_code == water.exit_code or ice.exit_code == 4
    expect ice.stdout.starts_with(checked_header) and water.stdout.starts_with(checked_header)

    rows_over_ice = rows_in(ice.stdout)
    for at, before in rows_in(water.stdout) {
      after = rows_over_ice[at]
      for name, cell in before {
        if after[name] == cell { continue }
        match name {
          "dew_point_c" | "dew_point_capped" =>
            expect number(before["dew_point_c"]) < 0.0 and number(after["dew_point_c"]) <= 0.0
          "dew_margin_low" => expect number(after[name]) < number(cell)
          "excursions" | "verdict" => expect after["verdict"] == "fail"
          else => panic("--frost changed {name}")
        }
      }
    }
  })
}
