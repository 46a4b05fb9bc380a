// Rules that hold for any capture. These tests read only what the command prints, as an operator
// would, and so share no belief with the model.
import server/scenarios { run_command, write_file }
import /src/captures { capture_of, frame_of }
import /src/main
import ./runs { limit_headings, unchecked_line }
import ./samples { Sent, Zone, bytes_of }

// What a zone may send, and the line that it or `*` may have.
type Deed = within | too_damp | unusable | no_pairs | rejected
type Terms = no_line | no_limit | limited

fn frame_for(zone: u16, deed: Deed) -> List<u8> {
  match deed {
    :within => frame_of(zone, [(50.0, 20.0)])
    :too_damp => frame_of(zone, [(70.0, 20.0)])
    :unusable => frame_of(zone, [(F32.nan(), 20.0)])
    :no_pairs => frame_of(zone, [])
    :rejected => frame_of(zone, []) + [0]
  }
}

test "exit 4 always has its reason printed, and both reports point to the same zones" (
  deeds: List<(Zone, Deed)>,
  terms: [Terms; 4],
  has_grace: Bool,
) with scenarios {
  input = capture_of(deeds.map(((zone, deed)) => frame_for(zone, deed)))
  var file = "{limit_headings}\n"
  for at, zone in ["0", "1", "2", "*"] {
    if terms[at] is :no_limit { file.add("{zone},,,,,\n") }
    if terms[at] is :limited { file.add("{zone},,60,,,\n") }
  }

  scenarios.run(main.main, autostart: false, () => {
    write_file("limits", file)
    command = "- -p 900 --csv --limits limits --grace {Int(has_grace)}"
    rows = run_command(command, input: input)
    list = run_command("{command} --excursions", input: input)
    alarming =
      rows.stdout.lines().filter(row => row.ends_with(",fail") or row.ends_with(",no_data"))
    for result in [rows, list] {
      is_unchecked = result.stderr.ends_with(unchecked_line)
      expect (result.exit_code == 4) == (is_unchecked or not alarming.is_empty())
    }

    for zone in 0..=2 {
      is_shown = list.stdout.lines().any(row => row.starts_with("{zone},"))
        or list.stderr.lines().any(line => line.starts_with("zone {zone}: "))
      expect is_shown == alarming.any(row => row.starts_with("{zone},"))
    }
  })
}

test "--frost changes only dew points below freezing, and never widens a margin" (
  capture: List<Sent>,
) with scenarios {
  input = capture_of(capture.map(sent => bytes_of(sent)))
  scenarios.run(main.main, autostart: false, () => {
    write_file("limits", "{limit_headings}\n*,,,,,3\n")
    water = run_command("- -p 900 --csv --limits limits", input: input)
    ice = run_command("- -p 900 --csv --limits limits --frost", input: input)
    expect ice.stderr == water.stderr and ice.stdout.lines().size == water.stdout.lines().size
    expect ice.exit_code == water.exit_code or ice.exit_code == 4

    names = water.stdout.lines()[0].split(',').list()
    for at, line in water.stdout.lines() {
      before = line.split(',').list()
      after = ice.stdout.lines()[at].split(',').list()
      for column, name in names {
        if after[column] == before[column] { continue }
        match name {
          "dew_point_c" | "dew_point_capped" =>
            expect number(before[6]) < 0.0 and number(after[6]) <= 0.0
          "dew_margin_low" => expect number(after[column]) < number(before[column])
          "excursions" | "verdict" => expect after[16] == "fail"
          else => panic("--frost changed {name}")
        }
      }
    }
  })
}

fn number(cell: Str) -> F64 { cell.to_float() else panic("it's a number") }
