// Runs the real main on a simulated machine, and holds the inputs and lines that tests share.
import codec
import server/scenarios { CommandResult, run_command, write_file }
import /src/captures { capture_of, frame_of }
import /src/main

// Runs a test's commands on a machine that has one clean capture, named day.
pub fn with_tool(scene: fn()) {
  scenarios.run(main.main, autostart: false, () => {
    write_file("day", capture_of([frame_of(4, [(50.0, 20.0)])]))
    scene()
  })
}

// Runs the tool at 1013.25 hPa on a capture that's given in hex. `limits` has no headings.
pub fn run_on(hex: Str, options: Str, limits: Str? = none) -> CommandResult {
  capture = codec.from_hex(hex.replace(" ", "")) else panic("it should be hex")
  var command = "- --pressure 1013.25"
  if limits is some(lines) {
    write_file("limits", "{limit_headings}\n{lines}\n")
    command += " --limits limits"
  }

  run_command("{command} {options}", input: capture)
}

// A row of CSV that the tool printed, with each cell under its heading.
pub type Row = Map<Text, Text>

pub fn rows_in(output: Str) -> List<Row> {
  lines = output.lines()
  headings = lines[0].split(',').list()
  lines[1..].map(line => {
    cells = line.split(',').list()
    expect cells.size == headings.size
    var row = Map<Text, Text>()
    for at, heading in headings { row[heading] = cells[at] }
    row
  })
}

pub fn number(cell: Str) -> F64 { cell.to_float() else panic("it's a number") }

pub const limit_headings =
  "zone,humidity_min,humidity_max,temperature_min,temperature_max,dew_margin_min"

pub const empty_table = """
  zone   used  unused  clamped  humidity  temp  dew point  ratio  pressure  dew point
        pairs   pairs    pairs         %    °C         °C   g/kg       hPa     capped

  """

pub const csv_header = "zone,used_pairs,unused_pairs,clamped_pairs,humidity_percent,temperature_c,"
  + "dew_point_c,humidity_ratio_g_per_kg,pressure_hpa,dew_point_capped\n"

pub const checked_header = csv_header.trim_end()
  + ",humidity_low,humidity_high,temperature_low,temperature_high,dew_margin_low,excursions,verdict\n"

pub const excursion_header = "zone,limit,frame,first,last,pairs,worst\n"

pub const unchecked_line = "no zone was checked against a limit\n"

pub fn no_data_line(zone: u16) -> Text { "zone {zone}: no_data, as it has no used pair\n" }

// In this capture, zone 1 has excursions, a bad reading and a rejected frame, and zone 2 has none.
pub const eventful_day = "01 00 02 00 80 53 00 4d 60 54 00 4d c0"  // (60, 20) and (70, 20)
  + "02 00 01 00 40 52 00 4d c0"                          // (50, 20)
  + "01 00 02 00 00 7e 00 4d 20 55 db dc 4d c0"           // (NaN, 20) and (82, 23)
  + "01 00 02 00 40 52 00 4d c0"                          // a wrong count
  + "01 00 03 00 10 54 00 4d 40 52 00 4d 80 4f 00 4d c0"  // (65, 20), (50, 20) and (30, 20)

pub const eventful_problems = """
  frame 3, zone 1: pair 1's humidity is NaN
  frame 4, zone 1: rejected, as a count of 2 needs 12 bytes but it has 8

  """
