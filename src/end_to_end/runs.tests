// Runs the real main on a simulated machine, and names the lines that many tests expect of it.
import codec
import server/scenarios { CommandResult, run_command, write_file }
import /src/captures { capture_of, frame_of }
import /src/main

// Runs a test's commands on a machine that has one clean capture, named day.
pub fn with_tool(scene: fn()) {
  scenarios.run(main.main, autostart: false, () => {
    write_file("day", capture_of([frame_of(4, [(50.0, 20.0)])]))
    scene()
  })
}

// Runs the tool at 1013.25 hPa on a capture that's given in hex. `limits` has no headings.
pub fn run_on(hex: Str, options: Str, limits: Str? = none) -> CommandResult {
  capture = codec.from_hex(hex.replace(" ", "")) else panic("it should be hex")
  var command = "- --pressure 1013.25"
  if limits is some(lines) {
    write_file("limits", "{limit_headings}\n{lines}\n")
    command += " --limits limits"
  }

  run_command("{command} {options}", input: capture)
}

pub const limit_headings =
  "zone,humidity_min,humidity_max,temperature_min,temperature_max,dew_margin_min"

pub const empty_table = """
  zone   used  unused  clamped  humidity  temp  dew point  ratio  pressure  dew point
        pairs   pairs    pairs         %    °C         °C   g/kg       hPa     capped

  """

pub const csv_header = "zone,used_pairs,unused_pairs,clamped_pairs,humidity_percent,temperature_c,"
  + "dew_point_c,humidity_ratio_g_per_kg,pressure_hpa,dew_point_capped\n"

pub const checked_header = csv_header.trim_end()
  + ",humidity_low,humidity_high,temperature_low,temperature_high,dew_margin_low,excursions,verdict\n"

pub const excursion_header = "zone,limit,frame,first,last,pairs,worst\n"

pub const unchecked_line = "no zone was checked against a limit\n"

pub fn no_data_line(zone: u16) -> Text { "zone {zone}: no_data, as it has no used pair\n" }
