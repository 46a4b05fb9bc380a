// Words the zones' rows, as a table or as CSV.
import csv
import unicode
import ./air { AirPressure, Surface }
import ./checks { Checks }
import ./totals { Climate, Totals }

must only panic explicitly

table Column     | heading: Str | unit: Str | csv_name: Str {
  zone           | "zone"       | ""        | "zone"
  used           | "used"       | "pairs"   | "used_pairs"
  unused         | "unused"     | "pairs"   | "unused_pairs"
  clamped        | "clamped"    | "pairs"   | "clamped_pairs"
  humidity       | "humidity"   | "%"       | "humidity_percent"
  temperature    | "temp"       | "°C"      | "temperature_c"
  dew_point      | "dew point"  | "°C"      | "dew_point_c"
  humidity_ratio | "ratio"      | "g/kg"    | "humidity_ratio_g_per_kg"
  pressure       | "pressure"   | "hPa"     | "pressure_hpa"
  capped         | "dew point"  | "capped"  | "dew_point_capped"
}

// These follow the others when limits are given.
table CheckColumn  | heading: Str | unit: Str {
  humidity_low     | "humidity"   | "low %"
  humidity_high    | "humidity"   | "high %"
  temperature_low  | "temp"       | "low °C"
  temperature_high | "temp"       | "high °C"
  dew_margin_low   | "dew margin" | "low °C"
  excursions       | "excursions" | ""
  verdict          | "verdict"    | ""
}

pub fn as_table(
  zones: Map<u16, Totals>,
  pressure: AirPressure,
  cold_surface: Surface,
  checks: Checks? = none,
) -> Text {
  more = check_columns(checks)
  headings: List<List<Text>> = [
    Column.all.map(column => Text(column.heading)) + more.map(column => Text(column.heading)),
    Column.all.map(column => Text(column.unit)) + more.map(column => Text(column.unit)),
  ]
  unicode.format_table(
    headings + rows(zones, pressure, cold_surface, checks, missing: "-"),
    headings[0].map(_ => unicode.Align.right),
  )
}

pub fn as_csv(
  zones: Map<u16, Totals>,
  pressure: AirPressure,
  cold_surface: Surface,
  checks: Checks? = none,
) -> Text {
  // Every cell is a number or a name of ours, so none can be taken for a formula.
  var writer = csv.Writer.for_programs(',', :lf)
  writer.write_row(
    Column.all.map(column => Text(column.csv_name))
      + check_columns(checks).map(column => Text(column.name))
  )
  for row in rows(zones, pressure, cold_surface, checks, missing: "") { writer.write_row(row) }
  writer.take_text()
}

fn check_columns(checks: Checks?) -> List<CheckColumn> {
  if checks is none { [] } else { CheckColumn.all.map(column => column) }
}

fn rows(
  zones: Map<u16, Totals>,
  pressure: AirPressure,
  cold_surface: Surface,
  checks: Checks?,
  missing: Str,
) -> List<List<Text>> {
  numbers = if checks is some(given) { given.watches.keys() } else { zones.keys() }
  numbers.sorted().map(zone => {
    sums = zones.get(zone) else Totals()  // A zone that the limits name may have sent nothing.
    climate = sums.climate(pressure, cold_surface)
    var cells =
      Column.all.map(column => cell(column, zone, sums, climate, pressure) else Text(missing))
    if checks is some(given) {
      for column in CheckColumn.all {
        cells.push(check_cell(column, zone, given) else Text(missing))
      }
    }

    cells
  })
}

fn cell(
  column: Column,
  zone: u16,
  sums: Totals,
  climate: Climate?,
  pressure: AirPressure,
) -> Text? {
  match column {
    :zone => "{zone}"
    :used => "{sums.used}"
    :unused => "{sums.unused}"
    :clamped => "{sums.clamped}"
    :humidity => "{try climate?.humidity}"
    :temperature => "{try climate?.temperature}"
    :dew_point => "{try climate?.dew_point?.celsius}"
    :humidity_ratio => (try climate?.humidity_ratio).to_fixed(3)
    :pressure => "{pressure}"
    :capped => if try climate?.dew_point?.is_capped { "yes" } else { "no" }
  }
}

fn check_cell(column: CheckColumn, zone: u16, checks: Checks) -> Text? {
  watch = checks.watches.get(zone) else panic("a zone with a row has a watch")
  match column {
    :humidity_low => "{try watch.extremes?.humidity_low}"
    :humidity_high => "{try watch.extremes?.humidity_high}"
    :temperature_low => "{try watch.extremes?.temperature_low}"
    :temperature_high => "{try watch.extremes?.temperature_high}"
    :dew_margin_low => "{try watch.extremes?.dew_margin_low}"
    :excursions => "{try watch.excursion_count()}"
    :verdict => Text((try checks.verdict(zone)).word)
  }
}
