// Words the zones' rows, as a table or as CSV.
import csv
import unicode
import ./air { AirPressure }
import ./checks { Verdict }
import ./survey { Survey }
import ./totals { Climate, Totals }
import ./watch { Extremes }

must only panic explicitly

table Column       | heading: Str | unit: Str | csv_name: Str             | needs_limits: Bool {
  zone             | "zone"       | ""        | "zone"                    | false
  used             | "used"       | "pairs"   | "used_pairs"              | false
  unused           | "unused"     | "pairs"   | "unused_pairs"            | false
  clamped          | "clamped"    | "pairs"   | "clamped_pairs"           | false
  humidity         | "humidity"   | "%"       | "humidity_percent"        | false
  temperature      | "temp"       | "°C"      | "temperature_c"           | false
  dew_point        | "dew point"  | "°C"      | "dew_point_c"             | false
  humidity_ratio   | "ratio"      | "g/kg"    | "humidity_ratio_g_per_kg" | false
  pressure         | "pressure"   | "hPa"     | "pressure_hpa"            | false
  capped           | "dew point"  | "capped"  | "dew_point_capped"        | false
  humidity_low     | "humidity"   | "low %"   | "humidity_low"            | true
  humidity_high    | "humidity"   | "high %"  | "humidity_high"           | true
  temperature_low  | "temp"       | "low °C"  | "temperature_low"         | true
  temperature_high | "temp"       | "high °C" | "temperature_high"        | true
  dew_margin_low   | "dew margin" | "low °C"  | "dew_margin_low"          | true
  excursions       | "excursions" | ""        | "excursions"              | true
  verdict          | "verdict"    | ""        | "verdict"                 | true
}

// One zone's results. Only limits give it the last three.
data Row {
  zone: u16,
  sums: Totals,
  climate: Climate?,
  extremes: Extremes? = none,
  excursion_count: Int? = none,
  verdict: Verdict? = none,
}

// The pressure is the same in every row, so it's worded once.
pub type ZoneRows { columns: List<Column>, rows: List<Row>, pressure: Text }

pub fn ZoneRows.new(survey: Survey, pressure: AirPressure) -> ZoneRows {
  checks = survey.checks else return ZoneRows {
    columns: Column.all.filter(column => not column.needs_limits),
    rows: survey.zones.keys().sorted().map(zone => Row(survey, zone, pressure)),
    pressure: "{pressure}",
  }

  rows = checks.watches.keys().sorted().map(zone => Row {
    ..Row(survey, zone, pressure),
    extremes: checks.watches[zone].extremes,
    excursion_count: checks.watches[zone].excursion_count(),
    verdict: checks.verdict(zone),
  })

  ZoneRows { columns: Column.all.map(column => column), rows, pressure: "{pressure}" }
}

fn Row.new(survey: Survey, zone: u16, pressure: AirPressure) -> Row {
  sums = survey.zones.get(zone) else Totals()  // A zone that the limits name may have sent nothing.
  Row { zone, sums, climate: sums.climate(pressure, survey.cold_surface) }
}

pub fn ZoneRows.as_table(self) -> Text {
  var lines: List<List<Text>> = [
    @columns.map(column => Text(column.heading)),
    @columns.map(column => Text(column.unit)),
  ]
  for row in @rows { lines.push(@cells(row, missing: "-")) }
  unicode.format_table(lines, @columns.map(_ => unicode.Align.right))
}

pub fn ZoneRows.as_csv(self) -> Text {
  // Every cell is a number or a name of ours, so none can be taken for a formula.
  var writer = csv.Writer.for_programs(',', :lf)
  writer.write_row(@columns.map(column => Text(column.csv_name)))
  for row in @rows { writer.write_row(@cells(row, missing: "")) }
  writer.take_text()
}

fn ZoneRows.cells(self, row: Row, missing: Str) -> List<Text> {
  @columns.map(column => @cell(row, column) else Text(missing))
}

fn ZoneRows.cell(self, row: Row, column: Column) -> Text? {
  match column {
    :zone => "{row.zone}"
    :used => "{row.sums.used}"
    :unused => "{row.sums.unused}"
    :clamped => "{row.sums.clamped}"
    :humidity => "{try row.climate?.humidity}"
    :temperature => "{try row.climate?.temperature}"
    :dew_point => "{try row.climate?.dew_point?.celsius}"
    :humidity_ratio => (try row.climate?.humidity_ratio).to_fixed(3)
    :pressure => @pressure
    :capped => if try row.climate?.dew_point?.is_capped { "yes" } else { "no" }
    :humidity_low => "{try row.extremes?.humidity_low}"
    :humidity_high => "{try row.extremes?.humidity_high}"
    :temperature_low => "{try row.extremes?.temperature_low}"
    :temperature_high => "{try row.extremes?.temperature_high}"
    :dew_margin_low => "{try row.extremes?.dew_margin_low}"
    :excursions => "{try row.excursion_count}"
    :verdict => Text((try row.verdict).word)
  }
}
