// Reads the limits that each zone is checked against, from CSV as a spreadsheet saves it.
import csv
import ./readings { coldest, hottest }

must only panic explicitly

// A limit's own figure, or a value that's compared with one, in percent or in degrees.
pub type Level = Decimal(2)

pub type Measure = humidity | temperature | dew_margin

// The file's columns after the zone, in order.
pub table Limit   | measure: Measure | is_minimum: Bool {
  humidity_min    | :humidity        | true
  humidity_max    | :humidity        | false
  temperature_min | :temperature     | true
  temperature_max | :temperature     | false
  dew_margin_min  | :dew_margin      | true
}

// A cell of the file that isn't empty.
pub data Rule { limit: Limit, bound: Level }
  where limit is not :dew_margin_min or bound > 0  // A margin stops at 0, which has to break it.

// Each list of rules is in the order of the columns. `others` is the line for `*`.
pub data Limits { named: Map<u16, List<Rule>> = Map(), others: List<Rule>? = none }

pub data WrongLine { number: Int, reason: Text }

// A zone with a line of its own takes nothing from `*`.
pub fn Limits.rules_for(self, zone: u16) -> List<Rule> { @named.get(zone) else @others else [] }

pub fn parse(file: [u8]) -> Limits fails WrongLine {
  // A byte that isn't UTF-8 makes its cell wrong, and so is reported with its line.
  text = file.utf8_lossy()
  var reader = csv.reader(text, ','), limits = Limits {}
  headings = [Text("zone")] + Limit.all.map(limit => Text(limit.name))
  has_row = next_row(edit reader)
  if not has_row or reader.row != headings {
    number = if has_row { reader.line } else { 1 }
    fail WrongLine { number, reason: "the headings have to be {headings.join(",")}" }
  }

  while next_row(edit reader) { limits.add_line(reader.line, reader.row) }
  limits
}

// Skips blank lines, including the commas that a spreadsheet saves for an empty row.
fn next_row(edit reader: csv.Reader) -> Bool {
  loop {
    has_row = reader.next() catch e {
      fail WrongLine { number: e.line, reason: "{e.kind.message()}" }
    }

    if not has_row or reader.row.any(cell => not cell.is_empty()) { return has_row }
  }
}

fn Limits.add_line(edit self, number: Int, cells: [Text]) {
  needed = 1 + Limit.all.size
  if cells.size != needed {
    fail WrongLine { number, reason: "it needs {needed} cells but it has {cells.size}" }
  }

  if cells[0] == "*" {
    if @others is not none { fail WrongLine { number, reason: "* already has a line" } }
    @others = rules_in(number, cells[1..])
    return
  }

  zone = zone_in(cells[0])
    else fail WrongLine { number, reason: "the zone has to be * or a number from 0 to 65535" }
  if @named.has(zone) {
    fail WrongLine { number, reason: "zone {zone} already has a line" }
  }

  @named[zone] = rules_in(number, cells[1..])
}

fn zone_in(cell: Str) -> u16? { u16.of(try cell.parse_digits(10)) }

fn rules_in(number: Int, cells: [Text]) -> List<Rule> {
  require cells.size == Limit.all.size

  var rules = List<Rule>()
  for column, limit in Limit.all {
    if cells[column].is_empty() { continue }
    (lowest, highest) = range_of(limit.measure)
    bound = plain_decimal(cells[column], lowest, highest) else {
      wanted = "a plain decimal of up to two places, from {F64(lowest)} to {F64(highest)}"
      fail WrongLine { number, reason: "{limit.name} has to be {wanted}" }
    }

    // A measure's minimum is in the column before its maximum.
    if rules.last() is some(low) and low.limit.measure == limit.measure and low.bound > bound {
      fail WrongLine { number, reason: "{low.limit.name} is above {limit.name}" }
    }

    rules.push(Rule { limit, bound })
  }

  rules
}

fn range_of(measure: Measure) -> (Level, Level) {
  match measure {
    :temperature => (Level.units(coldest.units), Level.units(hottest.units))
    :humidity => (0, 100)
    :dew_margin => (0.01, 100)
  }
}

fn plain_decimal(cell: Str, lowest: Level, highest: Level) -> Level? {
  (whole, fraction) = cell.trim_prefix("-").cut('.')
  if not is_digits(whole) { return none }
  if fraction is some(places) and (not is_digits(places) or places.size > 2) { return none }
  level = try Level.read(cell)
  if lowest <= level <= highest { level } else { none }
}

fn is_digits(text: Str) -> Bool {
  not text.is_empty() and text.bytes.all(byte => byte.is_digit())
}
