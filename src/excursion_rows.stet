// Words the excursions' rows. A day can have millions, so they're written one at a time.
import ./checks { Checks }
import ./excursions { Excursion }
import ./readings { Percent }

must only panic explicitly

// Each is headed by its name.
type Column = zone | limit | frame | first | last | pairs | worst

// Every cell is a number or a name of ours, so none needs quotes.
pub fn write_csv<E>(checks: Checks, write: fn([u8]) fails E) {
  require checks.plan.reports_excursions

  write_lines(checks, ",", Column.all.map(_ => 0), write)
}

// It's laid out as the zones' table is.
pub fn write_table<E>(checks: Checks, write: fn([u8]) fails E) {
  require checks.plan.reports_excursions

  var widths = Column.all.map(column => column.name.size), cell = ""
  for zone, watch in checks.watches {
    for excursion in watch.excursions() {
      for at, column in Column.all {
        set_cell(edit cell, column, zone, excursion)
        widths[at] = max(widths[at], cell.size)
      }
    }
  }

  write_lines(checks, "  ", widths, write)
}

fn write_lines<E>(checks: Checks, separator: Str, widths: [Int], write: fn([u8]) fails E) {
  require checks.plan.reports_excursions and widths.size == Column.all.size

  write(Column.all.map(column => column.name.pad_start(widths[Int(column)])).join(separator) + "\n")
  var line = "", cell = ""
  for zone in checks.watches.keys().sorted() {
    for excursion in checks.watches[zone].excursions() {
      line.clear()
      for at, column in Column.all {
        if at > 0 { line.add(separator) }
        set_cell(edit cell, column, zone, excursion)
        for _ in cell.size..widths[at] { line.push(' ') }
        line.add(cell)
      }

      line.push('\n')
      write(line)
    }
  }
}

fn set_cell(edit cell: Text, column: Column, zone: u16, excursion: Excursion) {
  cell.clear()
  match column {
    :zone => cell.add_int(zone)
    :limit => cell.add(excursion.limit.name)
    :frame => cell.add_int(excursion.frame)
    :first => cell.add_int(excursion.first)
    :last => cell.add_int(excursion.last)
    :pairs => cell.add_int(excursion.pairs)
    :worst => match excursion.limit.measure {
      :humidity => cell.add("{Percent.units(excursion.worst.units / 10)}")  // It's whole tenths.
      :temperature | :dew_margin => cell.add("{excursion.worst}")
    }
  }
}
