// Reads a capture a piece at a time, lists its problems as they're found, and prints the results.
import cli
import io
import system
import unix { Stderr }
import ./air { AirPressure, Surface }
import ./alarm_lines
import ./checks { Plan }
import ./excursion_rows
import ./excursions { Grace }
import ./frames
import ./limits
import ./problem_lines
import ./slip { Splitter }
import ./survey { Problem, Survey }
import ./zone_rows { ZoneRows }

// Reports each zone's dew point and humidity ratio from a capture of sensor frames. Readings and
// frames that can't be used are listed on standard error.
data Options {
  capture: cli.FileOrDash,  // the capture file, or - for standard input
  pressure: PressureText,   // the air pressure, from 300 to 1200 hPa, such as 1013.25
  csv: Bool,                // print lines for a spreadsheet instead of a table
  frost: Bool,              // take a dew point below 0 °C over ice, as for a cold vault
  limits: cli.File?,        // check each zone against the limits in this CSV file
  grace: Grace?,            // ignore excursions of N pairs or fewer (0 if it's left out)
  excursions: Bool,         // list each excursion instead of the zones' rows
}
  where grace is none or limits is not none, "--grace needs --limits",
    not excursions or limits is not none, "--excursions needs --limits"

Options is cli.Cli {
  capture as "CAPTURE",
  pressure as "-p --pressure HPA",
  limits as "--limits FILE",
  grace as "--grace N"
}

// As text, a pressure that isn't a number or is too large for a float gets this message too, and
// not cli's own, which has no range.
type PressureText = Text
  where pressure_in(it) is not none, "has to be a number from 300 to 1200 hPa"

fn pressure_in(text: Str) -> AirPressure? { AirPressure.of(try text.to_float()) }

type Failure = wrong_limits(Text) | read_failed(Text) | write_failed(Text)

// Returns none if no limits were given.
fn read_plan(options: Options) -> Plan? {
  claim if succeeds { (result is none) == (options.limits is none) }

  file = try options.limits
  contents = io.read(file.path()) catch e { fail Failure.wrong_limits("{e}") }
  given = limits.parse(contents) catch wrong {
    fail Failure.wrong_limits("line {wrong.number}: {wrong.reason}")
  }

  Plan { limits: given, grace: options.grace else 0, reports_excursions: options.excursions }
}

// Returns whether all of the capture could be used.
fn read_capture(path: Path?, edit results: Survey) -> Bool {
  claim never uses files except [files.read]
  claim (results.checks is none) == (old results.checks is none)

  // The frames that are handed to the survey are the file's, each once and in order.
  claim every contents: List<u8> {
    if succeeds and path is some(file) and io.holds(file.display(), contents) {
      slip.handed_over() == slip.frames_in(contents, frames.max_size)
    }
  }

  var reader = io.reader_or_stdin(path), splitter = Splitter(frames.max_size)
  var problems = List<Problem>(), is_clean = true
  loop {
    invariant splitter.max_frame_size == frames.max_size and reader.end == system.no_limit
    invariant if path is some(file) { reader.name == file.display() }
    invariant slip.handed_over() == slip.ended_frames(splitter.fed, frames.max_size)
    invariant every contents: List<u8> {
      if io.holds(reader.name, contents) {
        reader.position() <= contents.size and splitter.fed == contents[..reader.position()]
      }
    }

    is_at_end = reader.fill(1) == 0
    if is_at_end {
      splitter.finish((bytes, flaw) => results.add_frame(bytes, flaw, edit problems))
    } else {
      splitter.feed(
        reader.buffered(),
        (bytes, flaw) => results.add_frame(bytes, flaw, edit problems),
      )
      reader.skip(reader.buffered().size)
    }

    if not problems.is_empty() {
      print_to_stderr(problem_lines.text(problems), if_lost: "problems couldn't be listed")
      problems.clear()
      is_clean = false
    }

    if is_at_end { return is_clean }
  }
}

// These lines are part of the output, so unlike a log, they mustn't be lost unnoticed.
fn print_to_stderr(lines: Str, if_lost: Str) {
  if not lines.is_empty() and Stderr.write(lines) is not :done {
    fail Failure.write_failed(if_lost)
  }
}

fn print_results(options: Options, results: Survey) {
  io.with_stdout(add => {
    if results.checks is some(checked) and checked.plan.reports_excursions {
      if options.csv {
        excursion_rows.write_csv(checked, add)
      } else {
        excursion_rows.write_table(checked, add)
      }
    } else {
      pressure = pressure_in(options.pressure) else panic("its type says that it's a pressure")
      rows = ZoneRows(results, pressure)
      add(if options.csv { rows.as_csv() } else { rows.as_table() })
    }
  })
}

fn run(options: Options) -> u8 {
  // With limits, the exit is 0 or 1 just when the results that were printed are all clear.
  claim if succeeds and options.limits is not none {
    last print_results(_, printed) returned _
      and printed.checks is some(checked)
      and if checked.is_all_clear() { result <= 1 } else { result == 4 }
  }

  cold_surface: Surface = if options.frost { :ice } else { :water }
  var results = Survey(cold_surface, read_plan(options))
  is_clean = read_capture(options.capture.path(), edit results) catch io.Error(e) {
    fail Failure.read_failed("{e}")
  }

  print_results(options, results) catch e { fail Failure.write_failed("{e}") }
  if results.checks is some(checked) and checked.has_alarm() {
    print_to_stderr(alarm_lines.text(checked), if_lost: "the reason for exit 4 couldn't be given")
    return 4
  }

  if is_clean { 0 } else { 1 }
}

fn main() -> u8 {
  options = cli.read<Options>("dewlog", reject_repeats: true) catch e { return cli.report(e) }
  run(options) catch failure {
    match failure {
      :wrong_limits(reason) => io.report(2, "dewlog: --limits: {system.unquoted_line(reason)}")
      :read_failed(reason) => io.report(2, "dewlog: {system.unquoted_line(reason)}")
      :write_failed(reason) =>
        io.report(3, "dewlog: output was lost: {system.unquoted_line(reason)}")
    }
  }
}
