// Words the list of problems.
import ./frames { Rejection }
import ./readings { coldest, dampest, driest, hottest }
import ./slip { Flaw }
import ./survey { Problem }

must only panic explicitly

// Gives one line for each problem.
pub fn text(problems: [Problem]) -> Text {
  var lines = ""
  for problem in problems {
    lines.add("frame {problem.frame}, ")
    if problem.zone is some(zone) { lines.add("zone {zone}: ") } else { lines.add("no zone: ") }
    match problem.fault {
      :flawed(flaw) => lines.add("rejected, as {flaw_text(flaw)}\n")
      :rejected(rejection) => lines.add("rejected, as {rejection_text(rejection)}\n")
      :bad_humidity(pair, value) =>
        lines.add("pair {pair}'s humidity is {value_text(value, "%", F64(driest), F64(dampest))}\n")
      :bad_temperature(pair, value) => lines.add(
        "pair {pair}'s temperature is {value_text(value, " °C", F64(coldest), F64(hottest))}\n"
      )
    }
  }

  lines
}

table flaw_text(flaw: Flaw) -> Str {
  :bad_escape => "it has a broken escape"
  :too_long   => "it's longer than any count allows"
  :cut_off    => "the capture ends inside it"
}

fn rejection_text(rejection: Rejection) -> Text {
  match rejection {
    :no_header(length) => "it has only {length.with_noun("byte", "bytes")}"
    :wrong_count(count, length) =>
      "a count of {count} needs {frames.size_for(count)} bytes but it has {length}"
  }
}

fn value_text(value: F32, unit: Str, lowest: F64, highest: F64) -> Text {
  if value.is_nan() { return "NaN" }
  if not value.is_finite() {
    return if value > 0.0 { "+infinity" } else { "-infinity" }
  }

  "{value}{unit}, outside {lowest} to {highest}"
}
