const headings = "zone,humidity_min,humidity_max,temperature_min,temperature_max,dew_margin_min"

fn described(rules: [Rule]) -> Text {
  rules.map(rule => "{rule.limit.name} {rule.bound}").join(", ")
}

// Zone 1's rules, or what's wrong with the lines below the headings.
fn outcome_of(lines: Str) -> Text {
  limits = parse("{headings}\n{lines}") catch e { return "line {e.number}: {e.reason}" }
  described(limits.rules_for(1))
}

test outcome_of {
  ""                       => ""
  "1,40,55.5,,,"           => "humidity_min 40.00, humidity_max 55.50"
  "1,,,-80,100.00,"        => "temperature_min -80.00, temperature_max 100.00"
  "01,100,100,,-0.5,"      => "humidity_min 100.00, humidity_max 100.00, temperature_max -0.50"
  "1,-0,,,,002.25"         => "humidity_min 0.00, dew_margin_min 2.25"
  "1,60,,,20,"             => "humidity_min 60.00, temperature_max 20.00"
  "*,40,,,,\n0,50,,,,"     => "humidity_min 40.00"
  "*,40,,,,\n1,,60,,,"     => "humidity_max 60.00"
  "1,,,,,\n*,40,,,,"       => ""
  "65535,40,,,,"           => ""
  "1,40,60,,"              => "line 2: it needs 6 cells but it has 5"
  "1,40,60,,,,"            => "line 2: it needs 6 cells but it has 7"
  "1,,,,,\n01,,,,,"        => "line 3: zone 1 already has a line"
  "*,,,,,\n*,,,,,"         => "line 3: * already has a line"
  "1,60,59.99,,,"          => "line 2: humidity_min is above humidity_max"
  "1,,,-1,-2,"             => "line 2: temperature_min is above temperature_max"
  "\r\n,,,,,\n\n1,2\n3"    => "line 5: it needs 6 cells but it has 2"
  "\n1,\"40,,,,\n2,,,,,\n" => "line 3: a quote isn't closed"
}

test "a file as a spreadsheet saves it" {
  quoted = headings.replace("zone", "\"zone\"")
  limits = parse("\u{feff}{quoted}\r\n\"12\",45,\"55.5\",\"\",,\r\n\r\n,,,,,\r\n3,,,,,\r\n")
  expect limits.named.keys() == [12, 3] and limits.others is none
  expect described(limits.rules_for(12)) == "humidity_min 45.00, humidity_max 55.50"
  expect parse("\n{headings}") == Limits {}
}

test "the headings have to be just those, in order" {
  first = each("", "1,40,60,,,", "{headings},", " {headings}", headings.replace(",", ";"))
  expect parse(first) fails WrongLine { number: 1, .. }
  swapped = headings.replace("min,humidity_max", "max,humidity_min")
  expect parse(swapped) fails WrongLine { number: 1, .. }
}

test "a zone is * or a number from 0 to 65535" {
  zone = each("", "65536", "-1", "+1", "1.0", " 1", "**", "north", "99999999999999999999")
  expect outcome_of("{zone},40,,,,") == "line 2: the zone has to be * or a number from 0 to 65535"
}

test "a limit is a plain decimal" {
  cell = each("+5", ".5", "5.", "5.000", "1e1", "5%", " 5", "-", "--5", "nan", "\"5,5\"", "1_0")
  expect outcome_of("1,,,{cell},,")
    == "line 2: temperature_min has to be a plain decimal of up to two places, from -80 to 100"
}

test "each column has its range" {
  column = each(0..5)
  (lowest, below) = match column {
    0 | 1 => ("0", "-0.01")
    2 | 3 => ("-80", "-80.01")
    else => ("0.01", "0")
  }

  for cell in [lowest, "100", below, "100.01", "99999999999999999999"] {
    outcome = outcome_of("1,{",".repeat(column)}{cell}{",".repeat(4 - column)}")
    name = headings.split(',').list()[1 + column]
    expect outcome
      == if cell == lowest or cell == "100" {
        if cell.has('.') { "{name} {cell}" } else { "{name} {cell}.00" }
      } else {
        "line 2: {name} has to be a plain decimal of up to two places, from {lowest} to 100"
      }
  }
}

test "a byte that isn't UTF-8 is reported with its line" {
  expect parse(concat(["{headings}\n\n1,,,20", [0xb0], ",,"])) fails WrongLine { number: 3, .. }
}

test "any bytes give limits, or the number of one of their lines" (bytes: List<u8>) {
  _ = parse(concat(["{headings}\n", bytes])) catch e {
    expect 2 <= e.number <= 2 + bytes.count(byte => byte == '\n')
  }
}
