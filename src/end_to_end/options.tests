// The options that are refused, those that only just aren't, and the help.
import server/scenarios { CommandResult, run_command, write_file }
import /src/captures { capture_of, frame_of }
import ./runs {
  csv_header, empty_table, eventful_day, excursion_header, limit_headings, run_on, unchecked_line,
  with_tool,
}

test "the pressure has to be stated, and be a number in range" with scenarios {
  with_tool(() => {
    for option in ["", "-p 0", "-p -5", "-p nan", "-p inf", "-p 1e999", "-p high"] {
      result = run_command("day {option}")
      expect result.exit_code == 2 and result.stdout == "" and result.stderr.contains("--pressure")
    }
  })
}

test "a pressure outside 300 to 1200 is refused before the capture is read" with scenarios {
  pressure = each("299.99", "1200.01", "101325", "29.92", "0", "-1000", "1e999", "high")
  arguments = each("day", "day --csv", "empty", "empty --csv", "missing", "-")
  with_tool(() => {
    write_file("empty", "")
    faulty = capture_of([frame_of(4, [(F32.nan(), 20.0)])])
    expect run_command("{arguments} --pressure {pressure}", input: faulty) == CommandResult {
      exit_code: 2,
      stderr: "dewlog: --pressure: has to be a number from 300 to 1200 hPa (see --help)\n",
    }
  })
}

test "pressures of 300 and 1200 are accepted" with scenarios {
  with_tool(() => {
    write_file("empty", "")
    expect run_command("empty --pressure 300 --csv") == CommandResult { stdout: csv_header }
    expect run_command("empty --pressure 1200") == CommandResult { stdout: empty_table }
  })
}

test "limits that are wrong or can't be read are refused before the capture is read"
    with scenarios {
  with_tool(() => {
    expect run_on(eventful_day, "--csv", limits: "1,40,60,,,\n2,60,40,,,") == CommandResult {
      exit_code: 2,
      stderr: "dewlog: --limits: line 3: humidity_min is above humidity_max\n",
    }

    expect run_command("day -p 1000 --limits x")
      == CommandResult { exit_code: 2, stderr: "dewlog: --limits: \"x\": no such file or folder\n" }
  })
}

test "a wrong line of limits is reported though the capture is missing" with scenarios {
  with_tool(() => {
    write_file("limits", ",,,,,\n{limit_headings}\n7,40,60,,,\n\n07,,,,,\n")
    expect run_command("missing --pressure 1013.25 --limits limits") == CommandResult {
      exit_code: 2,
      stderr: "dewlog: --limits: line 5: zone 7 already has a line\n",
    }
  })
}

const margin_range =
  "dew_margin_min has to be a plain decimal of up to two places, from 0.01 to 100"

test "a dew margin of zero is refused, however it's written" with scenarios {
  zero = each("0", "0.0", "0.00", "000", "-0", "-0.00", "\"0\"")
  options = each("--csv --frost", "--csv")
  with_tool(() => {
    expect run_on("01 00 01 00 f0 55 80 cc c0", options, limits: "*,,,,,{zero}")  // (95, -18)
      == CommandResult { exit_code: 2, stderr: "dewlog: --limits: line 2: {margin_range}\n" }
    expect run_on("", options, limits: "1,,,,,0.01\n*,,,,,{zero}")
      == CommandResult { exit_code: 2, stderr: "dewlog: --limits: line 3: {margin_range}\n" }
    expect run_on("", "{options} --excursions --grace 5", limits: "*,50,50,-80,100,{zero}")
      == CommandResult { exit_code: 2, stderr: "dewlog: --limits: line 2: {margin_range}\n" }
  })
}

test "the grace is a whole number from 0, and needs limits" with scenarios {
  with_tool(() => {
    for grace in ["-1", "1.5", "1e1", "few"] {
      result = run_on("", "--grace {grace}", limits: "*,40,60,,,")
      expect result.exit_code == 2 and result.stdout == "" and result.stderr.contains("--grace")
    }

    expect run_command("day -p 1000 --grace 0")
      == CommandResult { exit_code: 2, stderr: "dewlog: --grace needs --limits (see --help)\n" }
  })
}

test "--excursions needs limits" with scenarios {
  with_tool(() => {
    expect run_command("day --pressure 1013.25 --csv --excursions") == CommandResult {
      exit_code: 2,
      stderr: "dewlog: --excursions needs --limits (see --help)\n",
    }
  })
}

test "an option with a value can't be given twice, and the capture isn't read" with scenarios {
  (options, name) = each(
    ("-p 1000 --limits limits --limits more", "--limits"),
    ("-p 1000 --limits=limits --csv --limits limits", "--limits"),
    ("--pressure 1000 --pressure 800", "--pressure"),
    ("--pressure 1013.25 --csv -p 1013.25", "--pressure"),
    ("-p1000 -p 1000", "--pressure"),
    ("-p 1000 --limits limits --grace 0 --grace 5", "--grace"),
    ("--grace 5 -p 1000 --limits limits --grace=5", "--grace"),
  )
  capture = capture_of([frame_of(1, [(70.0, 20.0), (F32.nan(), 20.0)])])
  with_tool(() => {
    write_file("limits", "{limit_headings}\n*,40,60,,,\n")
    write_file("more", "{limit_headings}\n2,,,,,\n")
    expect run_command("- {options}", input: capture)
      == CommandResult { exit_code: 2, stderr: "dewlog: {name} was given twice (see --help)\n" }
  })
}

test "a flag can be given twice" with scenarios {
  flags = "--csv --frost --excursions"
  with_tool(() => {
    expect run_on("01 00 01 00 40 52 00 4d c0", "{flags} {flags}", limits: "*,40,60,,,")
      == CommandResult { stdout: excursion_header }

    write_file("text", "hello")
    result =
      run_command("text -p 1013.25 --excursions --frost --limits limits --frost --excursions")
    expect result == CommandResult {
      exit_code: 4,
      stdout: "zone  limit  frame  first  last  pairs  worst\n",
      stderr: "frame 1, zone 25960: rejected, as the capture ends inside it\n" + unchecked_line,
    }
  })
}

test "the help gives the pressure's range" with scenarios {
  with_tool(() => expect run_command("--help").stdout.contains("300 to 1200 hPa"))
}

test "the help gives --frost" with scenarios {
  with_tool(() => expect run_command("--help").stdout.contains("--frost"))
}
