// These tests run the real main on a simulated machine.
import sim
import server/scenarios { CommandResult, run_command, start_command, write_file }
import ./captures { capture_of, frame_of }
import ./end_to_end/runs {
  checked_header, csv_header, limit_headings, excursion_header, no_data_line, run_on, empty_table,
  unchecked_line, with_tool,
}

test "a clean capture gives a table, and lists nothing" with scenarios {
  table_text = """
    zone   used  unused  clamped  humidity   temp  dew point  ratio  pressure  dew point
          pairs   pairs    pairs         %     °C         °C   g/kg       hPa     capped
       4      1       0        0      50.0  20.00       9.27  7.260   1013.25         no

    """
  with_tool(() => expect run_command("day -p 1013.25") == CommandResult { stdout: table_text })
}

test "the table's ratio is for the pressure that was stated" with scenarios {
  with_tool(() => {
    row = run_command("day -p 800").stdout.lines()[2]
    expect row.words().list().join(" ") == "4 1 0 0 50.0 20.00 9.27 9.224 800 no"
  })
}

test "problems are listed in order, and the rest is still reported" with scenarios {
  capture = capture_of([
    frame_of(0xdbc0, [(F32.nan(), 35.0), (100.5, -2.0)]),  // The zone and the -2 need escapes.
    frame_of(4, [(10.0, 10.0), (10.0, 10.0)])[..8],
    frame_of(4, [(50.0, 20.0), (90.0, F32.infinity())]),
  ]) + frame_of(4, [(10.0, 10.0)])

  with_tool(() => {
    expect run_command("- --pressure 800 --csv", input: capture) == CommandResult {
      exit_code: 1,
      stdout: csv_header
        + "4,1,1,0,50.0,20.00,9.27,9.224,800,no\n56256,1,1,1,100.0,-2.00,-2.00,4.132,800,no\n",
      stderr: """
        frame 1, zone 56256: pair 1's humidity is NaN
        frame 2, zone 4: rejected, as a count of 2 needs 12 bytes but it has 8
        frame 3, zone 4: pair 2's temperature is +infinity
        frame 4, zone 4: rejected, as the capture ends inside it

        """,
    }
  })
}

test "a sensor's error codes are listed and left out" with scenarios {
  with_tool(() => {
    // The pairs are (50, 20), (-999, 20) and (6552, NaN).
    expect run_on("01 00 03 00 40 52 00 4d ce e3 00 4d 66 6e 00 7e c0", "--csv") == CommandResult {
      exit_code: 1,
      stdout: csv_header + "1,1,2,0,50.0,20.00,9.27,7.260,1013.25,no\n",
      stderr: """
        frame 1, zone 1: pair 2's humidity is -999%, outside -10 to 120
        frame 1, zone 1: pair 3's humidity is 6552%, outside -10 to 120
        frame 1, zone 1: pair 3's temperature is NaN

        """,
    }
  })
}

test "a humidity is clamped as far as -10 and 120, after rounding" with scenarios {
  with_tool(() => {
    // The humidities are 120, 120.0625, -10.046875 and -10.0625.
    result = run_on("02 00 04 00 80 57 00 4d 81 57 00 4d 06 c9 00 4d 08 c9 00 4d c0", "--csv")
    expect result == CommandResult {
      exit_code: 1,
      stdout: csv_header + "2,2,2,2,50.0,20.00,9.27,7.260,1013.25,no\n",
      stderr: """
        frame 1, zone 2: pair 2's humidity is 120.0625%, outside -10 to 120
        frame 1, zone 2: pair 4's humidity is -10.0625%, outside -10 to 120

        """,
    }
  })
}

test "a zone with only an absurd humidity has no results" with scenarios {
  with_tool(() => {
    // Zone 1 has (-5, 20), and zone 2 has (200, 20).
    expect run_on("01 00 01 00 00 c5 00 4d c0 02 00 01 00 40 5a 00 4d c0", "--csv")
      == CommandResult {
        exit_code: 1,
        stdout: csv_header + "1,1,0,1,0.0,20.00,,0.000,1013.25,\n2,0,1,0,,,,,1013.25,\n",
        stderr: "frame 2, zone 2: pair 1's humidity is 200%, outside -10 to 120\n",
      }
  })
}

test "a capped dew point is marked, but isn't a problem" with scenarios {
  hex = "01 00 02 00 50 55 00 45 50 55 60 50 c0"  // (85, 5) and (85, 35)
    + "02 00 01 00 40 56 00 4d c0"              // (100, 20)
    + "03 00 02 00 40 56 00 4d 40 56 40 4d c0"  // (100, 20) and (100, 21)
  rows = """
    1,2,0,0,85.0,20.00,20.00,17.430,1013.25,yes
    2,1,0,0,100.0,20.00,20.00,14.692,1013.25,no
    3,2,0,0,100.0,20.50,20.50,15.171,1013.25,yes

    """
  with_tool(() => expect run_on(hex, "--csv") == CommandResult { stdout: csv_header + rows })
}

test "an empty capture has no zones" with scenarios {
  with_tool(() => expect run_command("- -p 1000 --csv") == CommandResult { stdout: csv_header })
}

test "the pressure has to be stated, and be a number in range" with scenarios {
  with_tool(() => {
    for option in ["", "-p 0", "-p -5", "-p nan", "-p inf", "-p 1e999", "-p high"] {
      result = run_command("day {option}")
      expect result.exit_code == 2 and result.stdout == "" and result.stderr.contains("--pressure")
    }
  })
}

test "a pressure outside 300 to 1200 is refused before the capture is read" with scenarios {
  pressure = each("299.99", "1200.01", "101325", "29.92", "0", "-1000", "1e999", "high")
  arguments = each("day", "day --csv", "empty", "empty --csv", "missing", "-")
  with_tool(() => {
    write_file("empty", "")
    faulty = capture_of([frame_of(4, [(F32.nan(), 20.0)])])
    expect run_command("{arguments} --pressure {pressure}", input: faulty) == CommandResult {
      exit_code: 2,
      stderr: "dewlog: --pressure: has to be a number from 300 to 1200 hPa (see --help)\n",
    }
  })
}

test "pressures of 300 and 1200 are accepted" with scenarios {
  with_tool(() => {
    write_file("empty", "")
    expect run_command("empty --pressure 300 --csv") == CommandResult { stdout: csv_header }
    expect run_command("empty --pressure 1200") == CommandResult { stdout: empty_table }
  })
}

test "the help gives the pressure's range" with scenarios {
  with_tool(() => expect run_command("--help").stdout.contains("300 to 1200 hPa"))
}

test "a capture that can't be read gives no results" with scenarios {
  with_tool(() => {
    expect run_command("x -p 1000")
      == CommandResult { exit_code: 2, stderr: "dewlog: \"x\": no such file or folder\n" }
  })
}

test "standard input that fails partway gives no results" with scenarios {
  with_tool(() => {
    process = start_command("- -p 1000")

    // The tool is in its first read after this wait, so it's the second that fails.
    scenarios.wait(1s)
    Stdin.read_into.answer_next(:failed(:other))
    process.type_bytes(capture_of([frame_of(4, [(50.0, 20.0), (F32.nan(), 20.0)])]))
    expect process.wait_for_exit(1m) == 2
    expect process.stdout() == ""
    expect process.stderr().lines() == [
      "frame 1, zone 4: pair 2's humidity is NaN",
      "dewlog: \"standard input\": the system reported an error",
    ]
  })
}

test "a file that's emptied while it's read never gives results for a part of it" with scenarios {
  with_tool(() => {
    // This takes three reads.
    write_file("day", capture_of(List.filled(2000, frame_of(4, [(50.0, 20.0)]))))
    operation = each(1..=10)
    (result, emptied) = sim.pause_at_file_operation(
      operation,
      1m,
      () => run_command("day -p 800 --csv"),
      _ => write_file("day", ""),
    )

    if operation == 10 { expect emptied is none }  // So no operation was left out.
    expect [
      CommandResult { stdout: csv_header },
      CommandResult { exit_code: 2, stderr: "dewlog: \"day\": it's busy\n" },
      CommandResult { stdout: csv_header + "4,2000,0,0,50.0,20.00,9.27,9.224,800,no\n" },
    ].has(result)
  })
}

test "a reader that goes away ends the tool with 141" with scenarios {
  with_tool(() => {
    process = start_command("day -p 1000")
    process.close_output()
    expect process.wait_for_exit(1m) == 141
  })
}

const eventful_day = "01 00 02 00 80 53 00 4d 60 54 00 4d c0"  // (60, 20) and (70, 20)
  + "02 00 01 00 40 52 00 4d c0"                          // (50, 20)
  + "01 00 02 00 00 7e 00 4d 20 55 db dc 4d c0"           // (NaN, 20) and (82, 23)
  + "01 00 02 00 40 52 00 4d c0"                          // a wrong count
  + "01 00 03 00 10 54 00 4d 40 52 00 4d 80 4f 00 4d c0"  // (65, 20), (50, 20) and (30, 20)

const eventful_problems = """
  frame 3, zone 1: pair 1's humidity is NaN
  frame 4, zone 1: rejected, as a count of 2 needs 12 bytes but it has 8

  """

test "with limits, a row has its lows, highs and verdict" with scenarios {
  rows = """
    1,6,1,0,59.5,20.50,12.57,9.066,1013.25,no,30.0,82.0,20.00,23.00,3.24,3,fail
    2,1,0,0,50.0,20.00,9.27,7.260,1013.25,no,50.0,50.0,20.00,20.00,10.73,0,pass

    """
  with_tool(() => {
    expect run_on(eventful_day, "--csv", limits: "*,40,60,16,22,")
      == CommandResult { exit_code: 4, stdout: checked_header + rows, stderr: eventful_problems }
  })
}

test "a zone with a problem is partial, and one with no limit has no verdict" with scenarios {
  hex = "01 00 01 00 c0"  // a wrong count
    + "01 00 01 00 40 52 00 4d c0"              // (50, 20)
    + "02 00 02 00 40 52 00 4d 40 52 d0 57 c0"  // (50, 20) and (50, 125)
    + "03 00 02 00 60 54 00 4d 80 53 00 4d c0"  // (70, 20) and (60, 20)
    + "04 00 01 00 a0 55 00 4d c0"              // (90, 20)
  rows = """
    1,1,0,0,50.0,20.00,9.27,7.260,1013.25,no,50.0,50.0,20.00,20.00,10.73,0,partial
    2,1,1,0,50.0,20.00,9.27,7.260,1013.25,no,50.0,50.0,20.00,20.00,10.73,0,partial
    3,2,0,0,65.0,20.00,13.23,9.472,1013.25,no,60.0,70.0,20.00,20.00,5.63,0,pass
    4,1,0,0,90.0,20.00,18.31,13.192,1013.25,no,90.0,90.0,20.00,20.00,1.69,,

    """
  with_tool(() => {
    expect run_on(hex, "--csv --grace 1", limits: "*,40,60,,,\n4,,,,,") == CommandResult {
      exit_code: 1,
      stdout: checked_header + rows,
      stderr: """
        frame 1, zone 1: rejected, as a count of 1 needs 8 bytes but it has 4
        frame 3, zone 2: pair 2's temperature is 125 °C, outside -80 to 100

        """,
    }
  })
}

test "a zone that the limits name has a row though it sent nothing" with scenarios {
  with_tool(() => {
    write_file(
      "limits",
      "\u{feff}{limit_headings}\r\n12,45,\"55.5\",-2.25,,\r\n\r\n*,40,60,,,\r\n3,,,,,\r\n",
    )
    expect run_command("- --pressure 1013.25 --csv --limits limits") == CommandResult {
      exit_code: 4,
      stdout: checked_header
        + "3,0,0,0,,,,,1013.25,,,,,,,,\n12,0,0,0,,,,,1013.25,,,,,,,0,no_data\n",
    }
  })
}

test "the table has the same columns" with scenarios {
  table_text = """
    zone   used  unused  clamped  humidity   temp  dew point  ratio  pressure  dew point  humidity  humidity    temp     temp  dew margin  excursions  verdict
          pairs   pairs    pairs         %     °C         °C   g/kg       hPa     capped     low %    high %  low °C  high °C      low °C
       2      1       0        0      50.0  20.00       9.27  7.260   1013.25         no      50.0      50.0   20.00    20.00       10.73           0     pass
       3      0       0        0         -      -          -      -   1013.25          -         -         -       -        -           -           -        -

    """
  with_tool(() => {
    expect run_on("02 00 01 00 40 52 00 4d c0", "", limits: "*,50,50,,,\n3,,,,,")
      == CommandResult { stdout: table_text }
  })
}

test "limits that are wrong or can't be read are refused before the capture is read"
    with scenarios {
  with_tool(() => {
    expect run_on(eventful_day, "--csv", limits: "1,40,60,,,\n2,60,40,,,") == CommandResult {
      exit_code: 2,
      stderr: "dewlog: --limits: line 3: humidity_min is above humidity_max\n",
    }

    expect run_command("day -p 1000 --limits x")
      == CommandResult { exit_code: 2, stderr: "dewlog: --limits: \"x\": no such file or folder\n" }
  })
}

test "the grace is a whole number from 0, and needs limits" with scenarios {
  with_tool(() => {
    for grace in ["-1", "1.5", "1e1", "few"] {
      result = run_on("", "--grace {grace}", limits: "*,40,60,,,")
      expect result.exit_code == 2 and result.stdout == "" and result.stderr.contains("--grace")
    }

    expect run_command("day -p 1000 --grace 0")
      == CommandResult { exit_code: 2, stderr: "dewlog: --grace needs --limits (see --help)\n" }
  })
}

test "the list has each excursion that outlasts the grace" with scenarios {
  (grace, rows) = each(
    (
      "",
      "1,humidity_max,1,2,5,3,82.0\n1,temperature_max,3,4,4,1,23.00\n1,humidity_min,5,7,7,1,30.0\n",
    ),
    ("--grace 1", "1,humidity_max,1,2,5,3,82.0\n"),
    ("--grace 2", "1,humidity_max,1,2,5,3,82.0\n"),
  )
  with_tool(() => {
    expect run_on(eventful_day, "--csv --excursions {grace}", limits: "*,40,60,16,22,")
      == CommandResult { exit_code: 4, stdout: excursion_header + rows, stderr: eventful_problems }
  })
}

test "dry air ends an excursion of the dew margin, and ties go by column" with scenarios {
  // The pairs are (90, 15), (95, 15), (104, 15), (0, 15) and (100, 26).
  hex = "03 00 05 00 a0 55 80 4b f0 55 80 4b 80 56 80 4b 00 00 80 4b 40 56 80 4e c0"
  rows = """
    3,dew_margin_min,1,2,3,2,0.00
    3,temperature_max,1,5,5,1,26.00
    3,dew_margin_min,1,5,5,1,0.00

    """
  with_tool(() => {
    expect run_on(hex, "--csv --excursions", limits: "*,40,60,16,22,\n3,,100,,25,1")
      == CommandResult { exit_code: 4, stdout: excursion_header + rows }
  })
}

test "the list as a table is in order of zone, and as wide as its cells" with scenarios {
  hex = "ff ff 01 00 60 54 00 cd c0"  // Zone 65535 sends (70, -20).
    + "02 00 01 00 40 56 00 4d c0"  // Zone 2 sends (100, 20).
  table_text = """
     zone            limit  frame  first  last  pairs   worst
        2     humidity_max      2      1     1      1   100.0
    65535  temperature_min      1      1     1      1  -20.00

    """
  with_tool(() => {
    expect run_on(hex, "--excursions", limits: "*,,70,0,,")
      == CommandResult { exit_code: 4, stdout: table_text }
  })
}

test "with no excursions only the headings are printed, and no_data still gives 4" with scenarios {
  with_tool(() => {
    expect run_on("", "--csv --excursions --grace 5", limits: "*,50,50,-80,100,0.01")
      == CommandResult { exit_code: 4, stdout: excursion_header, stderr: unchecked_line }
    expect run_on("", "--excursions", limits: "1,40,,,,") == CommandResult {
      exit_code: 4,
      stdout: "zone  limit  frame  first  last  pairs  worst\n",
      stderr: no_data_line(1),
    }
  })
}

test "the list needs limits" with scenarios {
  with_tool(() => {
    expect run_command("day --pressure 1013.25 --csv --excursions") == CommandResult {
      exit_code: 2,
      stderr: "dewlog: --excursions needs --limits (see --help)\n",
    }
  })
}

test "with --frost, a dew point below freezing is over ice, even in warmer air" with scenarios {
  hex = "01 00 01 00 60 54 80 cc c0"  // (70, -18)
    + "02 00 01 00 80 4f 00 49 c0"  // (30, 10)
    + "03 00 01 00 40 52 00 4d c0"  // (50, 20)
    + "04 00 01 00 00 00 80 cc c0"  // (0, -18)
  (option, first, second) = each(("--frost", "-19.90", "-6.01"), ("", "-22.14", "-6.78"))
  rows = """
    1,1,0,0,70.0,-18.00,{first},0.641,1013.25,no
    2,1,0,0,30.0,10.00,{second},2.269,1013.25,no
    3,1,0,0,50.0,20.00,9.27,7.260,1013.25,no
    4,1,0,0,0.0,-18.00,,0.000,1013.25,

    """
  with_tool(
    () => expect run_on(hex, "--csv {option}") == CommandResult { stdout: csv_header + rows }
  )
}

test "a row is over ice or water by its mean vapor, and not by each pair's" with scenarios {
  hex = "05 00 03 00 80 4f 00 cd 00 7e 00 cd 40 52 00 49 c0"  // (30, -20), (NaN, -20) and (50, 10)
    + "06 00 02 00 00 4d 00 49 80 53 00 4d c0"  // (20, 10) and (60, 20)
  (option, dew_point) = each(("--frost", "-7.43"), ("", "-8.36"))
  rows = """
    5,2,1,0,40.0,-5.00,{dew_point},2.006,1013.25,no
    6,2,0,0,40.0,15.00,4.19,5.101,1013.25,no

    """
  with_tool(() => {
    expect run_on(hex, "--csv {option}") == CommandResult {
      exit_code: 1,
      stdout: csv_header + rows,
      stderr: "frame 1, zone 5: pair 2's humidity is NaN\n",
    }
  })
}

test "with --frost, the margins, excursions, verdict and exit code follow" with scenarios {
  // The pairs are (40, -18), (70, -18), (75, -18) and (40, -18).
  hex = "01 00 04 00 00 51 80 cc 60 54 80 cc b0 54 80 cc 00 51 80 cc c0"
  row = "1,4,0,0,56.3,-18.00,-22.16,0.515,1013.25,no,40.0,75.0,-18.00,-18.00,1.18,1,fail\n"
  with_tool(() => {
    expect run_on(hex, "--csv --frost", limits: "*,,,,,3")
      == CommandResult { exit_code: 4, stdout: checked_header + row }
    expect run_on(hex, "--csv --frost --excursions", limits: "*,,,,,3") == CommandResult {
      exit_code: 4,
      stdout: excursion_header + "1,dew_margin_min,1,2,3,2,1.18\n",
    }

    over_water = run_on(hex, "--csv", limits: "*,,,,,3")
    expect over_water.exit_code == 0 and over_water.stdout.ends_with(",3.35,0,pass\n")
  })
}

test "a frost point above the air's temperature is capped, and leaves no margin" with scenarios {
  // The pair is (90, -18), whose frost point is -17.25.
  row = "1,1,0,0,90.0,-18.00,-18.00,0.824,1013.25,yes,90.0,90.0,-18.00,-18.00,0.00,1,fail\n"
  with_tool(() => {
    expect run_on("01 00 01 00 a0 55 80 cc c0", "--csv --frost", limits: "*,,,,,0.01")
      == CommandResult { exit_code: 4, stdout: checked_header + row }
  })
}

test "the table follows --frost too" with scenarios {
  with_tool(() => {
    write_file("vault", capture_of([frame_of(1, [(70.0, -18.0)])]))
    row = run_command("vault -p 1013.25 --frost").stdout.lines()[2]
    expect row.words().list().join(" ") == "1 1 0 0 70.0 -18.00 -19.90 0.641 1013.25 no"
  })
}

test "--frost changes no heading, and needs no other option" with scenarios {
  with_tool(() => {
    expect run_on("", "--csv --frost") == CommandResult { stdout: csv_header }
    expect run_command("--frost - --pressure 1013.25") == CommandResult { stdout: empty_table }
    expect run_on("", "--csv --frost", limits: "7,,,-22,-16,3") == CommandResult {
      exit_code: 4,
      stdout: checked_header + "7,0,0,0,,,,,1013.25,,,,,,,0,no_data\n",
    }

    expect run_on("", "--csv --frost --excursions", limits: "7,,,-22,-16,3")
      == CommandResult { exit_code: 4, stdout: excursion_header, stderr: no_data_line(7) }
  })
}

test "the help gives --frost" with scenarios {
  with_tool(() => expect run_command("--help").stdout.contains("--frost"))
}

test "an empty capture isn't a clean day" with scenarios {
  with_tool(() => {
    expect run_on("", "--csv", limits: "*,40,60,,,")
      == CommandResult { exit_code: 4, stdout: checked_header, stderr: unchecked_line }
  })
}

test "limits with only their headings check nothing" with scenarios {
  row = "1,1,0,0,95.0,20.00,19.17,13.941,1013.25,no,95.0,95.0,20.00,20.00,0.83,,\n"
  with_tool(() => {
    expect run_on("01 00 01 00 f0 55 00 4d c0", "--csv", limits: "")  // (95, 20)
      == CommandResult { exit_code: 4, stdout: checked_header + row, stderr: unchecked_line }
  })
}

test "either report says after the problems that no zone was checked" with scenarios {
  hex = "01 00 01 00 f0 55 00 4d c0"  // (95, 20)
    + "02 00 02 00 40 52 00 4d c0"  // a wrong count
  row = "1,1,0,0,95.0,20.00,19.17,13.941,1013.25,no,95.0,95.0,20.00,20.00,0.83,,\n"
  problem = "frame 2, zone 2: rejected, as a count of 2 needs 12 bytes but it has 8\n"
  (option, stdout) = each(("", checked_header + row), ("--excursions", Text(excursion_header)))
  with_tool(() => {
    expect run_on(hex, "--csv {option}", limits: "1,,,,,\n*,40,60,,,")
      == CommandResult { exit_code: 4, stdout, stderr: problem + unchecked_line }
  })
}

const margin_range =
  "dew_margin_min has to be a plain decimal of up to two places, from 0.01 to 100"

test "a dew margin of zero is refused, however it's written" with scenarios {
  zero = each("0", "0.0", "0.00", "000", "-0", "-0.00", "\"0\"")
  options = each("--csv --frost", "--csv")
  with_tool(() => {
    expect run_on("01 00 01 00 f0 55 80 cc c0", options, limits: "*,,,,,{zero}")  // (95, -18)
      == CommandResult { exit_code: 2, stderr: "dewlog: --limits: line 2: {margin_range}\n" }
    expect run_on("", options, limits: "1,,,,,0.01\n*,,,,,{zero}")
      == CommandResult { exit_code: 2, stderr: "dewlog: --limits: line 3: {margin_range}\n" }
    expect run_on("", "{options} --excursions --grace 5", limits: "*,50,50,-80,100,{zero}")
      == CommandResult { exit_code: 2, stderr: "dewlog: --limits: line 2: {margin_range}\n" }
  })
}

test "an option with a value can't be given twice, and the capture isn't read" with scenarios {
  (options, name) = each(
    ("-p 1000 --limits limits --limits more", "--limits"),
    ("-p 1000 --limits=limits --csv --limits limits", "--limits"),
    ("--pressure 1000 --pressure 800", "--pressure"),
    ("--pressure 1013.25 --csv -p 1013.25", "--pressure"),
    ("-p1000 -p 1000", "--pressure"),
    ("-p 1000 --limits limits --grace 0 --grace 5", "--grace"),
    ("--grace 5 -p 1000 --limits limits --grace=5", "--grace"),
  )
  capture = capture_of([frame_of(1, [(70.0, 20.0), (F32.nan(), 20.0)])])
  with_tool(() => {
    write_file("limits", "{limit_headings}\n*,40,60,,,\n")
    write_file("more", "{limit_headings}\n2,,,,,\n")
    expect run_command("- {options}", input: capture)
      == CommandResult { exit_code: 2, stderr: "dewlog: {name} was given twice (see --help)\n" }
  })
}

test "a flag can be given twice" with scenarios {
  flags = "--csv --frost --excursions"
  with_tool(() => {
    expect run_on("01 00 01 00 40 52 00 4d c0", "{flags} {flags}", limits: "*,40,60,,,")
      == CommandResult { stdout: excursion_header }
  })
}

test "a temperature that's sent as the half float nearest to a limit is within it" with scenarios {
  hex = "01 00 02 00 40 52 06 4c 40 52 7a 4d c0"  // 16.09375 and 21.90625 °C
    + "02 00 04 00 40 52 7a 4d 40 52 7b 4d"  // 21.90625, 21.921875,
    + "40 52 06 4c 40 52 05 4c c0"           // 16.09375 and 16.078125 °C
  rows = """
    1,2,0,0,50.0,19.00,8.56,6.918,1013.25,no,50.0,50.0,16.09,21.91,10.42,0,pass
    2,4,0,0,50.0,19.00,8.56,6.918,1013.25,no,50.0,50.0,16.08,21.92,10.42,2,fail

    """
  list = "2,temperature_max,2,2,2,1,21.92\n2,temperature_min,2,4,4,1,16.08\n"
  with_tool(() => {
    expect run_on(hex, "--csv", limits: "*,,,16.1,21.9,")
      == CommandResult { exit_code: 4, stdout: checked_header + rows }
    expect run_on(hex, "--csv --excursions", limits: "*,,,16.1,21.9,")
      == CommandResult { exit_code: 4, stdout: excursion_header + list }
  })
}

test "the list names a silent zone on standard error" with scenarios {
  with_tool(() => {
    expect run_on(
      "01 00 01 00 40 52 00 4d c0",
      "--csv --excursions",
      limits: "1,40,60,,,\n2,40,60,,,",
    ) == CommandResult { exit_code: 4, stdout: excursion_header, stderr: no_data_line(2) }
    expect run_on("", "--csv --excursions", limits: "2,50,50,-80,100,0.01")
      == CommandResult { exit_code: 4, stdout: excursion_header, stderr: no_data_line(2) }
  })
}

test "zones with no data are named in order after the problems, only with the list" with scenarios {
  hex = "01 00 01 00 40 52 00 4d c0"  // (50, 20)
    + "03 00 01 00 00 7e 00 4d c0"  // (NaN, 20)
  lines = "*,40,60,,,\n2,40,60,,,\n4,,,,,"
  problem = "frame 2, zone 3: pair 1's humidity is NaN\n"
  with_tool(() => {
    expect run_on(hex, "--csv --excursions", limits: lines) == CommandResult {
      exit_code: 4,
      stdout: excursion_header,
      stderr: problem + no_data_line(2) + no_data_line(3),
    }

    rows = run_on(hex, "--csv", limits: lines)
    expect rows.exit_code == 4 and rows.stderr == problem
  })
}
