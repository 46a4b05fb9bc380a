// The columns that limits add to the zones' rows.
import server/scenarios { CommandResult, run_command, write_file }
import ./runs {
  checked_header, eventful_day, eventful_problems, excursion_header, limit_headings, run_on,
  with_tool,
}

test "with limits, a row has its lows, highs and verdict" with scenarios {
  rows = """
    1,6,1,0,59.5,20.50,12.57,9.066,1013.25,no,30.0,82.0,20.00,23.00,3.24,3,fail
    2,1,0,0,50.0,20.00,9.27,7.260,1013.25,no,50.0,50.0,20.00,20.00,10.73,0,pass

    """
  with_tool(() => {
    expect run_on(eventful_day, "--csv", limits: "*,40,60,16,22,")
      == CommandResult { exit_code: 4, stdout: checked_header + rows, stderr: eventful_problems }
  })
}

test "the table has the same columns" with scenarios {
  table_text = """
    zone   used  unused  clamped  humidity   temp  dew point  ratio  pressure  dew point  humidity  humidity    temp     temp  dew margin  excursions  verdict
          pairs   pairs    pairs         %     °C         °C   g/kg       hPa     capped     low %    high %  low °C  high °C      low °C
       2      1       0        0      50.0  20.00       9.27  7.260   1013.25         no      50.0      50.0   20.00    20.00       10.73           0     pass
       3      0       0        0         -      -          -      -   1013.25          -         -         -       -        -           -           -        -

    """
  with_tool(() => {
    expect run_on("02 00 01 00 40 52 00 4d c0", "", limits: "*,50,50,,,\n3,,,,,")
      == CommandResult { stdout: table_text }
  })
}

test "a zone with a problem is partial, and one with no limit has no verdict" with scenarios {
  hex = "01 00 01 00 c0"  // a wrong count
    + "01 00 01 00 40 52 00 4d c0"              // (50, 20)
    + "02 00 02 00 40 52 00 4d 40 52 d0 57 c0"  // (50, 20) and (50, 125)
    + "03 00 02 00 60 54 00 4d 80 53 00 4d c0"  // (70, 20) and (60, 20)
    + "04 00 01 00 a0 55 00 4d c0"              // (90, 20)
  rows = """
    1,1,0,0,50.0,20.00,9.27,7.260,1013.25,no,50.0,50.0,20.00,20.00,10.73,0,partial
    2,1,1,0,50.0,20.00,9.27,7.260,1013.25,no,50.0,50.0,20.00,20.00,10.73,0,partial
    3,2,0,0,65.0,20.00,13.23,9.472,1013.25,no,60.0,70.0,20.00,20.00,5.63,0,pass
    4,1,0,0,90.0,20.00,18.31,13.192,1013.25,no,90.0,90.0,20.00,20.00,1.69,,

    """
  with_tool(() => {
    expect run_on(hex, "--csv --grace 1", limits: "*,40,60,,,\n4,,,,,") == CommandResult {
      exit_code: 1,
      stdout: checked_header + rows,
      stderr: """
        frame 1, zone 1: rejected, as a count of 1 needs 8 bytes but it has 4
        frame 3, zone 2: pair 2's temperature is 125 °C, outside -80 to 100

        """,
    }
  })
}

test "a zone that the limits name has a row though it sent nothing" with scenarios {
  with_tool(() => {
    write_file(
      "limits",
      "\u{feff}{limit_headings}\r\n12,45,\"55.5\",-2.25,,\r\n\r\n*,40,60,,,\r\n3,,,,,\r\n",
    )
    expect run_command("- --pressure 1013.25 --csv --limits limits") == CommandResult {
      exit_code: 4,
      stdout: checked_header
        + "3,0,0,0,,,,,1013.25,,,,,,,,\n12,0,0,0,,,,,1013.25,,,,,,,0,no_data\n",
    }
  })
}

test "a table shows a dash for each result that a named zone lacks" with scenarios {
  table_text = """
     zone   used  unused  clamped  humidity  temp  dew point  ratio  pressure  dew point  humidity  humidity    temp     temp  dew margin  excursions  verdict
           pairs   pairs    pairs         %    °C         °C   g/kg       hPa     capped     low %    high %  low °C  high °C      low °C
        0      0       0        0         -     -          -      -     850.5          -         -         -       -        -           -           0  no_data
    65535      0       0        0         -     -          -      -     850.5          -         -         -       -        -           -           -        -

    """
  with_tool(() => {
    write_file("limits", "{limit_headings}\n65535,,,,,\n0,40,,,,\n")
    expect run_command("- -p 850.5 --limits limits", input: "x") == CommandResult {
      exit_code: 4,
      stdout: table_text,
      stderr: "frame 1, no zone: rejected, as the capture ends inside it\n",
    }
  })
}

test "limits that can't be broken are accepted, and their zone counts as checked" with scenarios {
  hex = "01 00 02 00 80 56 40 56 00 c5 00 d5 c0"  // (104, 100) and (-5, -80)
  row = "1,2,0,2,50.0,10.00,10.00,621.734,1013.25,yes,0.0,100.0,-80.00,100.00,0.00,0,pass\n"
  with_tool(() => {
    expect run_on(hex, "--csv", limits: "*,0,100,-80,100,")
      == CommandResult { stdout: checked_header + row }
  })
}

test "a temperature that's sent as the half float nearest to a limit is within it" with scenarios {
  hex = "01 00 02 00 40 52 06 4c 40 52 7a 4d c0"  // 16.09375 and 21.90625 °C
    + "02 00 04 00 40 52 7a 4d 40 52 7b 4d"  // 21.90625, 21.921875,
    + "40 52 06 4c 40 52 05 4c c0"           // 16.09375 and 16.078125 °C
  rows = """
    1,2,0,0,50.0,19.00,8.56,6.918,1013.25,no,50.0,50.0,16.09,21.91,10.42,0,pass
    2,4,0,0,50.0,19.00,8.56,6.918,1013.25,no,50.0,50.0,16.08,21.92,10.42,2,fail

    """
  excursions = "2,temperature_max,2,2,2,1,21.92\n2,temperature_min,2,4,4,1,16.08\n"
  with_tool(() => {
    expect run_on(hex, "--csv", limits: "*,,,16.1,21.9,")
      == CommandResult { exit_code: 4, stdout: checked_header + rows }
    expect run_on(hex, "--csv --excursions", limits: "*,,,16.1,21.9,")
      == CommandResult { exit_code: 4, stdout: excursion_header + excursions }
  })
}
