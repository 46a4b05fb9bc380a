// The zones' rows, without limits.
import server/scenarios { CommandResult, run_command }
import ./runs { csv_header, run_on, with_tool }

test "a clean capture gives a table, and lists nothing" with scenarios {
  table_text = """
    zone   used  unused  clamped  humidity   temp  dew point  ratio  pressure  dew point
          pairs   pairs    pairs         %     °C         °C   g/kg       hPa     capped
       4      1       0        0      50.0  20.00       9.27  7.260   1013.25         no

    """
  with_tool(() => expect run_command("day -p 1013.25") == CommandResult { stdout: table_text })
}

test "the table's ratio is for the pressure that was stated" with scenarios {
  with_tool(() => {
    row = run_command("day -p 800").stdout.lines()[2]
    expect row.words().list().join(" ") == "4 1 0 0 50.0 20.00 9.27 9.224 800 no"
  })
}

test "a capped dew point is marked, but isn't a problem" with scenarios {
  hex = "01 00 02 00 50 55 00 45 50 55 60 50 c0"  // (85, 5) and (85, 35)
    + "02 00 01 00 40 56 00 4d c0"              // (100, 20)
    + "03 00 02 00 40 56 00 4d 40 56 40 4d c0"  // (100, 20) and (100, 21)
  rows = """
    1,2,0,0,85.0,20.00,20.00,17.430,1013.25,yes
    2,1,0,0,100.0,20.00,20.00,14.692,1013.25,no
    3,2,0,0,100.0,20.50,20.50,15.171,1013.25,yes

    """
  with_tool(() => expect run_on(hex, "--csv") == CommandResult { stdout: csv_header + rows })
}

test "an empty capture has no zones" with scenarios {
  with_tool(() => expect run_command("- -p 1000 --csv") == CommandResult { stdout: csv_header })
}
