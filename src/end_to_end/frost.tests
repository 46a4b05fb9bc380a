// What --frost changes, and what it doesn't.
import server/scenarios { CommandResult, run_command, write_file }
import /src/captures { capture_of, frame_of }
import ./runs {
  checked_header, csv_header, empty_table, excursion_header, no_data_line, run_on, with_tool,
}

test "with --frost, a dew point below freezing is over ice, even in warmer air" with scenarios {
  hex = "01 00 01 00 60 54 80 cc c0"  // (70, -18)
    + "02 00 01 00 80 4f 00 49 c0"  // (30, 10)
    + "03 00 01 00 40 52 00 4d c0"  // (50, 20)
    + "04 00 01 00 00 00 80 cc c0"  // (0, -18)
  (option, first, second) = each(("--frost", "-19.90", "-6.01"), ("", "-22.14", "-6.78"))
  rows = """
    1,1,0,0,70.0,-18.00,{first},0.641,1013.25,no
    2,1,0,0,30.0,10.00,{second},2.269,1013.25,no
    3,1,0,0,50.0,20.00,9.27,7.260,1013.25,no
    4,1,0,0,0.0,-18.00,,0.000,1013.25,

    """
  with_tool(
    () => expect run_on(hex, "--csv {option}") == CommandResult { stdout: csv_header + rows }
  )
}

test "a row is over ice or water by its mean vapor, and not by each pair's" with scenarios {
  hex = "05 00 03 00 80 4f 00 cd 00 7e 00 cd 40 52 00 49 c0"  // (30, -20), (NaN, -20) and (50, 10)
    + "06 00 02 00 00 4d 00 49 80 53 00 4d c0"  // (20, 10) and (60, 20)
  (option, dew_point) = each(("--frost", "-7.43"), ("", "-8.36"))
  rows = """
    5,2,1,0,40.0,-5.00,{dew_point},2.006,1013.25,no
    6,2,0,0,40.0,15.00,4.19,5.101,1013.25,no

    """
  with_tool(() => {
    expect run_on(hex, "--csv {option}") == CommandResult {
      exit_code: 1,
      stdout: csv_header + rows,
      stderr: "frame 1, zone 5: pair 2's humidity is NaN\n",
    }
  })
}

test "the table follows --frost too" with scenarios {
  with_tool(() => {
    write_file("vault", capture_of([frame_of(1, [(70.0, -18.0)])]))
    row = run_command("vault -p 1013.25 --frost").stdout.lines()[2]
    expect row.words().list().join(" ") == "1 1 0 0 70.0 -18.00 -19.90 0.641 1013.25 no"
  })
}

test "with --frost, the margins, excursions, verdict and exit code follow" with scenarios {
  // The pairs are (40, -18), (70, -18), (75, -18) and (40, -18).
  hex = "01 00 04 00 00 51 80 cc 60 54 80 cc b0 54 80 cc 00 51 80 cc c0"
  row = "1,4,0,0,56.3,-18.00,-22.16,0.515,1013.25,no,40.0,75.0,-18.00,-18.00,1.18,1,fail\n"
  with_tool(() => {
    expect run_on(hex, "--csv --frost", limits: "*,,,,,3")
      == CommandResult { exit_code: 4, stdout: checked_header + row }
    expect run_on(hex, "--csv --frost --excursions", limits: "*,,,,,3") == CommandResult {
      exit_code: 4,
      stdout: excursion_header + "1,dew_margin_min,1,2,3,2,1.18\n",
    }

    over_water = run_on(hex, "--csv", limits: "*,,,,,3")
    expect over_water.exit_code == 0 and over_water.stdout.ends_with(",3.35,0,pass\n")
  })
}

test "both tables show a margin that only --frost breaks" with scenarios {
  hex = "01 00 01 00 60 54 80 cc c0"  // (70, -18)
  zones = """
    zone   used  unused  clamped  humidity    temp  dew point  ratio  pressure  dew point  humidity  humidity    temp     temp  dew margin  excursions  verdict
          pairs   pairs    pairs         %      °C         °C   g/kg       hPa     capped     low %    high %  low °C  high °C      low °C
       1      1       0        0      70.0  -18.00     -19.90  0.641   1013.25         no      70.0      70.0  -18.00   -18.00        1.90           1     fail

    """
  excursions = """
    zone           limit  frame  first  last  pairs  worst
       1  dew_margin_min      1      1     1      1   1.90

    """
  with_tool(() => {
    expect run_on(hex, "--frost", limits: "*,,,,,3")
      == CommandResult { exit_code: 4, stdout: zones }
    expect run_on(hex, "--frost --excursions", limits: "*,,,,,3")
      == CommandResult { exit_code: 4, stdout: excursions }
  })
}

test "a frost point above the air's temperature is capped, and leaves no margin" with scenarios {
  // The pair is (90, -18), whose frost point is -17.25.
  row = "1,1,0,0,90.0,-18.00,-18.00,0.824,1013.25,yes,90.0,90.0,-18.00,-18.00,0.00,1,fail\n"
  with_tool(() => {
    expect run_on("01 00 01 00 a0 55 80 cc c0", "--csv --frost", limits: "*,,,,,0.01")
      == CommandResult { exit_code: 4, stdout: checked_header + row }
  })
}

test "--frost changes no heading, and needs no other option" with scenarios {
  with_tool(() => {
    expect run_on("", "--csv --frost") == CommandResult { stdout: csv_header }
    expect run_command("--frost - --pressure 1013.25") == CommandResult { stdout: empty_table }
    expect run_on("", "--csv --frost", limits: "7,,,-22,-16,3") == CommandResult {
      exit_code: 4,
      stdout: checked_header + "7,0,0,0,,,,,1013.25,,,,,,,0,no_data\n",
    }

    expect run_on("", "--csv --frost --excursions", limits: "7,,,-22,-16,3")
      == CommandResult { exit_code: 4, stdout: excursion_header, stderr: no_data_line(7) }
  })
}
