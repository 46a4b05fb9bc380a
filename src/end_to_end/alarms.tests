// The lines on standard error that give a reason for exit 4.
import server/scenarios { CommandResult }
import ./runs { checked_header, excursion_header, no_data_line, run_on, unchecked_line, with_tool }

test "an empty capture isn't a clean day" with scenarios {
  with_tool(() => {
    expect run_on("", "--csv", limits: "*,40,60,,,")
      == CommandResult { exit_code: 4, stdout: checked_header, stderr: unchecked_line }
  })
}

test "limits with only their headings check nothing" with scenarios {
  row = "1,1,0,0,95.0,20.00,19.17,13.941,1013.25,no,95.0,95.0,20.00,20.00,0.83,,\n"
  with_tool(() => {
    expect run_on("01 00 01 00 f0 55 00 4d c0", "--csv", limits: "")  // (95, 20)
      == CommandResult { exit_code: 4, stdout: checked_header + row, stderr: unchecked_line }
  })
}

test "with no zone checked, the excursions' report has only its headings" with scenarios {
  with_tool(() => {
    expect run_on("", "--csv --excursions --grace 5", limits: "*,50,50,-80,100,0.01")
      == CommandResult { exit_code: 4, stdout: excursion_header, stderr: unchecked_line }
  })
}

test "either report says after the problems that no zone was checked" with scenarios {
  hex = "01 00 01 00 f0 55 00 4d c0"  // (95, 20)
    + "02 00 02 00 40 52 00 4d c0"  // a wrong count
  row = "1,1,0,0,95.0,20.00,19.17,13.941,1013.25,no,95.0,95.0,20.00,20.00,0.83,,\n"
  problem = "frame 2, zone 2: rejected, as a count of 2 needs 12 bytes but it has 8\n"
  (option, stdout) = each(("", checked_header + row), ("--excursions", Text(excursion_header)))
  with_tool(() => {
    expect run_on(hex, "--csv {option}", limits: "1,,,,,\n*,40,60,,,")
      == CommandResult { exit_code: 4, stdout, stderr: problem + unchecked_line }
  })
}

test "no_data gives 4, though the table of excursions has only its headings" with scenarios {
  with_tool(() => {
    expect run_on("", "--excursions", limits: "1,40,,,,") == CommandResult {
      exit_code: 4,
      stdout: "zone  limit  frame  first  last  pairs  worst\n",
      stderr: no_data_line(1),
    }
  })
}

test "--excursions names a silent zone on standard error" with scenarios {
  with_tool(() => {
    expect run_on(
      "01 00 01 00 40 52 00 4d c0",
      "--csv --excursions",
      limits: "1,40,60,,,\n2,40,60,,,",
    ) == CommandResult { exit_code: 4, stdout: excursion_header, stderr: no_data_line(2) }
    expect run_on("", "--csv --excursions", limits: "2,50,50,-80,100,0.01")
      == CommandResult { exit_code: 4, stdout: excursion_header, stderr: no_data_line(2) }
  })
}

test "only --excursions names zones with no data, in order after the problems" with scenarios {
  hex = "01 00 01 00 40 52 00 4d c0"  // (50, 20)
    + "03 00 01 00 00 7e 00 4d c0"  // (NaN, 20)
  lines = "*,40,60,,,\n2,40,60,,,\n4,,,,,"
  problem = "frame 2, zone 3: pair 1's humidity is NaN\n"
  with_tool(() => {
    expect run_on(hex, "--csv --excursions", limits: lines) == CommandResult {
      exit_code: 4,
      stdout: excursion_header,
      stderr: problem + no_data_line(2) + no_data_line(3),
    }

    rows = run_on(hex, "--csv", limits: lines)
    expect rows.exit_code == 4 and rows.stderr == problem
  })
}
