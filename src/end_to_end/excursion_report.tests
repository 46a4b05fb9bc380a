// The rows that --excursions prints.
import server/scenarios { CommandResult }
import ./runs { eventful_day, eventful_problems, excursion_header, run_on, with_tool }

test "there's a row for each excursion that outlasts the grace" with scenarios {
  (grace, rows) = each(
    (
      "",
      "1,humidity_max,1,2,5,3,82.0\n1,temperature_max,3,4,4,1,23.00\n1,humidity_min,5,7,7,1,30.0\n",
    ),
    ("--grace 1", "1,humidity_max,1,2,5,3,82.0\n"),
    ("--grace 2", "1,humidity_max,1,2,5,3,82.0\n"),
  )
  with_tool(() => {
    expect run_on(eventful_day, "--csv --excursions {grace}", limits: "*,40,60,16,22,")
      == CommandResult { exit_code: 4, stdout: excursion_header + rows, stderr: eventful_problems }
  })
}

test "dry air ends an excursion of the dew margin, and ties go by column" with scenarios {
  // The pairs are (90, 15), (95, 15), (104, 15), (0, 15) and (100, 26).
  hex = "03 00 05 00 a0 55 80 4b f0 55 80 4b 80 56 80 4b 00 00 80 4b 40 56 80 4e c0"
  rows = """
    3,dew_margin_min,1,2,3,2,0.00
    3,temperature_max,1,5,5,1,26.00
    3,dew_margin_min,1,5,5,1,0.00

    """
  with_tool(() => {
    expect run_on(hex, "--csv --excursions", limits: "*,40,60,16,22,\n3,,100,,25,1")
      == CommandResult { exit_code: 4, stdout: excursion_header + rows }
  })
}

test "the table is in order of zone, and as wide as its cells" with scenarios {
  hex = "ff ff 01 00 60 54 00 cd c0"  // Zone 65535 sends (70, -20).
    + "02 00 01 00 40 56 00 4d c0"  // Zone 2 sends (100, 20).
  table_text = """
     zone            limit  frame  first  last  pairs   worst
        2     humidity_max      2      1     1      1   100.0
    65535  temperature_min      1      1     1      1  -20.00

    """
  with_tool(() => {
    expect run_on(hex, "--excursions", limits: "*,,70,0,,")
      == CommandResult { exit_code: 4, stdout: table_text }
  })
}
