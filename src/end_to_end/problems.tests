// The readings and frames that are listed, and what's left in the rows.
import server/scenarios { CommandResult, run_command }
import /src/captures { capture_of, frame_of }
import ./runs { csv_header, run_on, with_tool }

test "problems are listed in order, and the rest is still reported" with scenarios {
  capture = capture_of([
    frame_of(0xdbc0, [(F32.nan(), 35.0), (100.5, -2.0)]),  // The zone and the -2 need escapes.
    frame_of(4, [(10.0, 10.0), (10.0, 10.0)])[..8],
    frame_of(4, [(50.0, 20.0), (90.0, F32.infinity())]),
  ]) + frame_of(4, [(10.0, 10.0)])

  with_tool(() => {
    expect run_command("- --pressure 800 --csv", input: capture) == CommandResult {
      exit_code: 1,
      stdout: csv_header
        + "4,1,1,0,50.0,20.00,9.27,9.224,800,no\n56256,1,1,1,100.0,-2.00,-2.00,4.132,800,no\n",
      stderr: """
        frame 1, zone 56256: pair 1's humidity is NaN
        frame 2, zone 4: rejected, as a count of 2 needs 12 bytes but it has 8
        frame 3, zone 4: pair 2's temperature is +infinity
        frame 4, zone 4: rejected, as the capture ends inside it

        """,
    }
  })
}

test "a sensor's error codes are listed and left out" with scenarios {
  with_tool(() => {
    // The pairs are (50, 20), (-999, 20) and (6552, NaN).
    expect run_on("01 00 03 00 40 52 00 4d ce e3 00 4d 66 6e 00 7e c0", "--csv") == CommandResult {
      exit_code: 1,
      stdout: csv_header + "1,1,2,0,50.0,20.00,9.27,7.260,1013.25,no\n",
      stderr: """
        frame 1, zone 1: pair 2's humidity is -999%, outside -10 to 120
        frame 1, zone 1: pair 3's humidity is 6552%, outside -10 to 120
        frame 1, zone 1: pair 3's temperature is NaN

        """,
    }
  })
}

test "a humidity is clamped as far as -10 and 120, after rounding" with scenarios {
  with_tool(() => {
    // The humidities are 120, 120.0625, -10.046875 and -10.0625.
    result = run_on("02 00 04 00 80 57 00 4d 81 57 00 4d 06 c9 00 4d 08 c9 00 4d c0", "--csv")
    expect result == CommandResult {
      exit_code: 1,
      stdout: csv_header + "2,2,2,2,50.0,20.00,9.27,7.260,1013.25,no\n",
      stderr: """
        frame 1, zone 2: pair 2's humidity is 120.0625%, outside -10 to 120
        frame 1, zone 2: pair 4's humidity is -10.0625%, outside -10 to 120

        """,
    }
  })
}

test "a zone with only an absurd humidity has no results" with scenarios {
  with_tool(() => {
    // Zone 1 has (-5, 20), and zone 2 has (200, 20).
    expect run_on("01 00 01 00 00 c5 00 4d c0 02 00 01 00 40 5a 00 4d c0", "--csv")
      == CommandResult {
        exit_code: 1,
        stdout: csv_header + "1,1,0,1,0.0,20.00,,0.000,1013.25,\n2,0,1,0,,,,,1013.25,\n",
        stderr: "frame 2, zone 2: pair 1's humidity is 200%, outside -10 to 120\n",
      }
  })
}

test "text that's given as a capture is one frame that never ends" with scenarios {
  with_tool(() => {
    expect run_command("- --pressure 1013.25 --csv", input: "hello") == CommandResult {
      exit_code: 1,
      stdout: csv_header,
      stderr: "frame 1, zone 25960: rejected, as the capture ends inside it\n",
    }
  })
}
