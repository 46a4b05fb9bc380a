// A capture that can't be read to its end, and output that can't be written.
import sim
import server/scenarios { CommandResult, run_command, start_command, write_file }
import /src/captures { capture_of, frame_of }
import ./runs { csv_header, limit_headings, with_tool }

test "a capture that can't be read gives no results" with scenarios {
  options = each("", "--csv --limits limits")
  with_tool(() => {
    write_file("limits", "{limit_headings}\n1,40,60,,,\n")
    expect run_command("x -p 1000 {options}")
      == CommandResult { exit_code: 2, stderr: "dewlog: \"x\": no such file or folder\n" }
  })
}

test "standard input that fails partway gives no results" with scenarios {
  with_tool(() => {
    process = start_command("- -p 1000")

    // The tool is in its first read after this wait, so it's the second that fails.
    scenarios.wait(1s)
    Stdin.read_into.answer_next(:failed(:other))
    process.type_bytes(capture_of([frame_of(4, [(50.0, 20.0), (F32.nan(), 20.0)])]))
    expect process.wait_for_exit(1m) == 2
    expect process.stdout() == ""
    expect process.stderr().lines() == [
      "frame 1, zone 4: pair 2's humidity is NaN",
      "dewlog: \"standard input\": the system reported an error",
    ]
  })
}

test "a file that's emptied while it's read never gives results for a part of it" with scenarios {
  with_tool(() => {
    // This takes three reads.
    write_file("day", capture_of(List.filled(2000, frame_of(4, [(50.0, 20.0)]))))
    operation = each(1..=10)
    (result, emptied) = sim.pause_at_file_operation(
      operation,
      1m,
      () => run_command("day -p 800 --csv"),
      _ => write_file("day", ""),
    )

    if operation == 10 { expect emptied is none }  // So no operation was left out.
    expect [
      CommandResult { stdout: csv_header },
      CommandResult { exit_code: 2, stderr: "dewlog: \"day\": it's busy\n" },
      CommandResult { stdout: csv_header + "4,2000,0,0,50.0,20.00,9.27,9.224,800,no\n" },
    ].has(result)
  })
}

test "a reader that goes away ends the tool with 141" with scenarios {
  with_tool(() => {
    process = start_command("day -p 1000")
    process.close_output()
    expect process.wait_for_exit(1m) == 141
  })
}
