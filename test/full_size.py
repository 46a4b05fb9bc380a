#!/usr/bin/env python3
"""Runs the built program, $PROGRAM, on a whole day's capture and at the limits of the format."""
import os
import struct
import subprocess


def frame(zone, pairs):
    body = struct.pack("<HH", zone, len(pairs)) + b"".join(struct.pack("<ee", *p) for p in pairs)
    return body.replace(b"\xdb", b"\xdb\xdd").replace(b"\xc0", b"\xdb\xdc") + b"\xc0"


def run(capture, exit_code):
    """Returns the rows of results and the lines of problems, which a file and a pipe both give."""
    with open("capture", "wb") as file:
        file.write(capture)
    outputs = []
    for source, piped in (("capture", b""), ("-", capture)):
        command = [os.environ["PROGRAM"], source, "--pressure", "1013.25", "--csv"]
        done = subprocess.run(command, input=piped, capture_output=True, timeout=50)
        assert done.returncode == exit_code, (source, done.returncode, done.stderr[:500])
        outputs.append((done.stdout.decode().splitlines()[1:], done.stderr.decode().splitlines()))
    from_file, from_pipe = outputs
    assert from_file == from_pipe
    return from_file


# A day of 250 zones, which each send 60 pairs once a minute.
minute = b"".join(frame(zone, [(40, 30), (95, 15)] * 30) for zone in range(250))
rows, problems = run(minute * 1440, 0)
assert rows == [f"{zone},86400,0,0,67.5,22.50,14.57,10.353,1013.25,no" for zone in range(250)]
assert problems == []

# Every zone there can be.
rows, _ = run(b"".join(frame(zone, [(50, 20)]) for zone in reversed(range(65536))), 0)
assert rows == [f"{zone},1,0,0,50.0,20.00,9.27,7.260,1013.25,no" for zone in range(65536)]

# The largest frame, in which every byte of a reading is escaped, and then one with a byte too many.
(escaped,) = struct.unpack("<e", b"\xc0\xc0")
largest = frame(1, [(escaped, escaped)] * 65535)
rows, problems = run(largest + largest[:-1] + b"\x00\xc0", 1)
assert rows == ["1,65535,0,65535,0.0,-2.38,,0.000,1013.25,"]
assert problems == ["frame 2, zone 1: rejected, as it's longer than any count allows"]

# A sensor that sends nothing but NaN all day has every reading listed.
nan = float("nan")
rows, problems = run(frame(9, [(nan, nan)] * 60) * 1440, 1)
assert rows == ["9,0,86400,0,,,,,1013.25,"]
assert problems == [
    f"frame {number}, zone 9: pair {pair}'s {quantity} is NaN"
    for number in range(1, 1441)
    for pair in range(1, 61)
    for quantity in ("humidity", "temperature")
]

# An archive's sensor sends an error code for six hours, which is listed and changes no result.
rows, problems = run(frame(3, [(6552, 20)] * 60) * 360 + frame(3, [(50, 20)] * 60) * 1080, 1)
assert rows == ["3,64800,21600,0,50.0,20.00,9.27,7.260,1013.25,no"]
assert problems == [
    f"frame {number}, zone 3: pair {pair}'s humidity is 6552%, outside -10 to 120"
    for number in range(1, 361)
    for pair in range(1, 61)
]

# A file that isn't a capture at all.
rows, problems = run(bytes(20_000_000), 1)
assert (rows, problems) == ([], ["frame 1, zone 0: rejected, as the capture ends inside it"])
