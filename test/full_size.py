#!/usr/bin/env python3
"""Runs the built program, $PROGRAM, on a whole day's capture and at the limits of the format."""
import os
import struct
import subprocess


def frame(zone, pairs):
    body = struct.pack("<HH", zone, len(pairs)) + b"".join(struct.pack("<ee", *p) for p in pairs)
    return body.replace(b"\xdb", b"\xdb\xdd").replace(b"\xc0", b"\xdb\xdc") + b"\xc0"


def run(capture, exit_code, *options):
    """Returns the rows of results and the lines of problems, which a file and a pipe both give."""
    with open("capture", "wb") as file:
        file.write(capture)
    outputs = []
    for source, piped in (("capture", b""), ("-", capture)):
        command = [os.environ["PROGRAM"], source, "--pressure", "1013.25", "--csv", *options]
        done = subprocess.run(command, input=piped, capture_output=True, timeout=50)
        assert done.returncode == exit_code, (source, done.returncode, done.stderr[:500])
        outputs.append((done.stdout.decode().splitlines()[1:], done.stderr.decode().splitlines()))
    from_file, from_pipe = outputs
    assert from_file == from_pipe
    return from_file


# A day of 250 zones, which each send 60 pairs once a minute.
minute = b"".join(frame(zone, [(40, 30), (95, 15)] * 30) for zone in range(250))
rows, problems = run(minute * 1440, 0)
assert rows == [f"{zone},86400,0,0,67.5,22.50,14.57,10.353,1013.25,no" for zone in range(250)]
assert problems == []

# Every zone there can be.
rows, _ = run(b"".join(frame(zone, [(50, 20)]) for zone in reversed(range(65536))), 0)
assert rows == [f"{zone},1,0,0,50.0,20.00,9.27,7.260,1013.25,no" for zone in range(65536)]

# The largest frame, in which every byte of a reading is escaped, and then one with a byte too many.
(escaped,) = struct.unpack("<e", b"\xc0\xc0")
largest = frame(1, [(escaped, escaped)] * 65535)
rows, problems = run(largest + largest[:-1] + b"\x00\xc0", 1)
assert rows == ["1,65535,0,65535,0.0,-2.38,,0.000,1013.25,"]
assert problems == ["frame 2, zone 1: rejected, as it's longer than any count allows"]

# A sensor that sends nothing but NaN all day has every reading listed.
nan = float("nan")
rows, problems = run(frame(9, [(nan, nan)] * 60) * 1440, 1)
assert rows == ["9,0,86400,0,,,,,1013.25,"]
assert problems == [
    f"frame {number}, zone 9: pair {pair}'s {quantity} is NaN"
    for number in range(1, 1441)
    for pair in range(1, 61)
    for quantity in ("humidity", "temperature")
]

# An archive's sensor sends an error code for six hours, which is listed and changes no result.
rows, problems = run(frame(3, [(6552, 20)] * 60) * 360 + frame(3, [(50, 20)] * 60) * 1080, 1)
assert rows == ["3,64800,21600,0,50.0,20.00,9.27,7.260,1013.25,no"]
assert problems == [
    f"frame {number}, zone 3: pair {pair}'s humidity is 6552%, outside -10 to 120"
    for number in range(1, 361)
    for pair in range(1, 61)
]

# A file that isn't a capture at all.
rows, problems = run(bytes(20_000_000), 1)
assert (rows, problems) == ([], ["frame 1, zone 0: rejected, as the capture ends inside it"])

# A day of 250 zones with limits. Each is too damp from half past every hour, for half a minute.
with open("limits", "w") as file:
    file.write("zone,humidity_min,humidity_max,temperature_min,temperature_max,dew_margin_min\n")
    file.write("*,40,60,16,22,2\n")
steady = b"".join(frame(zone, [(50, 20)] * 60) for zone in range(250))
damp = b"".join(frame(zone, [(82, 20)] * 30 + [(50, 20)] * 30) for zone in range(250))
day = (steady * 30 + damp + steady * 29) * 24
rows, problems = run(day, 4, "--limits", "limits")
assert [row.split(",", 10)[10] for row in rows] == ["50.0,82.0,20.00,20.00,3.16,24,fail"] * 250
assert problems == []
rows, _ = run(day, 4, "--limits", "limits", "--excursions", "--grace", "29")
assert rows == [
    f"{zone},humidity_max,{250 * minute + zone + 1},{60 * minute + 1},{60 * minute + 30},30,82.0"
    for zone in range(250)
    for minute in range(30, 1440, 60)
]

# A sensor that swings between two limits all day has an excursion for every pair.
rows, _ = run(frame(5, [(61, 20), (39, 20)] * 30) * 1440, 4, "--limits", "limits", "--excursions")
assert rows == [
    f"5,humidity_{name},{at // 60 + 1},{at + 1},{at + 1},1,{worst}"
    for at, (name, worst) in enumerate([("max", "61.0"), ("min", "39.0")] * 43200)
]

# The limits name every zone there can be, and none sends anything.
with open("limits", "a") as file:
    file.writelines(f"{zone},40,,,,\n" for zone in reversed(range(65536)))
rows, _ = run(b"", 4, "--limits", "limits")
assert rows == [f"{zone},0,0,0,,,,,1013.25,,,,,,,0,no_data" for zone in range(65536)]
rows, lines = run(b"", 4, "--limits", "limits", "--excursions")
assert rows == []
assert lines == [f"zone {zone}: no_data, as it has no used pair" for zone in range(65536)]

# A day of 250 cold vaults. Each is near frost from half past every hour, for half a minute, but
# never near dew.
with open("limits", "w") as file:
    file.write("zone,humidity_min,humidity_max,temperature_min,temperature_max,dew_margin_min\n")
    file.write("*,,,-22,-16,3\n")
steady = b"".join(frame(zone, [(40, -18)] * 60) for zone in range(250))
damp = b"".join(frame(zone, [(70, -18)] * 30 + [(40, -18)] * 30) for zone in range(250))
rows, problems = run((steady * 30 + damp + steady * 29) * 24, 4, "--limits", "limits", "--frost")
assert rows == [
    f"{zone},86400,0,0,40.3,-18.00,-25.54,0.368,1013.25,no,40.0,70.0,-18.00,-18.00,1.90,24,fail"
    for zone in range(250)
]
assert problems == []
