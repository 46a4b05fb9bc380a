# Notes

## Open questions about the spec
None.

## Rules that must always hold
1. A reading is bad if it's NaN or infinite, a humidity that rounds to outside -10 to 120%, or a
   temperature that rounds to outside -80 to 100 °C. Neither reading of its pair is ever used in any
   result, including a low, a high or a worst value.
2. Every bad reading of an accepted frame is listed, with its frame and zone. Every pair that has no
   bad reading is used once, and only for its own zone.
3. A frame whose count disagrees with its length is rejected whole, and never partly read.
4. Every reported relative humidity lies between 0 and 100 inclusive, after rounding.
5. A reported dew point is never above the temperature it came from, which is its row's mean. The
   row says `yes` under "dew point capped" exactly when that cap lowered it.
6. No result is ever given for a pressure outside 300 to 1200 hPa.
7. Only `--frost` takes a dew point over ice, and it never changes one that's above 0 °C. Nor does
   it change a count of used, unused or clamped pairs, a humidity, a temperature, a humidity ratio
   or the list of problems.
8. With no grace, a used pair counts in exactly one excursion for each limit that it breaks, and in
   no other.
9. A temperature that's sent as the half float nearest to a limit never breaks that limit.
10. A zone says `pass` only if it has a used pair, nothing was listed under it, and no excursion
    outlasted the grace.
11. With `--limits`, exit 0 or 1 means that at least one zone has a verdict, and none is `fail` or
    `no_data`. Exit 4 always has its reason printed: a verdict, an excursion or a line on standard
    error.
12. Without `--excursions`, memory doesn't grow with the capture.

## Other rules

### Frames and problems
- Frames are numbered from 1 in the order of the capture, rejected ones included, and so are the
  pairs of a frame. An end byte with nothing before it isn't a frame.
- A frame is also rejected if it has a broken escape, or if the capture stops before its end byte.
- A rejected frame is listed once, under the zone in its first two bytes. Its readings get no lines,
  even if they're NaN.
- Each bad reading gets its own line, which gives it as it was sent, not rounded. Its pair counts as
  unused, and never as clamped.

### Rows
- Rows are in order of zone. A zone that the limits file doesn't name has one just when a frame of
  its was accepted.
- Every used pair has the same weight in its zone's means, and halves round away from zero.
- A capped dew point isn't listed as a problem, and doesn't change the exit code.
- With `--frost`, a row chooses between ice and water by its zone's mean vapor pressure, and a dew
  margin by its pair's own.
- A result that doesn't exist is `-` in the table and empty in CSV. That's every result of a zone
  with no used pair. It's also the dew point, its mark and the lowest dew margin of a zone whose
  used humidities are all 0, and the humidity ratio of one whose mean vapor pressure reaches the
  stated air pressure.

### Options and the limits file
- If an option or the limits file is wrong, the capture isn't read. The message names an option
  that's given twice, and a pressure that isn't a number gets the same one as a pressure that's out
  of range.
- A line of the limits file is blank if all its cells are empty, as in `,,,,,`, which is how a
  spreadsheet saves an empty row. Blank lines are skipped, even above the headings, but they count
  toward the `line N` of a message. Only the first wrong line is reported.
- Every other line has just six cells. A zone is digits, from 0 to 65535, so `07` repeats `7`. A
  limit is digits, perhaps with `-` before them and a point and one or two digits after. So `+5`,
  `.5`, `5.`, `5.000`, `1e1`, `5%` and a cell with spaces are all refused.
- A limit isn't rounded, so a humidity of 55.6 breaks a maximum of 55.55, and one of 55.5 doesn't.

### When reading or writing fails
- A file that's still growing is read as far as it went when it was opened. If it shrinks, or a read
  fails, there are no results, though some problems may have been listed.
- If the list of problems can't be written, there are no results either.
- A line that gives a reason for exit 4 is written after the results, and only if they were. If it
  can't be written, the exit is 3. Exits 2, 3 and 141 outrank 4.
