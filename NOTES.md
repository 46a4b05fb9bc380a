# Notes

## Open questions about the spec
None.

## Rules that must always hold
1. A NaN or infinite reading is never used in any result.
2. Every reading that can't be used is listed, with its frame and zone.
3. Every reported relative humidity lies between 0 and 100 inclusive, after rounding.
4. A reported dew point is never above the temperature it came from.
5. A frame whose count disagrees with its length is rejected whole, and never partly read.
6. Every usable pair of readings in a sound frame counts once, and only for its own zone.
7. A humidity that rounds to outside -10 to 120 is never used in any result, and in an accepted
   frame it's always listed.
8. A row says `yes` under "dew point capped" exactly when the cap lowered its dew point.
9. No result is ever given for a pressure outside 300 to 1200 hPa.
10. A zone says `pass` only if it has a used pair, nothing was listed under it, and no excursion
    outlasted the grace.
11. With no grace, a used pair counts in exactly one excursion for each limit that it breaks, and in
    no other.
12. An unused pair never affects a low, a high or a worst value.
13. Without `--excursions`, memory doesn't grow with the capture.
14. `--frost` never changes a count of used, unused or clamped pairs, a humidity, a temperature, a
    humidity ratio or the list of problems.
15. A dew point above 0 °C is the same with `--frost` as without it.
16. Without `--frost`, no answer is taken over ice.
17. With `--limits`, exit 0 or 1 means that at least one zone has a verdict, and none is `fail` or
    `no_data`.
18. A temperature that's sent as the half float nearest to a limit never breaks that limit.
19. Exit 4 always has its reason printed: a verdict, an excursion or a line on standard error.

## Other rules
- A reading is bad if it's NaN or infinite, a humidity that rounds to outside -10 to 120%, or a
  temperature that rounds to outside -80 to 100 °C. Its line gives it as it was sent, not rounded.
- If either reading of a pair is bad, the whole pair is left out. Each bad reading gets a line. The
  pair counts as unused, and never as clamped.
- Frames are numbered from 1 in the order of the capture, rejected ones included, and so are the
  pairs of a frame. An end byte with nothing before it isn't a frame.
- A frame is also rejected if it has a broken escape, or if the capture stops before its end byte.
- A rejected frame is listed under the zone in its first two bytes, which may be damaged too. It's
  listed once, and its readings get no lines, even if they're NaN.
- A zone has a row if any frame of its was accepted, or if the limits file names it. `*` names no
  zone, so one that sent only rejected frames has no row or verdict by it. Rows are in order of
  zone.
- Every used pair has the same weight in its zone's means, and halves round away from zero.
- The temperature that a dew point came from is the row's mean temperature. A row is capped if the
  dew point of its mean vapor, rounded to 0.01 °C, is above that, and not if it's equal. A capped
  row isn't listed, and doesn't change the exit code.
- A result that doesn't exist is `-` in the table and empty in CSV. That's every result of a zone
  with no used pair, the dew point and its mark for one whose humidities are all 0, and the humidity
  ratio of one whose mean vapor pressure reaches the stated air pressure.
- A pressure outside 300 to 1200 hPa is a wrong option, and the capture isn't read. One that
  isn't a number gets the same message.
- An option that's refused for being given twice is named, and the capture isn't read. `--csv`,
  `--frost` and `--excursions` may be repeated.
- A file that's still growing is read as far as it went when it was opened. If it shrinks, or a read
  fails, there are no results, though some problems may have been listed.
- If the list of problems can't be written, there are no results either.
- A line that gives a reason for exit 4 is written after the results, and only if they were. If it
  can't be written, the exit is 3.
- Humidities and vapor pressures are always over liquid water, even below 0 °C. So is a dew point,
  unless `--frost` is given and the vapor pressure is below 6.1121 hPa. Then it's over ice, by
  Buck's equation, whatever the air's temperature.
- A row chooses between ice and water by its zone's mean vapor pressure, and a pair's dew margin by
  that pair's own. A dew point over ice is rounded, capped and marked like any other.
- A line of the limits file is blank if all its cells are empty, as in `,,,,,`, which is how a
  spreadsheet saves an empty row. Blank lines are skipped, even above the headings, but they count
  toward the `line N` of a message. Only the first wrong line is reported.
- Every other line has just six cells. A zone is digits, from 0 to 65535, so `07` repeats `7`. A
  limit is digits, perhaps with `-` before them and a point and one or two digits after. So `+5`,
  `.5`, `5.`, `5.000`, `1e1`, `5%` and a cell with spaces are all refused.
- The limits file is read before the capture, and if it's wrong, the capture isn't read.
- A limit isn't rounded, so a humidity of 55.6 breaks a maximum of 55.55, and one of 55.5 doesn't.
- A dew margin is never below 0.00, even with `--frost`.
- A zone whose used humidities are all 0 has no lowest dew margin.
- The exit code is the same with `--excursions` as without it. Exits 2, 3 and 141 outrank 4.
