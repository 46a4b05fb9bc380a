# Notes

## Open questions about the spec
- **What is a zone's dew point over a whole day?** Here it's the dew point of the zone's mean vapor
  pressure, and "the temperature it came from" is the zone's mean temperature. In a humid zone whose
  temperature swings, the first can come out above the second. The mean temperature is then reported
  as the dew point, with no mark, and no longer agrees with the humidity ratio. Readings of 85% at
  5 °C and at 35 °C give a dew point of 20.00 °C, beside a ratio that stands for 22.7 °C. The
  alternatives are to mark such a row, or to report the mean of the pairs' own dew points.
- **Should a humidity far outside 0–100 be used?** The spec says to clamp, so even 6000% is used, as
  100%, and -999% as 0%. The report counts each zone's clamped readings, so that such a sensor still
  shows, but they aren't listed and the exit code stays 0. The alternative is to list them and leave
  them out, beyond some margin.
- **Which finite temperatures can't be used?** The spec gives no range, but a vapor pressure formula
  has one. A temperature that rounds to below -80 °C or above 100 °C is listed and left out.
- **Should frames have a checksum?** The spec names none, so they don't. Damage is noticed only if
  it breaks an escape or makes the count and the length disagree, so a flipped bit in a zone or a
  reading can go unnoticed. So can a gap that joins the start of one frame to the end of another,
  which gives one zone the other's readings.
- **Should frames have to begin with an end byte too?** It's allowed, and README.md advises it.
  Without one, a frame that's cut short takes the next with it, whose zone is then never listed.
- **Should an unlikely air pressure be refused?** The spec gives no range, so any finite number above
  0 is used. A pressure in pascals (101325) or inches of mercury (29.92) gives ratios that are 100
  times too low or over 30 times too high, with no warning.
- **Is a NaN inside a rejected frame listed?** "Always listed" meets "never partly read" there. The
  frame is listed once, and its readings aren't looked at.

## Rules that must always hold
1. A NaN or infinite reading is never used in any result.
2. Every reading that can't be used is listed, with its frame and zone.
3. Every reported relative humidity lies between 0 and 100 inclusive, after rounding.
4. A reported dew point is never above the temperature it came from.
5. A frame whose count disagrees with its length is rejected whole, and never partly read.
6. Every usable pair of readings in a sound frame counts once, and only for its own zone.

## Other rules
- If either reading of a pair is bad, the whole pair is left out. Each bad reading gets a line.
- Frames are numbered from 1 in the order of the capture, rejected ones included, and so are the
  pairs of a frame. An end byte with nothing before it isn't a frame.
- A frame is also rejected if it has a broken escape, or if the capture stops before its end byte.
- A rejected frame is listed under the zone in its first two bytes, which may be damaged too.
- A zone has a row if any frame of its was accepted, and rows are in order of zone.
- Every used pair has the same weight in its zone's means, and halves round away from zero.
- A result that doesn't exist is `-` in the table and empty in CSV. That's every result of a zone
  with no used pair, the dew point of one whose humidities are all 0, and the humidity ratio of one
  whose mean vapor pressure reaches the stated air pressure.
- A file that's still growing is read as far as it went when it was opened. If it shrinks, or a read
  fails, there are no results, though some problems may have been listed.
- If the list of problems can't be written, there are no results either.
- Below 0 °C, humidity and dew point are still over liquid water, and not over ice.
