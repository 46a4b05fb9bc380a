# dewlog
Reads a day's capture of binary frames from humidity sensors, and reports each zone's dew point and
humidity ratio at the air pressure that you state. Readings and frames that can't be used are listed
with their frame and zone, so that a failing sensor can be found. It can also check each zone
against its limits, and list its excursions.

## Running it
Build it with `stet build -o tmp/dewlog`. This makes a capture of two frames, and reads it:

    $ printf '\007\000\001\000\100\122\000\115\300' > tmp/day.bin
    $ printf '\010\000\002\000\000\176\000\115\000\125\200\117\300' >> tmp/day.bin
    $ tmp/dewlog tmp/day.bin --pressure 1013.25
    frame 2, zone 8: pair 1's humidity is NaN
    zone   used  unused  clamped  humidity   temp  dew point   ratio  pressure  dew point
          pairs   pairs    pairs         %     °C         °C    g/kg       hPa     capped
       7      1       0        0      50.0  20.00       9.27   7.260   1013.25         no
       8      1       1        0      80.0  30.00      26.17  21.569   1013.25         no

The pressure is the one where the sensors are, not at sea level, and has to be from 300 to 1200 hPa.
That catches one in pascals or inches of mercury. But a pressure in millimeters of mercury, such as
760, can't be told from a real one, and gives ratios that are about a third too high.

Add `--csv` to get lines for a spreadsheet. Give `-` as the capture to read standard input. Giving
`--pressure` (or `-p`), `--limits` or `--grace` twice is a wrong option, even with the same value.

The results go to standard output, and the list of problems to standard error. The exit code is 0 if
everything was used, 1 if something was listed, 2 if the options are wrong or the capture can't be
read, and 3 if output was lost. With limits, 4 replaces 0 or 1 if any zone's verdict is `fail` or
`no_data`, or if no zone has a verdict. It's 141 if the reader of the results goes away, as after
`| head`.

Each humidity is rounded to 0.1%, and each temperature to 0.01 °C. A humidity from -10 to 120 is
then clamped to 0–100, since sound sensors overshoot. One outside that is listed and its pair is
left out, as is a temperature outside -80 to 100 °C.

A row has the means of the pairs that were used. Its dew point and its humidity ratio (grams of
water for each kilogram of dry air) come from the zone's mean vapor pressure, by Arden Buck's
equation over liquid water (but see `--frost` below). If that dew point, rounded to 0.01 °C, is
above the mean temperature, the row shows the mean temperature in its place, and says `yes` under
"dew point capped" (`dew_point_capped` in CSV). The ratio is left as it is. NOTES.md has the finer
rules.

A day of 250 zones at one pair a second is 21.6 million pairs. That takes about 0.3 s in frames of
60 pairs, and 0.9 s in frames of one. The capture is read a piece at a time, so it can be any size.

## Cold vaults
Use `--frost` for a vault that's kept below freezing, or wherever what's stored may be colder than
0 °C. What forms on it is then frost, which forms sooner than dew would. Air at -18 °C and 70% has a
dew point of -22.14 °C over water, and so passes a dew margin of 3, but frost forms at -19.90 °C.

With `--frost`, a dew point below freezing is taken over ice, by Buck's equation for ice, and shown
in the same column. That's whenever the vapor pressure is below 6.1121 hPa, in every zone, even if
the air is above freezing. Dew margins follow, and so do excursions, verdicts and the exit code.
Humidities are still taken to be over liquid water, and all other results stay as they are. Nothing
in the output says that `--frost` was given, so keep a note of it with a saved spreadsheet.

A dew point over ice is capped like any other. In a cold vault that happens well short of 100%, from
about 84% at -18 °C, and means that frost can form at the air's own temperature. The pair's dew
margin is then 0.00 and never less, which breaks any `dew_margin_min`.

## Checking zones against limits
A day's means can hide hours of damp. `--limits FILE` checks every used pair, as rounded and
clamped, against a CSV file such as a spreadsheet saves:

    zone,humidity_min,humidity_max,temperature_min,temperature_max,dew_margin_min
    *,40,60,16,22,
    3,,100,,25,1

Each line is for one zone, or `*` for every zone without its own line. An empty cell is no limit,
and isn't taken from `*`. Limits are plain decimals of up to two places, from 0 to 100 for humidity,
from -80 to 100 for temperature and from 0.01 to 100 for the dew margin. No pair could break a
margin of 0, so write 0.01 for "never let dew or frost form". A mistake in the file gives exit 2,
and its line's number.

A value that's equal to its limit is within it. A pair's dew margin is its temperature minus the dew
point that a row of that pair alone would show. At 0% it has none, and is within that limit.

A temperature that was sent as the half float nearest to a temperature limit is within that limit
too, since a sensor that's exactly at the limit can send nothing closer. For 21.9 °C it has to send
21.90625. Lows, highs and worst values still show the reading, so a high of 21.91 can pass a maximum
of 21.9. The next half float, which shows as 21.92, breaks it. Humidities and dew margins get no
such allowance.

An *excursion* is a run of a zone's used pairs that break the same limit. It goes on across frames,
until a used pair is within that limit or the capture ends. Unused pairs and rejected frames neither
end nor lengthen it. `--grace N` ignores excursions of N pairs or fewer, as when a door opens.

Each zone that the file names has a row, even if it sent nothing, and rows gain these columns:

    humidity_low,humidity_high,temperature_low,temperature_high,dew_margin_low,excursions,verdict

The first five cover all used pairs, whatever the grace. A zone with no limit has no count of
excursions and no verdict. For any other, the verdict is the first that applies:

1. `fail`: it has an excursion.
2. `no_data`: it has no used pair.
3. `partial`: a reading or a rejected frame was listed under its number.
4. `pass`.

If no zone has a verdict, as when a dead logger leaves an empty capture, the exit is 4, and standard
error ends with the line `no zone was checked against a limit`.

`--excursions` prints a row for each excursion, in place of the zones' rows. With the limits above,
a zone that sends 50%, 82% and 65% at 20 °C gives:

    zone         limit  frame  first  last  pairs  worst
       7  humidity_max      1      2     3      2   82.0

`frame` is where it began, `pairs` counts its used pairs, and `worst` is its value furthest beyond
the limit. Rows go by zone, then `first`, then the file's order of columns. `--grace` and
`--excursions` both need `--limits`.

`first` and `last` place its first and last pairs, counting from 1 through all pairs of the zone's
accepted frames, used or not. Frames carry no time, so to estimate one, multiply `first` - 1 by the
time between the sensor's pairs, and add the time of its first pair. At one pair a second from
midnight, 36001 is 10:00. The pairs of lost or rejected frames aren't counted, so each such frame
makes every later estimate too early, by the time that it covered.

A zone whose verdict is `no_data` has no excursion, so with `--excursions` it gets a line on
standard error, after any problems and in order of zone: `zone 2: no_data, as it has no used pair`.

With limits, a full day takes 3 to 5 s, and memory doesn't grow with the capture. `--excursions`
holds the list until the end, at about 80 bytes a row. A day with 4 million excursions takes 4 to
7 s. One in which every pair begins three has 65 million, and takes 20 to 35 s and 5 GB.

### What a check can miss
- `*` can't notice a zone that's silent, and gives no verdict for one whose frames were all
  rejected. So name each zone that has to report.
- A sensor that stops at noon can still pass, so check the count of used pairs.
- The grace applies to each excursion, and has no total. With `--grace 5`, a zone that's too damp
  for five pairs in every six passes.
- A sensor that's stuck at 0% passes unless there's a minimum humidity.
- An unused pair's good reading isn't checked, so `partial` can hide an excursion. If the humidity
  is NaN, a temperature of 45 °C beside it appears nowhere.
- A damaged frame may be listed under the wrong zone, so its own zone can pass.

## The frames
Every number is little-endian.

| Bytes | Field |
|-|-|
| 2 | The zone, from 0 to 65535 |
| 2 | The count of pairs, from 0 to 65535 |
| 4 for each pair | The relative humidity in percent, and then the temperature in °C, each an IEEE 754 half float |

Frames are sent as in SLIP (RFC 1055). Each ends with the byte `C0`. Inside a frame, `C0` is written
as `DB DC`, and `DB` as `DB DD`. A frame's length is its number of bytes once those escapes are
undone, without the end byte, and has to be 4 + 4 × its count.

A sensor should also send `C0` before each frame. Otherwise a frame that's cut short runs into the
next one, and the two are taken for one frame of the first zone. That's usually rejected, but it's
used if their lengths happen to add up to what its count needs.

Frames have no checksum, so a flipped bit in a zone or a reading can go unnoticed.

## What's proved
These hold with `--frost` and without it. They take three things as given, which are only tested:
the formulas for vapor pressure and dew point, each pair's dew margin, and which limits and options
apply to each zone. Printing the answers is only tested too.

**From a capture to its frames**
- If a file is read without an error, and doesn't change meanwhile, all of it is cut into the frames
  that the format above defines, each once and in order, with its escapes undone.
- A frame is flagged as damaged if it has a broken escape or no end byte, or is too long for any
  count. Any other frame is exactly what was sent between two end bytes.
- A frame that's sent properly after an end byte arrives whole, whatever damage came before it.

**From frames to each zone's sums, and the list of problems**
- A frame that's flagged, or whose count disagrees with its length, adds nothing to any zone's sums.
  It's put on the list once, with its number, its zone and the reason. Every other one is accepted.
- A NaN or infinite reading never enters the sums that a zone's results come from, and nor does the
  other reading of its pair. The same goes for a humidity that rounds to outside -10 to 120.
- Every NaN or infinite reading of an accepted frame, and every humidity or temperature that's
  refused, is put on the list once, in order, with its frame, zone, place and value. No other
  reading is.
- Every pair of an accepted frame is counted once, for its own zone, as used or as unused. Each used
  pair is added to the sums once, and is counted as clamped if its humidity was.
- A humidity is rounded to the nearest 0.1% within 0–100, and a temperature to the nearest 0.01 °C.
  A humidity is accepted if it rounds to between -10 and 120 inclusive, and is otherwise refused.
  Every temperature from -80 to 100 °C is accepted, and none that's over 0.01 °C outside that.
- Decoding readings two at a time gives the same values as decoding them one by one.

**From a zone's sums to its results**
- Its humidity and temperature are the means of its used pairs, with halves rounded away from zero.
  The humidity lies between 0 and 100 inclusive, after rounding.
- Its dew point is never above its mean temperature, because it's capped there. Otherwise it's where
  the zone's mean vapor condenses, to 0.01 °C.
- Its dew point is marked as capped exactly when the cap lowered it.
- A zone with a used pair lacks a dew point only if its humidities are all 0.
- Working out those results never crashes, whatever the capture held.

**From frames to excursions and verdicts**
- A zone is checked if the limits name it or it has an accepted frame, and not otherwise. It's
  checked on every pair of its own accepted frames, once and in order, and on no others.
- Every excursion that outlasts the grace is found and counted, and no other is. Each has the right
  `frame`, `first`, `last`, `pairs` and `worst`.
- With no grace, a used pair is in exactly one excursion of each limit that it breaks, and in no
  other.
- Each low, high and worst value is a used pair's, and no used pair that it covers goes beyond it.
  So an unused pair never affects one.
- A checked zone's verdict is the first of the four that applies, or none if it has no limit. So it
  passes only if it has a used pair, nothing was put on the list under it, and no excursion
  outlasted the grace.
- A temperature that's sent as the half float nearest to a limit never breaks that limit. Which half
  float is nearest is only tested, as is that no other is let in with it.
- With no grace, no used pair of a zone that passes breaks any of its limits. If it has a
  `dew_margin_min`, whatever the figure, none of them has a margin of 0.00.
- With limits, a run that reads its files and writes all its output exits with 0 or 1 if at least
  one zone has a verdict and none is `fail` or `no_data`, and otherwise with 4.

**With `--frost`**
- A dew point is taken over ice if the vapor pressure is below 6.1121 hPa, and otherwise over water.
  Without the option, it's always over water.
- It never changes a count of used, unused or clamped pairs, a humidity, a temperature, a humidity
  ratio or what's put on the list of problems.
- A dew point above 0 °C is the same with it as without it, and so is whether it's capped.

## What's only tested
- The joins between those parts: that each frame, flagged or not, is passed on to be added up
  (`hand_over` in src/slip.stet, and src/main.stet), that `--frost` reaches the rows and the dew
  margins, that the list and the results are then printed, for the stated pressure, and that `main`
  passes on the exit code. The whole command is compared with a plain model, which is a second,
  simpler version of it, on captures with damaged counts, escapes and end bytes.
- Reading the limits file and the grace, choosing between a zone's line and `*`, working out a
  pair's dew margin from its dew point, and merging a zone's excursions into one list in order. The
  plain model checks both reports in CSV, with generated limits, and with `--frost` and without.
- Reading from standard input, whole or in pieces. It uses the same loop as a file.
- That a read that fails partway gives no results.
- The value that each half float decodes to, including which are NaN or infinite. Also which way it
  rounds within a millionth of a step of a tie, and just where clamping and refusing start. All
  65,536 are tried.
- Which half float is nearest to a temperature limit, and that the two on either side of it are
  judged as they're rounded. All 18,001 limits are tried.
- The physics: vapor pressures, when vapor condenses, and humidity ratios. They're checked against
  tables for steam and ice and the plain model, and dew points against the solved equations too.
- That `--frost` never widens a pair's dew margin, and so never turns a `fail` into a `pass`.
- The wording and layout of results and problems, the choice between exits 0 and 1, and exits 2, 3
  and 141.
- That exit 4 always has its reason printed, and that a repeated option or a `dew_margin_min` of 0
  is refused.
- That the command as a whole doesn't crash. The indexes and conversions outside src/main.stet and
  src/totals.stet are proved safe, but the libraries that read and print aren't covered.

## What's checked as it runs
- That the counts and sums don't overflow, which would take over 900 trillion pairs or frames.
- That the air pressure is from 300 to 1200 hPa.
