# dewlog
dewlog is for people who run a greenhouse or an archive room with a humidity sensor in each zone.
It reads a *capture*, which is a file of the binary frames that the sensors sent, usually over one
day. Each frame holds a zone's number and pairs of readings: a relative humidity and a temperature.

dewlog reports each zone's dew point and humidity ratio at the air pressure that you state. It lists
the readings and frames that it can't use, so that you can find a failing sensor. It can also check
each zone against limits, and show when the zone broke them.

## Running it
Run these commands in the project's folder. They build the program, make a capture of two frames,
and read it.

    $ stet build -o tmp/dewlog
    $ printf '\007\000\001\000\100\122\000\115\300' > tmp/day.bin
    $ printf '\010\000\002\000\000\176\000\115\000\125\200\117\300' >> tmp/day.bin
    $ tmp/dewlog tmp/day.bin --pressure 1013.25
    frame 2, zone 8: pair 1's humidity is NaN
    zone   used  unused  clamped  humidity   temp  dew point   ratio  pressure  dew point
          pairs   pairs    pairs         %     °C         °C    g/kg       hPa     capped
       7      1       0        0      50.0  20.00       9.27   7.260   1013.25         no
       8      1       1        0      80.0  30.00      26.17  21.569   1013.25         no

Zone 7 sent 50% at 20 °C. Zone 8 sent two pairs, and the first was left out because its humidity is
NaN, which means "not a number".

The pressure is the one where the sensors are, not at sea level, and has to be from 300 to 1200 hPa.
That catches one in pascals or inches of mercury. But a pressure in millimeters of mercury, such as
760, can't be told from a real one, and gives ratios that are about a third too high.

Add `--csv` to get lines for a spreadsheet. Give `-` as the capture to read standard input. You may
repeat an option that takes no value, but `--pressure` (or `-p`), `--limits` and `--grace` are
refused if they're given twice, even with the same value.

The results go to standard output, and the list of problems goes to standard error.

| Exit code | Meaning |
|-|-|
| 0 | Everything in the capture was used. |
| 1 | A reading or a frame was listed as a problem. |
| 2 | An option or the limits file is wrong, or the capture or the limits can't be read. |
| 3 | Some output couldn't be written. |
| 4 | With limits, a zone's verdict is `fail` or `no_data`, or no zone has one. This replaces 0 or 1. |
| 141 | The reader of the results went away, as it can after `\| head`. |

### How the results are worked out
Each humidity is rounded to 0.1%, and each temperature to 0.01 °C. A humidity from -10 to 120 is
then clamped to 0–100, since working sensors overshoot. A humidity outside -10 to 120 is a *bad*
reading, and so is a temperature outside -80 to 100 °C, a NaN or an infinity. A bad reading is
listed, and its whole pair is *unused*.

A row has the means of the pairs that were used. Its dew point and its humidity ratio (grams of
water for each kilogram of dry air) come from the zone's mean vapor pressure, by Arden Buck's
equation over liquid water (but see `--frost` below). If that dew point, rounded to 0.01 °C, is
above the mean temperature, the row shows the mean temperature in its place, and says `yes` under
"dew point capped" (`dew_point_capped` in CSV). The ratio is left as it is. NOTES.md has the finer
rules.

A day of 250 zones at one pair a second is 21.6 million pairs. That takes about 0.3 s in frames of
60 pairs, and 0.9 s in frames of one. The capture is read a piece at a time, so it can be any size.

## Checking zones against limits
A day's means can hide hours of damp. `--limits FILE` checks every used pair, as rounded and
clamped, against a CSV file such as a spreadsheet saves. In this example zone 7 sends 50%, 82% and
65% at 20 °C, and zone 3 sends nothing.

    $ cat > tmp/limits.csv << END
    zone,humidity_min,humidity_max,temperature_min,temperature_max,dew_margin_min
    *,40,60,16,22,
    3,,100,,25,1
    END
    $ printf '\007\000\003\000\100\122\000\115\040\125\000\115\020\124\000\115\300' > tmp/damp.bin
    $ tmp/dewlog tmp/damp.bin --pressure 1013.25 --limits tmp/limits.csv
    zone   used  unused  clamped  humidity   temp  dew point  ratio  pressure  dew point  humidity  humidity    temp     temp  dew margin  excursions  verdict
          pairs   pairs    pairs         %     °C         °C   g/kg       hPa     capped     low %    high %  low °C  high °C      low °C
       3      0       0        0         -      -          -      -   1013.25          -         -         -       -        -           -           0  no_data
       7      3       0        0      65.7  20.00      13.38  9.570   1013.25         no      50.0      82.0   20.00    20.00        3.16           1     fail

### The limits file
Each line is for one zone, or `*` for every zone without its own line. An empty cell is no limit,
and isn't taken from `*`. Limits are plain decimals of up to two places, from 0 to 100 for humidity,
from -80 to 100 for temperature and from 0.01 to 100 for the dew margin. No pair could break a
margin of 0, so write 0.01 for "never let dew or frost form". A mistake in the file gives exit 2,
and its line's number.

A value that's equal to its limit is within it. A pair's dew margin is its temperature minus the dew
point that a row of that pair alone would show. At 0% it has none, and is within that limit.

A temperature that was sent as the half float nearest to a temperature limit is within that limit
too, since a sensor that's exactly at the limit can send nothing closer. For 21.9 °C it has to send
21.90625. Lows, highs and worst values still show the reading, so a high of 21.91 can pass a maximum
of 21.9. The next half float, which shows as 21.92, breaks it. Humidities and dew margins get no
such allowance.

### Excursions and verdicts
An *excursion* is a run of a zone's used pairs that break the same limit. It goes on across frames,
until a used pair is within that limit or the capture ends. Unused pairs and rejected frames neither
end nor lengthen it. `--grace N` ignores excursions of N pairs or fewer, as when a door opens.

Each zone that the file names has a row, even if it sent nothing. The row's lows and highs cover all
used pairs, whatever the grace. In CSV, the columns that limits add have these headings:

    humidity_low,humidity_high,temperature_low,temperature_high,dew_margin_low,excursions,verdict

A zone with no limit has no count of excursions and no verdict. For any other, the verdict is the
first of these that applies:

1. `fail`: it has an excursion.
2. `no_data`: it has no used pair.
3. `partial`: a reading or a rejected frame was listed under its number.
4. `pass`: none of those applies.

If no zone has a verdict, as when a dead logger leaves an empty capture, the exit is 4, and standard
error ends with the line `no zone was checked against a limit`.

### Seeing each excursion
`--excursions` prints a row for each excursion, in place of the zones' rows, and gives the same exit
code. This example uses the two files that were made above.

    $ tmp/dewlog tmp/damp.bin --pressure 1013.25 --limits tmp/limits.csv --excursions
    zone         limit  frame  first  last  pairs  worst
       7  humidity_max      1      2     3      2   82.0
    zone 3: no_data, as it has no used pair

A zone whose verdict is `no_data` has no excursion, so it gets a line on standard error instead, as
zone 3 does here. These lines come after any problems, in order of zone.

`frame` is where the excursion began, `pairs` counts its used pairs, and `worst` is its value
furthest beyond the limit. Rows go by zone, then `first`, then the file's order of columns.
`--grace` and `--excursions` both need `--limits`.

`first` and `last` place its first and last pairs, counting from 1 through all pairs of the zone's
accepted frames, used or not. Frames carry no time, so to estimate one, multiply `first` - 1 by the
time between the sensor's pairs, and add the time of its first pair. At one pair a second from
midnight, 36001 is 10:00. The pairs of lost or rejected frames aren't counted, so each such frame
makes every later estimate too early, by the time that it covered.

With limits, a full day takes 3 to 5 s, and memory doesn't grow with the capture. `--excursions`
holds its rows until the end, at about 80 bytes a row. A day with 4 million excursions takes 4 to
7 s. One in which every pair begins three has 65 million, and takes 20 to 35 s and 5 GB.

### What a check can miss
- `*` can't notice a zone that's silent, and gives no verdict for one whose frames were all
  rejected. So name each zone that has to report.
- A sensor that stops at noon can still pass, so check the count of used pairs.
- The grace applies to each excursion, and has no total. With `--grace 5`, a zone that's too damp
  for five pairs in every six passes.
- A sensor that's stuck at 0% passes unless there's a minimum humidity.
- A humidity minimum of 0, a temperature minimum of -80 and a maximum of 100 for either can't be
  broken. They're still accepted, and a zone with only those counts as checked, so it can pass.
- An unused pair's good reading isn't checked, so `partial` can hide an excursion. If the humidity
  is NaN, a temperature of 45 °C beside it appears nowhere.
- A damaged frame may be listed under the wrong zone, so its own zone can pass.

## Cold vaults
Use `--frost` for a vault that's kept below freezing, or wherever what's stored may be colder than
0 °C. What forms on it is then frost, which forms sooner than dew would. Air at -18 °C and 70% has a
dew point of -22.14 °C over water, and so passes a dew margin of 3, but frost forms at -19.90 °C.

    $ printf '\001\000\001\000\140\124\200\314\300' > tmp/vault.bin
    $ tmp/dewlog tmp/vault.bin --pressure 1013.25 --frost
    zone   used  unused  clamped  humidity    temp  dew point  ratio  pressure  dew point
          pairs   pairs    pairs         %      °C         °C   g/kg       hPa     capped
       1      1       0        0      70.0  -18.00     -19.90  0.641   1013.25         no

With `--frost`, a dew point below freezing is taken over ice, by Buck's equation for ice, and shown
in the same column. That's whenever the vapor pressure is below 6.1121 hPa, in every zone, even if
the air is above freezing. Dew margins follow, and so do excursions, verdicts and the exit code.
Humidities are still taken to be over liquid water, and all other results stay as they are. Nothing
in the output says that `--frost` was given, so keep a note of it with a saved spreadsheet.

A dew point over ice is capped like any other. In a cold vault that happens well short of 100%, from
about 84% at -18 °C, and means that frost can form at the air's own temperature. The pair's dew
margin is then 0.00 and never less, which breaks any `dew_margin_min`.

## The frames
A frame holds these fields, and every number in it is little-endian.

| Bytes | Field |
|-|-|
| 2 | The zone, from 0 to 65535 |
| 2 | The count of pairs, from 0 to 65535 |
| 4 for each pair | The relative humidity in percent, and then the temperature in °C, each an IEEE 754 half float |

Frames are sent as in SLIP (RFC 1055). Each ends with the byte `C0`. Inside a frame, `C0` is written
as `DB DC`, and `DB` as `DB DD`. A frame's length is its number of bytes once those escapes are
undone, without the end byte, and has to be 4 + 4 × its count.

A sensor should also send `C0` before each frame. Otherwise a frame that's cut short runs into the
next one, and the two are taken for one frame of the first zone. That's usually rejected, but it's
used if their lengths happen to add up to what its count needs.

Frames have no checksum, so a flipped bit in a zone or a reading can go unnoticed.

## What's proved
Stet's compiler proves these rules for every capture, with `--frost` and without it. They're about
the answers that the program works out, and rely on the formulas and steps in the next section.

- A bad reading is never used in a zone's means, dew point, ratio, lows, highs or excursions, and
  nor is the other reading of its pair.
- Every bad reading is put on the list of problems once, with its frame and zone, unless its whole
  frame is rejected. In an accepted frame, every pair with no bad reading is used once, and only for
  its own zone.
- A frame whose count disagrees with its length is rejected whole, and put on the list once. Damage
  never spreads to a frame that's sent properly after an end byte.
- A file that's read without an error, and doesn't change meanwhile, is cut into frames just as the
  format above says, with none skipped or repeated.
- A zone's humidity and temperature are the means of its used pairs, and the humidity is from 0 to
  100. Its dew point is never above that temperature, and is marked exactly when it was capped.
- Every excursion that outlasts the grace is found, with the right figures, and no other is. Each
  low and high is the lowest or highest of the zone's used pairs.
- A zone passes only if it has a used pair, no problem under its number, and no excursion that
  outlasted the grace. With no grace, none of its used pairs broke a limit.
- A temperature that's sent as the half float nearest to a limit never breaks that limit.
- With limits, a run that reads its files and writes all its output exits with 0 or 1 if some zone
  has a verdict and none is `fail` or `no_data`. Otherwise it exits with 4.
- `--frost` never changes a count of pairs in a zone's row, a humidity, a temperature, a ratio, the
  list of problems or a dew point above 0 °C.

## What's only tested
Tests check what the proofs don't cover, partly by comparing the whole command with a second,
simpler version of it on generated captures.

- The formulas for vapor pressure, dew point and humidity ratio are checked against tables for steam
  and ice. Each pair's dew margin is only tested too, as is that `--frost` never widens one.
- All 65,536 half floats are tried, to check each one's value, how it rounds, and just where
  clamping and refusing start. So is the nearest half float to every temperature limit.
- Tests check that the options and the limits file are read correctly, that wrong ones are refused,
  and that the right limits and options are applied to each zone.
- Tests check that the command hands every frame on to be added up, from a file or from standard
  input, and that it prints the answers and problems in the right order and words.
- Tests check the exit codes, and that exit 4 always has its reason printed. They also check that a
  read that fails partway gives no results, and that the command doesn't crash.

Two things are checked on every run: that the air pressure is from 300 to 1200 hPa, and that no
count or sum overflows, which would take over 900 trillion pairs or frames.

`stet prove` checks the proofs, and `stet test --scripts` runs the tests.
