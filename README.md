# dewlog
Reads a day's capture of binary frames from humidity sensors, and reports each zone's dew point and
humidity ratio at the air pressure that you state. Readings and frames that can't be used are listed
with their frame and zone, so that a failing sensor can be found.

## Running it
Build it with `stet build -o tmp/dewlog`. This makes a capture of two frames, and reads it:

    $ printf '\007\000\001\000\100\122\000\115\300' > tmp/day.bin
    $ printf '\010\000\002\000\000\176\000\115\000\125\200\117\300' >> tmp/day.bin
    $ tmp/dewlog tmp/day.bin --pressure 1013.25
    frame 2, zone 8: pair 1's humidity is NaN
    zone   used  unused  clamped  humidity   temp  dew point   ratio  pressure
          pairs   pairs    pairs         %     °C         °C    g/kg       hPa
       7      1       0        0      50.0  20.00       9.27   7.260   1013.25
       8      1       1        0      80.0  30.00      26.17  21.569   1013.25

The pressure is in hectopascals, and is the pressure where the sensors are, not at sea level. Add
`--csv` to get lines for a spreadsheet. Give `-` as the capture to read standard input.

The results go to standard output, and the list of problems to standard error. The exit code is 0 if
everything was used, 1 if something was listed, 2 if the options are wrong or the capture can't be
read, and 3 if output was lost.

Each humidity is rounded to 0.1% and then clamped to 0–100, and each temperature is rounded to
0.01 °C. A row has the means of those. Its dew point and its humidity ratio (grams of water for each
kilogram of dry air) come from the zone's mean vapor pressure, by Arden Buck's equation over liquid
water. NOTES.md has the finer rules.

A day of 250 zones at one pair a second is 21.6 million pairs. That takes about 0.3 s in frames of
60 pairs, and 0.9 s in frames of one. The capture is read a piece at a time, so it can be any size.

## The frames
Every number is little-endian.

| Bytes | Field |
|-|-|
| 2 | The zone, from 0 to 65535 |
| 2 | The count of pairs, from 0 to 65535 |
| 4 for each pair | The relative humidity in percent, and then the temperature in °C, each an IEEE 754 half float |

Frames are sent as in SLIP (RFC 1055). Each ends with the byte `C0`. Inside a frame, `C0` is written
as `DB DC`, and `DB` as `DB DD`. A frame's length is its number of bytes once those escapes are
undone, without the end byte, and has to be 4 + 4 × its count.

## What's proved
These hold for every frame, once it has been cut out of the capture:
- A NaN or infinite reading never enters the sums that a zone's results come from, and nor does the
  other reading of its pair. Every usable pair of an accepted frame is added once, to its own zone.
- Every NaN or infinite reading of an accepted frame, and every temperature that's refused, is put
  on the list of problems with its frame and zone.
- A frame whose count disagrees with its length changes no zone, and is put on that list.
- A zone's relative humidity lies between 0 and 100 inclusive, after rounding.
- A zone's dew point is never above its mean temperature. It's capped there.
- Decoding readings two at a time gives the same values as decoding them one by one.

## What's only tested
- Cutting a capture into frames and undoing the escapes, wherever the reads happen to fall.
- The value that each half float decodes to, and its rounding. All 65,536 are tried.
- The vapor pressures, dew points and humidity ratios, against steam tables and a plain model.
- The counts of unused and clamped pairs, the printing of results and problems, and the exit codes.
- That no capture crashes the program. Sums are checked for overflow as it runs.
