# Reviews

## 2027-01-07, at 242d4db (after `--frost`)
**No bug found.**

### What I tried, on the built program
- A separate model, written from README.md and the tickets, on 3,000 random captures with damaged
  frames, bad readings, limits, grace and `--frost`, in tables and CSV, from files and pipes. Then
  every half float as a humidity and as a temperature, over water and over ice, and frames of 65,535
  and 65,536 pairs. Every row, excursion and exit code agreed, as did the place of every problem.
- About 70 odd limits files and options: quotes, line ends, byte-order marks, huge numbers, `-0`.
- A link, a named pipe, a pipe that stalls for 70 s, its own output as input, and closed or full
  outputs. A capture that grows, is emptied, is replaced or is overwritten while it's read.
- A full day takes 0.4 s with `--frost`, 4 to 6 s and 1 MB with limits too, and 6.5 s and 400 MB
  with millions of excursions listed. A day of bad readings takes 4 s. Limits for all 65,536 zones,
  500 MB with no end byte and 90 MB of noise gave no trouble.

### For the owner to decide
None of these breaks a stated rule, but each could mislead. Limits are shown without their headings.

1. **Frost can form in a zone that passes.** With `--frost` and `*,,,,,0`, a pair of (95, -18) gives
   a margin of 0.00, `pass` and exit 0, though its frost point is above -18 °C. No pair can ever
   break a `dew_margin_min` of 0, and at -18 °C everything from 84% up has the same margin. Should
   the margin go below 0, or a limit of 0 be refused? This is the open question in NOTES.md.
2. **`*` gives no verdict for a zone whose frames were all rejected.** With `*,40,60,,,`, zone 1
   sends (50, 20), and zone 2 only a frame with a wrong count. That frame is listed, but zone 2 has
   no row, and the exit is 1 and not 4. An empty capture, as from a dead logger, exits 0. Should
   either be `no_data`?
3. **A sensor that's stuck at 0%, or that stops, passes.** With `--frost` and `*,,60,,,3`, the pairs
   (-5, -18) and (0, -18) give `pass` and exit 0, with no margin to check. One good pair in a whole
   day passes too. Should a pass need a margin, or some least number of pairs?
4. **The grace has no total.** With `*,40,60,,,` and `--grace 5`, five pairs at 90% and one at 60%,
   repeated 100 times, give `pass` and exit 0 beside a mean of 85.0%. Should it have one?
5. **A second `--limits` replaces the first without a word.** A zone at 70% fails `*,40,60,,,` with
   exit 4. Add another `--limits` whose file has only `2,,,,,`, and it has no verdict, with exit 0.
   Should a repeat be refused?
6. **A frame that's cut short can swallow the next.** In
   `01 00 03 00 40 52 00 4d 02 00 01 00 a0 55 80 4f c0`, zone 1's frame stops after one of its three
   pairs, and zone 2 then sends (90, 30). Zone 1 gets three used pairs at 46.7%, zone 2 gets no row,
   and nothing is listed. You accepted this before there were limits, but it can now decide a
   verdict. Does that still stand?

Also, a capture that's emptied while it's read rightly gives exit 2, but the reason that's given is
"it's busy".

## 2027-01-07, at b096dd5 (a second look, where the first didn't go)
**No bug found.**

### What I tried, on the built program
- The wording of problems: every half float's line gives its exact value, and 97,655 short frames
  of zeros, ones and escapes got the right number, zone and reason. On 200 random captures, both
  tables line up and say what the CSV says.
- Frames of no pairs, a capture that starts inside a frame or comes twice, stray bytes, runs of
  zeros, and readings at 0 °C, -0 and boiling. Limits in UTF-16, with semicolons or with bare CRs
  are refused, and so is a capture given as the limits.
- Inputs and outputs that don't block or are closed, a serial line that hangs up, a connection
  that's reset, signals, and readers that wait 130 s. Standard input from a file that's partly read,
  grows or shrinks. Limits from a pipe, and odd file names, one of them not UTF-8.
- A zone of 4.3 billion pairs (14 s) and a file of 5 GB. With limits, full days of 65,536 zones, of
  saturated air and of the driest air each took under 3 s.

### For the owner to decide
These follow the six above. None breaks a stated rule. The limits are `1,40,60,16,22,` unless given.

7. **A failed humidity sensor hides a hot room.** Zone 1 sends (50, 20), and then (NaN, 45) 1,000
   times. The NaNs are listed, but 45 °C appears nowhere: the high is 20.00, the verdict `partial`
   and the exit 1, as for a single bad reading. A soaked sensor that sends (121, 20) gives the same
   row. Should a pair's good reading still be checked, or a zone that's mostly unused give exit 4?
8. **Damage to a frame's start lets its zone pass.** Zone 1 sends (50, 20) and then (95, 20), with a
   stray `00` between the frames: `01 00 01 00 40 52 00 4d c0 00 01 00 01 00 f0 55 00 4d c0`. The
   second is listed under zone 256, and zone 1 says `pass`, with exit 1. With no stray byte, and one
   flipped bit that makes its zone 3, nothing is listed and the exit is 0. Should a rejected frame
   of an unknown zone make the others `partial`?
9. **A sensor that's exactly at its limit can fail.** With `1,,,,21.9,`, a sensor that measures
   21.9 °C has to send the nearest half float, 21.90625 (`01 00 01 00 40 52 7a 4d c0`). That's
   21.91, so it gives `fail` and exit 4. So does 16.1 against a minimum of 16.1. Should a reading be
   within a limit if it's the half float nearest to it, or should README.md warn of this?
10. **Limits that check nothing give exit 0.** With a file of just the headings, (95, 20) has no
    verdict, and the exit is the same as for a pass. Should such a file be refused?
11. **`--excursions` doesn't say which zone is silent.** Add the line `2,40,60,,,`, and let only
    zone 1 send (50, 20). The exit is 4, but only the headings are printed and nothing is listed, so
    to a person it looks like a clean day. Should `no_data` zones be named on standard error?
12. **A saved result doesn't say whether `--frost` was given.** With `*,,,,,3`, (70, -18) gives
    `pass` without it and `fail` with it, under the same headings, as the ticket asks. Should a run
    without it warn when it checks a dew margin in air below freezing?

## The owner's answers
Questions 1, 5, 9, 10 and 11, and the empty capture in 2, were bugs, and are fixed. The rest change
nothing, and README.md warns of them.
