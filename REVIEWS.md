# Reviews

## 2027-01-07, at 242d4db (after `--frost`)
**No bug found.**

### What I tried, on the built program
- A separate model, written from README.md and the tickets, on 3,000 random captures with damaged
  frames, bad readings, limits, grace and `--frost`, in tables and CSV, from files and pipes. Then
  every half float as a humidity and as a temperature, over water and over ice, and frames of 65,535
  and 65,536 pairs. Every row, excursion and exit code agreed, as did the place of every problem.
- About 70 odd limits files and options: quotes, line ends, byte-order marks, huge numbers, `-0`.
- A link, a named pipe, a pipe that stalls for 70 s, its own output as input, and closed or full
  outputs. A capture that grows, is emptied, is replaced or is overwritten while it's read.
- A full day takes 0.4 s with `--frost`, 4 to 6 s and 1 MB with limits too, and 6.5 s and 400 MB
  with millions of excursions listed. A day of bad readings takes 4 s. Limits for all 65,536 zones,
  500 MB with no end byte and 90 MB of noise gave no trouble.

### For the owner to decide
None of these breaks a stated rule, but each could mislead. Limits are shown without their headings.

1. **Frost can form in a zone that passes.** With `--frost` and `*,,,,,0`, a pair of (95, -18) gives
   a margin of 0.00, `pass` and exit 0, though its frost point is above -18 °C. No pair can ever
   break a `dew_margin_min` of 0, and at -18 °C everything from 84% up has the same margin. Should
   the margin go below 0, or a limit of 0 be refused? This is the open question in NOTES.md.
2. **`*` gives no verdict for a zone whose frames were all rejected.** With `*,40,60,,,`, zone 1
   sends (50, 20), and zone 2 only a frame with a wrong count. That frame is listed, but zone 2 has
   no row, and the exit is 1 and not 4. An empty capture, as from a dead logger, exits 0. Should
   either be `no_data`?
3. **A sensor that's stuck at 0%, or that stops, passes.** With `--frost` and `*,,60,,,3`, the pairs
   (-5, -18) and (0, -18) give `pass` and exit 0, with no margin to check. One good pair in a whole
   day passes too. Should a pass need a margin, or some least number of pairs?
4. **The grace has no total.** With `*,40,60,,,` and `--grace 5`, five pairs at 90% and one at 60%,
   repeated 100 times, give `pass` and exit 0 beside a mean of 85.0%. Should it have one?
5. **A second `--limits` replaces the first without a word.** A zone at 70% fails `*,40,60,,,` with
   exit 4. Add another `--limits` whose file has only `2,,,,,`, and it has no verdict, with exit 0.
   Should a repeat be refused?
6. **A frame that's cut short can swallow the next.** In
   `01 00 03 00 40 52 00 4d 02 00 01 00 a0 55 80 4f c0`, zone 1's frame stops after one of its three
   pairs, and zone 2 then sends (90, 30). Zone 1 gets three used pairs at 46.7%, zone 2 gets no row,
   and nothing is listed. You accepted this before there were limits, but it can now decide a
   verdict. Does that still stand?

Also, a capture that's emptied while it's read rightly gives exit 2, but the reason that's given is
"it's busy".
