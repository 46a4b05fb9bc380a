// An ordinary zone, a dry one, a capped one and one whose sensor has failed, out of order.
fn sample_zones() -> Map<u16, Totals> {
  var ordinary = Totals(), dry = Totals(), capped = Totals(), failed = Totals()
  _ = ordinary.add(50.0, 20.0)
  _ = dry.add(-2.0, -5.5)
  _ = capped.add(85.0, 5.0)
  _ = capped.add(85.0, 35.0)
  _ = failed.add(F32.nan(), 20.0)
  Map.of_pairs([(u16(300), failed), (u16(4), ordinary), (u16(12), dry), (u16(20), capped)])
}

test "the table" {
  expect as_table(sample_zones(), 1013.25, :water) == """
    zone   used  unused  clamped  humidity   temp  dew point   ratio  pressure  dew point
          pairs   pairs    pairs         %     °C         °C    g/kg       hPa     capped
       4      1       0        0      50.0  20.00       9.27   7.260   1013.25         no
      12      1       0        1       0.0  -5.50          -   0.000   1013.25          -
      20      2       0        0      85.0  20.00      20.00  17.430   1013.25        yes
     300      0       1        0         -      -          -       -   1013.25          -

    """
}

test "the lines for a spreadsheet" {
  lines = as_csv(sample_zones(), 800.0, :water).lines()
  expect lines[0].starts_with("zone,used_pairs,") and lines[0].split(',').count() == 10
  expect lines[1..] == [
    "4,1,0,0,50.0,20.00,9.27,9.224,800,no",
    "12,1,0,1,0.0,-5.50,,0.000,800,",
    "20,2,0,0,85.0,20.00,20.00,22.242,800,yes",
    "300,0,1,0,,,,,800,",
  ]
}

fn line_for(zone: u16?, fault: survey.Fault) -> Text {
  var lines = ""
  list_problems([Problem { frame: 3, zone, fault }], edit lines)
  lines
}

test line_for {
  7, :bad_reading(0, F32.nan())       => "frame 3, zone 7: pair 1's humidity is NaN\n"
  7, :bad_reading(2, F32.infinity())  => "frame 3, zone 7: pair 2's humidity is +infinity\n"
  7, :bad_reading(3, -F32.infinity()) => "frame 3, zone 7: pair 2's temperature is -infinity\n"
  7, :bad_reading(0, 125.5)           => "frame 3, zone 7: pair 1's humidity is 125.5%, outside -10 to 120\n"
  7, :bad_reading(1, 125.5)           => "frame 3, zone 7: pair 1's temperature is 125.5 °C, outside -80 to 100\n"
  7, :rejected(:wrong_count(2, 9))    => "frame 3, zone 7: rejected, as a count of 2 needs 12 bytes but it has 9\n"
  none, :rejected(:no_header(1))      => "frame 3, no zone: rejected, as it has only 1 byte\n"
  7, :flawed(:bad_escape)             => "frame 3, zone 7: rejected, as it has a broken escape\n"
  7, :flawed(:too_long)               => "frame 3, zone 7: rejected, as it's longer than any count allows\n"
  7, :flawed(:cut_off)                => "frame 3, zone 7: rejected, as the capture ends inside it\n"
}
