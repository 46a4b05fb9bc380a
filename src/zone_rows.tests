// An ordinary zone, a dry one, a capped one and one whose sensor has failed, out of order.
fn sample_zones() -> Map<u16, Totals> {
  var ordinary = Totals(), dry = Totals(), capped = Totals(), failed = Totals()
  _ = ordinary.add(50.0, 20.0)
  _ = dry.add(-2.0, -5.5)
  _ = capped.add(85.0, 5.0)
  _ = capped.add(85.0, 35.0)
  _ = failed.add(F32.nan(), 20.0)
  Map.of_pairs([(u16(300), failed), (u16(4), ordinary), (u16(12), dry), (u16(20), capped)])
}

test "the table" {
  expect ZoneRows(sample_zones(), 1013.25, :water).as_table() == """
    zone   used  unused  clamped  humidity   temp  dew point   ratio  pressure  dew point
          pairs   pairs    pairs         %     °C         °C    g/kg       hPa     capped
       4      1       0        0      50.0  20.00       9.27   7.260   1013.25         no
      12      1       0        1       0.0  -5.50          -   0.000   1013.25          -
      20      2       0        0      85.0  20.00      20.00  17.430   1013.25        yes
     300      0       1        0         -      -          -       -   1013.25          -

    """
}

test "the lines for a spreadsheet" {
  lines = ZoneRows(sample_zones(), 800.0, :water).as_csv().lines()
  expect lines[0].starts_with("zone,used_pairs,") and lines[0].split(',').count() == 10
  expect lines[1..] == [
    "4,1,0,0,50.0,20.00,9.27,9.224,800,no",
    "12,1,0,1,0.0,-5.50,,0.000,800,",
    "20,2,0,0,85.0,20.00,20.00,22.242,800,yes",
    "300,0,1,0,,,,,800,",
  ]
}
