import ./captures { frame_of }
import ./survey { Problem }

// A zone whose sensor has failed, an ordinary one, a dry one and a capped one, out of order.
fn sample_survey() -> Survey {
  var sample = Survey(:water), problems = List<Problem>()
  sample.add_frame(frame_of(300, [(F32.nan(), 20.0)]), none, edit problems)
  sample.add_frame(frame_of(4, [(50.0, 20.0)]), none, edit problems)
  sample.add_frame(frame_of(12, [(-2.0, -5.5)]), none, edit problems)
  sample.add_frame(frame_of(20, [(85.0, 5.0), (85.0, 35.0)]), none, edit problems)
  sample
}

test "the table" {
  expect ZoneRows(sample_survey(), 1013.25).as_table() == """
    zone   used  unused  clamped  humidity   temp  dew point   ratio  pressure  dew point
          pairs   pairs    pairs         %     °C         °C    g/kg       hPa     capped
       4      1       0        0      50.0  20.00       9.27   7.260   1013.25         no
      12      1       0        1       0.0  -5.50          -   0.000   1013.25          -
      20      2       0        0      85.0  20.00      20.00  17.430   1013.25        yes
     300      0       1        0         -      -          -       -   1013.25          -

    """
}

test "the lines for a spreadsheet" {
  lines = ZoneRows(sample_survey(), 800.0).as_csv().lines()
  expect lines[0].starts_with("zone,used_pairs,") and lines[0].split(',').count() == 10
  expect lines[1..] == [
    "4,1,0,0,50.0,20.00,9.27,9.224,800,no",
    "12,1,0,1,0.0,-5.50,,0.000,800,",
    "20,2,0,0,85.0,20.00,20.00,22.242,800,yes",
    "300,0,1,0,,,,,800,",
  ]
}
