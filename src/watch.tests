import ./pairs { used_pair }

fn watch_of(rules: [Rule], grace: Grace, sent: [(F32, F32)]) -> Watch {
  var watch = Watch(rules, grace, true)
  for (humidity, temperature) in sent { watch.add(1, used_pair(humidity, temperature, :water)) }
  watch
}

test "lows and highs cover all used pairs, whatever the grace, and no others" {
  sent: List<(F32, F32)> = [
    (0.0, 22.0),
    (82.0, 23.0),
    (F32.nan(), -40.0),
    (99.0, 125.0),
    (30.0, -5.0),
  ]
  watch = watch_of([Rule { limit: :humidity_max, bound: 60 }], 5, sent)
  expect watch.excursion_count() == 0
  expect watch.extremes == Extremes {
    humidity_low: 0,
    humidity_high: 82,
    temperature_low: -5,
    temperature_high: 23,
    dew_margin_low: 3.24,
  }
}

test "what a zone doesn't have is none" {
  expect watch_of([], 0, [(50.0, 20.0)]).excursion_count() is none
  expect watch_of([], 0, [(F32.nan(), 20.0)]).extremes is none
  expect watch_of([], 0, [(0.0, 20.0), (-3.0, 21.0)]).extremes?.dew_margin_low is none
  expect watch_of([], 0, [(50.0, 20.0), (0.0, 21.0)]).extremes?.dew_margin_low == 10.73
}

test "excursions go by where they begin and then by column, wherever they end" {
  rules = [Rule { limit: :humidity_max, bound: 60 }, Rule { limit: :temperature_min, bound: 16 }]
  sent: List<(F32, F32)> = [
    (50.0, 10.0),
    (70.0, 10.0),
    (50.0, 10.0),
    (50.0, 20.0),
    (70.0, 10.0),
    (70.0, 20.0),
  ]
  watch = watch_of(rules, 0, sent)
  expect watch.excursion_count() == 4
  expect watch.excursions().map(run => "{run.limit.name} {run.first}-{run.last}")
    == ["temperature_min 1-3", "humidity_max 2-2", "humidity_max 5-6", "temperature_min 5-5"]
}
