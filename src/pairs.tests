import ./totals { Totals }

test "a used pair is rounded and clamped, and an unused one holds just its bad readings" {
  expect classify(50.04, 20.004)
    == :used(Rounded { humidity: 50, temperature: 20, is_clamped: false })
  expect classify(104.0, 20.0)
    == :used(Rounded { humidity: 100, temperature: 20, is_clamped: true })
  expect classify(125.0, 20.0) == :unused(125.0, none)
  expect classify(104.0, -85.0) == :unused(none, -85.0)
  expect classify(-11.0, F32.infinity()) == :unused(-11.0, F32.infinity())
}

test used_pair {
  90.0, 15.0, :water      => Pair { humidity: 90, temperature: 15, dew_margin: 1.63 }
  104.0, 15.004, :water   => Pair { humidity: 100, temperature: 15, dew_margin: 0 }
  0.04, 15.0, :water      => Pair { humidity: 0, temperature: 15, dew_margin: none }
  F32.nan(), 15.0, :water => none
  50.0, 125.0, :water     => none
  70.0, -18.0, :water     => Pair { humidity: 70, temperature: -18, dew_margin: 4.14 }
  70.0, -18.0, :ice       => Pair { humidity: 70, temperature: -18, dew_margin: 1.90 }
  90.0, -18.0, :ice       => Pair { humidity: 90, temperature: -18, dew_margin: 0 }
}

test "a dew margin is what a row of that pair alone would show" (
  humidity: Humidity,
  temperature: Temperature,
  cold_surface: Surface,
) {
  raw = (F32(F64(humidity)), F32(F64(temperature)))
  var row = Totals()
  row.add(classify(raw.0, raw.1))
  climate = row.climate(1013.25, cold_surface) else panic("the pair is used")
  dew_margin = climate.dew_point.map(dew => climate.temperature - dew.celsius)
  expect used_pair(raw.0, raw.1, cold_surface) == Pair { humidity, temperature, dew_margin }
}
