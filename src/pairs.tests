import ./totals { Totals }

test used_pair {
  90.0, 15.0, :water      => Pair { humidity: 90, temperature: 15, dew_margin: 1.63 }
  104.0, 15.004, :water   => Pair { humidity: 100, temperature: 15, dew_margin: 0 }
  0.04, 15.0, :water      => Pair { humidity: 0, temperature: 15, dew_margin: none }
  F32.nan(), 15.0, :water => none
  50.0, 125.0, :water     => none
  70.0, -18.0, :water     => Pair { humidity: 70, temperature: -18, dew_margin: 4.14 }
  70.0, -18.0, :ice       => Pair { humidity: 70, temperature: -18, dew_margin: 1.90 }
  90.0, -18.0, :ice       => Pair { humidity: 90, temperature: -18, dew_margin: 0 }
}

test "a dew margin is what a row of that pair alone would show" (
  humidity: Humidity,
  temperature: Temperature,
  cold_surface: Surface,
) {
  sent = (F32(F64(humidity)), F32(F64(temperature)))
  var row = Totals()
  _ = row.add(sent.0, sent.1)
  climate = row.climate(1013.25, cold_surface) else panic("the pair is used")
  dew_margin = climate.dew_point.map(dew => climate.temperature - dew.celsius)
  expect used_pair(sent.0, sent.1, cold_surface) == Pair { humidity, temperature, dew_margin }
}
