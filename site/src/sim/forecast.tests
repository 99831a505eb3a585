test "warnings look no further than closing time" {
  expect Forecast.washout.rain_ahead(at(22, 20))
    == List<Rain>.filled(40, 5) + List<Rain>.filled(80, 0)
  expect Forecast.washout.rain_ahead(closing_time - 3).size == 3
  expect Forecast.washout.rain_ahead(closing_time).is_empty()
}
