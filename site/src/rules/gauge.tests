fn after_doors(last_dip: Level, doors: Int) -> Gauge {
  var gauge = Gauge(last_dip)
  for _ in 0..doors { gauge.count_door() }
  gauge
}

test "each door adds four litres to the estimate, up to a full tank" {
  expect after_doors(30_000, 0).percent() == 20
  expect after_doors(30_000, 15).percent() == 60
  expect after_doors(30_000, 99).percent() == 100
}

test "a dip teaches the gauge how much this unit gets for each door" {
  var gauge = after_doors(30_000, 10)
  gauge.dip(90_000)
  expect gauge.per_door == 5000
  gauge.count_door()
  expect gauge.estimate() == 95_000
}

test "nothing is learned from a few doors, or from a tank that's been pumped" {
  var few = after_doors(30_000, 7), pumped = after_doors(30_000, 10)
  few.dip(90_000)
  pumped.dip(0)
  expect few.per_door == 4000 and pumped.per_door == 4000
}
