import ./ground { soaked }

fn downpour(ticks: Int) -> List<Rain> { List.filled(ticks, 10) }

test "each area is warned once, for the tick that closes its last way, and the soonest is first" {
  // Lantern Trail gains 60 a tick. Left Field and Circus Walk gain 40, and Camp Green 30.
  expect warnings(Ground.dry(), Unit.all, downpour(200)) == [
    Warning { area: :woodland, ticks_left: 84 },
    Warning { area: :main_stage, ticks_left: 125 },
    Warning { area: :big_top, ticks_left: 125 },
    Warning { area: :campsite, ticks_left: 167 },
  ]
}

test "the last tick of the forecast counts, and nothing after it" {
  expect warnings(Ground.dry(), Unit.all, downpour(84)).size == 1
  expect warnings(Ground.dry(), Unit.all, downpour(83)).is_empty()
  expect warnings(soaked(83), Unit.all, []).is_empty()
}

test "an area that has no toilet to lose isn't warned, even if it dries out and floods again" {
  expect warnings(soaked(84), Unit.all, List<Rain>.filled(10, 0) + downpour(10)).is_empty()
}

test "mats and full units count as they are" {
  var ground = Ground.dry()
  ground.lay_mats(:lantern_trail)
  expect warnings(ground, Unit.all, downpour(100)).is_empty()

  // With the Glade full, Camp North is 130 m off, until Brook Side closes at 50 a tick.
  expect warnings(ground, Unit.all.filter(unit => unit != :glade), downpour(100))
    == [Warning { area: :woodland, ticks_left: 100 }]
}
