import ../sim/clock { at }

fn heads_around(area: Area, tick: Int) -> Int {
  crowd_at(tick, 0.0).count(
    point => (point.x - area.place.x).abs() <= 78.0 and (point.y - area.place.y).abs() <= 44.0
  )
}

test "half of the crowd is at the show, and an interval moves it to the next" {
  expect heads_around(:big_top, at(14, 40)) == 260 and heads_around(:main_stage, at(14, 40)) == 52
  expect 52 < heads_around(:big_top, at(14, 50)) < 260
  expect heads_around(:big_top, at(15, 0)) == 52 and heads_around(:main_stage, at(15, 0)) == 260
}
