import ./clock { closing_time }

test "the shows are in order, and run until closing time" {
  for at_show in 1..shows.size { expect shows[at_show - 1].to < shows[at_show].from }
  expect shows.last()?.to == closing_time
  expect phase_at(closing_time) is :playing(_)
}

test "the whole crowd is always somewhere" {
  for show in shows {
    expect Area.all.sum(area => crowd_percent(area, show.from)) == 100
  }
}

test "demand surges where a show has just ended, and then where the next one is" {
  during = demand(:big_top, at(14, 39))
  expect demand(:big_top, at(14, 40)) > 2.5 * during
  expect demand(:main_stage, at(14, 40)) < during
  expect demand(:main_stage, at(14, 55)) > 2.5 * during
  expect demand(:main_stage, at(15, 0)) == during
}

test "the crowd moves halfway through an interval" {
  expect Area.all.map(area => crowd_percent(area, at(14, 50) - 1)) == [10, 50, 6, 10, 14, 10]
  expect Area.all.map(area => crowd_percent(area, at(14, 50))) == [50, 10, 6, 10, 14, 10]
  expect Area.all.map(usual_percent) == [10, 10, 6, 10, 14, 10] and percent_at_show == 40
}
