import ./site { Unit }

// The ground after this many ticks of the heaviest rain, each of which adds 10 for each point of
// a path's softness.
pub fn soaked(ticks: Int) -> Ground {
  var ground = Ground.dry()
  for _ in 0..ticks { ground.weather(10) }
  ground
}

// A wheelchair's routes when there's no mud.
pub fn dry_network() -> Network { Ground.dry().network(:wheelchair) }

test "on dry ground, wheelchairs go round steps, and the truck keeps to wide paths" {
  ground = Ground.dry()
  expect ground.network(:wheelchair).distance(:big_top, :cider_bar) == 65 + 70 + 80
  expect ground.network(:wheelchair).distance(:welfare, :old_oak) == 110
  expect ground.network(:truck).distance(:welfare, :old_oak) == 75 + 65 + 80
  expect ground.network(:truck).distance(:yard, :woodland) is none
}

test "mud closes a path to wheelchairs first, and then to the truck" {
  expect soaked(49).is_open(:the_dip, :wheelchair)
  expect not soaked(50).is_open(:the_dip, :wheelchair)
  expect soaked(69).is_open(:the_dip, :truck)
  expect not soaked(70).is_open(:the_dip, :truck)
  expect soaked(50).network(:wheelchair).distance(:main_stage, :old_oak) == 70 + 80
}

test "a path opens again as it dries" {
  var ground = soaked(50)
  ground.weather(0)
  expect ground.network(:wheelchair).distance(:main_stage, :old_oak) == 80
}

test "mats open a muddy path until they're lifted" {
  var ground = soaked(100)
  ground.lay_mats(:the_dip)
  expect ground.is_open(:the_dip, :wheelchair) and ground.is_open(:the_dip, :truck)
  expect ground.spare_mats() == 160
  ground.lift_mats(:the_dip)
  expect not ground.is_open(:the_dip, :wheelchair) and ground.spare_mats() == 240
}

test "mats aren't laid on steps, on a track, twice over, or beyond the stock" {
  var ground = Ground.dry()
  for path in [
    Path.fern_steps,
    :gate_road,
    :the_dip,
    :the_dip,
    :pine_trail,
    :left_field,
    :mill_lane,
  ] {
    ground.lay_mats(path)
  }

  expect ground.mats == [Path.the_dip, :pine_trail, :mill_lane] and ground.spare_mats() == 0
}

test "on dry ground, the truck can reach every unit" {
  ground = Ground.dry()
  for unit in Unit.all {
    expect ground.network(:truck).distance(:yard, unit.place) is not none
  }
}
