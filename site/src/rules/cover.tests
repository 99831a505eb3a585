import ./ground { dry_network }
import ./site { Path }

test "on a dry day, every unit can be spared" {
  network = dry_network()
  for area in Area.all { expect cover(network, area, Unit.all) == :near }
  for unit in Unit.all { expect areas_can_spare(network, unit, Unit.all) }
}

test "the nearest unit is the nearest without steps" {
  // The Cider Bar is 65 m from the Big Top by the steps.
  found = nearest(dry_network(), :big_top, [Unit.cider_bar, :stage_right])
  expect found == Nearest { unit: :stage_right, metres: 120 }
}

test "a unit that's over 150 m away isn't within easy reach" {
  by_the_oak = Network([Path.the_dip, :oak_ride])
  expect distance(by_the_oak, :main_stage, :stage_right) == 160
  expect cover(by_the_oak, :main_stage, Unit.all) == :far
  expect distance(dry_network(), :food_village, :stage_right) == 155
  expect cover(dry_network(), :food_village, [Unit.stage_right]) == :far
  expect cover(dry_network(), :front_gate, [Unit.kitchens]) == :near  // That's 140 m.
  expect cover(dry_network(), :front_gate, []) == :cut_off
}

test "a cover is worse only than those that are nearer" {
  expect Cover.all.map(cover => Cover.all.filter(other => is_worse(cover, other)).size) == [0, 1, 2]
  expect is_worse(:far, :near) and is_worse(:cut_off, :near) and is_worse(:cut_off, :far)
}

test "an area relies on its last unit within easy reach, even if that stands in another area" {
  open = without(Unit.all, :hilltop)
  expect areas_relying_on(dry_network(), :stage_right, open) == [Area.big_top]
}

test "an area relies on its last unit of all, however far off that is" {
  expect areas_relying_on(dry_network(), :market, [Unit.market]) == Area.all
}

test "a unit that's closed already can be spared, as can one that nobody can reach" {
  expect areas_can_spare(dry_network(), :glade, [Unit.market])
  expect areas_can_spare(Network([]), :market, [Unit.market])
}
