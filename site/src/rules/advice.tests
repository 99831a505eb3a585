import ./ground { soaked }

fn after_rain(ticks: Int, full: [Unit]) -> Dispatch {
  var dispatch = Dispatch(soaked(ticks), [0; Unit.all.size])
  for unit in full { dispatch.report_full(unit) }
  dispatch
}

test "the advice is the shortest length of mats, and never leads to a full unit" {
  expect mats_for_area(after_rain(200, []), :woodland) == [Path.lantern_trail]
  expect mats_for_area(after_rain(200, [Unit.glade]), :woodland) == [Path.pine_trail]
  expect mats_for_area(after_rain(200, Unit.all), :woodland) is none
}

test "an area that's cut off is offered a far unit, but one that has a far unit isn't" {
  cut_off = after_rain(200, [Unit.glade, :hilltop, :camp_north])
  expect mats_for_area(cut_off, :woodland) == [Path.lantern_trail, :badger_ride]
  expect mats_for_area(after_rain(0, [Unit.glade, :hilltop, :camp_north]), :woodland) is none
}

test "the truck's advice keeps to wide paths" {
  expect mats_for_truck(soaked(300), :yard, :glade) == [Path.badger_ride]
  expect mats_for_truck(soaked(300), :yard, :woodland) is none
}

test "a unit is only worth reopening for an area that could get to it" {
  expect unit_to_reopen(after_rain(0, [Unit.hilltop, :stage_right]), :big_top) == :hilltop
  expect unit_to_reopen(after_rain(200, [Unit.hilltop]), :big_top) is none
}

type Downpour = Int where 0 <= it <= 250

test "laying the advised mats always improves an area's cover" (
  ticks: Downpour,
  full: List<Unit>,
  area: Area,
) {
  var dispatch = after_rain(ticks, full)
  before = dispatch.cover(area)
  mats = mats_for_area(dispatch, area) else return
  if before == :near or length(mats) > dispatch.facts.ground.spare_mats() { return }
  dispatch.lay_mats(mats)
  expect Int(dispatch.cover(area)) < Int(before)
}

test "a place is an island if it's cut off from every area and every open unit" {
  dispatch = after_rain(200, [Unit.glade])
  expect is_island(dispatch, :glade) and mats_off_island(dispatch, :glade) == [Path.brook_side]
  expect not is_island(dispatch, :woodland) and not is_island(dispatch, :camp_north)
}

test "a unit is worth reopening if wheelchairs can get to it, whether or not the truck can" {
  // Only trails lead to the Woodland.
  expect unit_to_reopen(after_rain(0, [Unit.glade, :hilltop]), :woodland) == :glade
}

test "a unit that's far off is only worth reopening for an area that's cut off" {
  // The Big Top's only way out is over these mats, to the Food Village. That's 60 m short of both
  // the Kitchens and the Cider Bar, which makes 215 m in all.
  var dispatch = after_rain(200, [Unit.kitchens])
  dispatch.lay_mats([:mill_meadow, :mill_trail])
  expect dispatch.cover(:big_top) == :far and unit_to_reopen(dispatch, :big_top) is none
  for unit in Unit.all { dispatch.report_full(unit) }
  expect unit_to_reopen(dispatch, :big_top) == :kitchens
}

test "advised mats that lead past the truck to another unit don't stop its pumping" {
  var dispatch = after_rain(200, [Unit.hilltop])
  expect dispatch.redirect(:glade, :routine)
  dispatch.report_pumping(120_000)
  advised = [Path.lantern_trail, :brook_side]
  expect mats_for_area(dispatch, :woodland) == advised
  dispatch.lay_mats(advised)
  expect dispatch.facts.can_spare(:glade) and dispatch.is_pumping(:glade)
}
