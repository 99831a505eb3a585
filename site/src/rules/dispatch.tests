import ./ground { soaked }

// The console on dry ground, with every tank just dipped at this level.
pub fn dry_site(each_tank: Level = 0) -> Dispatch {
  Dispatch(Ground.dry(), [each_tank; Unit.all.size])
}

fn pumping(take dispatch: Dispatch, unit: Unit, reason: Reason = :routine) -> Dispatch {
  expect dispatch.redirect(unit, reason)
  dispatch.report_pumping(90_000)
  dispatch
}

test "an idle truck is given the first visit, and a busy one keeps its own" {
  var dispatch = dry_site()
  dispatch.take_next_call(:yard)
  expect dispatch.visit is none
  for _ in 0..23 { dispatch.count_door(:market) }
  dispatch.take_next_call(:yard)
  expect dispatch.visit?.unit == :market
  dispatch.report_full(:hilltop)
  dispatch.take_next_call(:yard)
  expect dispatch.visit?.unit == :market
}

test "a routine visit to an area's last unit is refused, but an emergency isn't" {
  var dispatch = dry_site()
  dispatch.report_full(:hilltop)
  expect not dispatch.redirect(:stage_right, :routine) and dispatch.visit is none
  expect dispatch.flagged().is_empty()
  expect pumping(dispatch, :stage_right, reason: :emergency).flagged() == [Area.big_top]
}

test "pumping stops when the area's other unit fills" {
  var dispatch = pumping(dry_site(), :stage_right)
  expect not dispatch.open_units().has(:stage_right)
  dispatch.report_full(:hilltop)
  expect dispatch.visit is none and dispatch.open_units().has(:stage_right)
}

test "pumping stops when mud closes the way to the other unit" {
  // The Main Stage can also reach Welfare, until Hedge Side closes on the 84th tick of this rain.
  var dispatch = pumping(Dispatch(soaked(82), [0; Unit.all.size]), :stage_left)
  dispatch.weather(10)
  expect dispatch.is_pumping(:stage_left)
  dispatch.weather(10)
  expect dispatch.visit is none and dispatch.cover(:main_stage) == :near
}

test "pumping stops when the mats to the other unit are lifted" {
  var dispatch = Dispatch(soaked(100), [0; Unit.all.size])
  dispatch.lay_mats([:right_field])
  dispatch = pumping(dispatch, :stage_left)
  dispatch.lift_mats(:right_field)
  expect dispatch.visit is none and dispatch.cover(:main_stage) == :near
}

test "a full unit stays shut while it's pumped, and opens if the truck is then called away" {
  var dispatch = dry_site()
  dispatch.report_full(:market)
  expect dispatch.redirect(:market, :routine) and dispatch.redirect(:glade, :routine)
  expect not dispatch.open_units().has(:market)
  dispatch = pumping(dispatch, :market)
  expect not dispatch.open_units().has(:market)
  expect dispatch.redirect(:glade, :routine) and dispatch.open_units().has(:market)
}

test "an area's way takes a trail that the truck can't, and no mud that only the truck can" {
  expect dry_site().nearest(:woodland) == Nearest { unit: :glade, metres: 65 }
  expect dry_site().way_to_toilet(:woodland) == [Path.lantern_trail]

  // Tent Row, which is 55 m, is at 60%.
  muddy = Dispatch(soaked(100), [0; Unit.all.size])
  expect muddy.nearest(:campsite) == Nearest { unit: :camp_west, metres: 75 }
  expect muddy.way_to_toilet(:campsite) == [Path.camp_green]
  expect muddy.nearest(:woodland) is none and muddy.way_to_toilet(:woodland) is none
}

test "a routine order is called off when its unit becomes an area's last, and an emergency isn't" {
  reason = each(Reason.routine, :emergency)
  var dispatch = pumping(dry_site(), :stage_right, reason: reason)
  dispatch.report_full(:hilltop)
  expect dispatch.is_pumping(:stage_right) == (reason == :emergency)
}

test "an order for the unit that's being pumped changes the reason, and pumping goes on" {
  (first, second) = each((Reason.emergency, Reason.routine), (Reason.routine, Reason.emergency))
  var dispatch = pumping(dry_site(), :stage_right, reason: first)
  expect dispatch.redirect(:stage_right, second)
  expect dispatch.visit == Visit { unit: :stage_right, reason: second, is_pumping: true }
}

test "pumping stops for someone who can reach no other unit, unless it's an emergency or full" {
  (reason, is_full) = (each(Reason.routine, :emergency), each(false, true))
  var dispatch = Dispatch(soaked(200), [0; Unit.all.size])
  if is_full { dispatch.report_full(:glade) }
  dispatch.lay_mats([:brook_side])
  dispatch.report_seekers([Place.glade])
  dispatch = pumping(dispatch, :glade, reason: reason)
  dispatch.lift_mats(:brook_side)
  expect dispatch.is_pumping(:glade) == (reason == :emergency or is_full)
}

test "a move of the mats calls a visit off only if the finished layout can't spare its unit" {
  var dispatch = Dispatch(soaked(100), [0; Unit.all.size])
  dispatch.lay_mats([:right_field])
  dispatch = pumping(dispatch, :stage_left)
  dispatch.move_mats(Layout([:hedge_side]))
  expect dispatch.is_pumping(:stage_left) and dispatch.facts.ground.mats == [Path.hedge_side]
  dispatch.move_mats(Layout([:tent_row]))
  expect dispatch.visit is none and dispatch.cover(:main_stage) == :near
}

fn cleaning(take dispatch: Dispatch, unit: Unit, until: Int = 20) -> Dispatch {
  dispatch.start_clean(unit, until)
  expect dispatch.is_cleaning(unit)
  dispatch
}

test "a unit that's being cleaned is working, but shut to people and the truck until its time" {
  var dispatch = cleaning(dry_site(), :hilltop)
  dispatch.finish_cleans(19)
  expect dispatch.facts.working.has(:hilltop) and not dispatch.open_units().has(:hilltop)
  expect dispatch.nearest(:big_top) == Nearest { unit: :stage_right, metres: 120 }
  expect not dispatch.redirect(:hilltop, each(Reason.routine, :emergency))
    and dispatch.visit is none
  dispatch.finish_cleans(20)
  expect dispatch.nearest(:big_top) == Nearest { unit: :hilltop, metres: 65 }
}

test "an area's last unit within 150 m gets no clean, though others are further off" {
  var dispatch = dry_site()
  dispatch.report_full(:stage_right)
  dispatch.start_clean(:hilltop, 20)
  expect dispatch.cleans.is_empty() and dispatch.flagged().is_empty()
}

test "a clean ends when the area's other unit fills" {
  var dispatch = cleaning(dry_site(), :hilltop)
  dispatch.report_full(:stage_right)
  expect dispatch.cleans.is_empty() and dispatch.flagged().is_empty()
}

test "a clean ends when mud closes the way to the other unit" {
  var dispatch = cleaning(Dispatch(soaked(82), [0; Unit.all.size]), :stage_left)
  dispatch.weather(10)
  expect dispatch.is_cleaning(:stage_left)
  dispatch.weather(10)
  expect dispatch.cleans.is_empty() and dispatch.cover(:main_stage) == :near
}

test "a clean ends when the truck starts to pump the other unit, and not before" {
  var dispatch = cleaning(dry_site(), :hilltop)
  expect dispatch.redirect(:stage_right, each(Reason.routine, :emergency))
  expect dispatch.is_cleaning(:hilltop)
  dispatch.report_pumping(90_000)
  expect dispatch.is_pumping(:stage_right) and dispatch.cleans.is_empty()
  expect dispatch.flagged().is_empty()
}

test "a clean ends for someone who can reach no other unit" {
  var dispatch = cleaning(Dispatch(soaked(200), [0; Unit.all.size]), :glade)
  dispatch.report_seekers([Place.glade])
  expect dispatch.cleans.is_empty()
}

test "a clean ends when mats bring an area to it that has no other unit" {
  var dispatch = cleaning(Dispatch(soaked(200), [0; Unit.all.size]), :glade)
  dispatch.lay_mats([:lantern_trail])
  expect dispatch.cleans.is_empty() and dispatch.cover(:woodland) == :near
}

test "a move of the mats ends a clean only if the finished layout can't spare its unit" {
  var dispatch = Dispatch(soaked(100), [0; Unit.all.size])
  dispatch.lay_mats([:right_field])
  dispatch = cleaning(dispatch, :stage_left)
  dispatch.move_mats(Layout([:hedge_side]))
  expect dispatch.is_cleaning(:stage_left)
  if each(true, false) { dispatch.move_mats(Layout([])) } else { dispatch.lift_mats(:hedge_side) }
  expect dispatch.cleans.is_empty() and dispatch.cover(:main_stage) == :near
}

test "of two cleans that can't both go on, the earlier does" {
  // The Main Stage has Stage Left, Stage Right and Welfare within 150 m.
  (first, second) = each((Unit.stage_left, Unit.welfare), (Unit.welfare, Unit.stage_left))
  var dispatch = cleaning(cleaning(dry_site(), first), second, until: 25)
  dispatch.start_clean(:stage_right, 30)
  expect dispatch.cleans.size == 2
  dispatch.report_full(:stage_right)
  expect dispatch.cleans == [Clean { unit: first, until: 20 }]
}
