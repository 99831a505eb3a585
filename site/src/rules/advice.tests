import ./cover { is_worse }
import ./dispatch { Reason }
import ./ground { soaked, takes_mats }

fn after_rain(ticks: Int, full: [Unit]) -> Dispatch {
  var dispatch = Dispatch(soaked(ticks), [0; Unit.all.size])
  for unit in full { dispatch.report_full(unit) }
  dispatch
}

test "the advice is the shortest length of mats, and never leads to a full unit" {
  expect mats_for_area(after_rain(200, []), :woodland) == [Path.lantern_trail]
  expect mats_for_area(after_rain(200, [Unit.glade]), :woodland) == [Path.pine_trail]
  expect mats_for_area(after_rain(200, Unit.all), :woodland) is none
}

test "an area that's cut off is offered a far unit, but one that has a far unit isn't" {
  cut_off = after_rain(200, [Unit.glade, :hilltop, :camp_north])
  expect mats_for_area(cut_off, :woodland) == [Path.lantern_trail, :badger_ride]
  expect mats_for_area(after_rain(0, [Unit.glade, :hilltop, :camp_north]), :woodland) is none
}

test "the truck's advice keeps to wide paths" {
  expect mats_for_truck(soaked(300), :yard, :glade) == [Path.badger_ride]
  expect mats_for_truck(soaked(300), :yard, :woodland) is none
}

test "a unit is only worth reopening for an area that could get to it" {
  expect unit_to_reopen(after_rain(0, [Unit.hilltop, :stage_right]), :big_top) == :hilltop
  expect unit_to_reopen(after_rain(200, [Unit.hilltop]), :big_top) is none
}

type Downpour = Int where 0 <= it <= 250

test "laying the advised mats always improves an area's cover" (
  ticks: Downpour,
  full: List<Unit>,
  area: Area,
) {
  var dispatch = after_rain(ticks, full)
  before = dispatch.cover(area)
  mats = mats_for_area(dispatch, area) else return
  if before == :near or length(mats) > dispatch.facts.ground.spare_mats() { return }
  dispatch.lay_mats(mats)
  expect is_worse(before, dispatch.cover(area))
}

test "people are stranded between areas where they can reach no area and no open unit" {
  dispatch = after_rain(200, [Unit.glade])
  expect is_stranded_between_areas(dispatch, :glade)
    and mats_for_stranded(dispatch, :glade) == [Path.brook_side]
  expect not is_stranded_between_areas(dispatch, :woodland)
    and not is_stranded_between_areas(dispatch, :camp_north)
}

test "a unit is worth reopening if wheelchairs can get to it, whether or not the truck can" {
  // Only trails lead to the Woodland.
  expect unit_to_reopen(after_rain(0, [Unit.glade, :hilltop]), :woodland) == :glade
}

test "a unit that's far off is only worth reopening for an area that's cut off" {
  // The Big Top's only way out is over these mats, to the Food Village. That's 60 m short of both
  // the Kitchens and the Cider Bar, which makes 215 m in all.
  var dispatch = after_rain(200, [Unit.kitchens])
  dispatch.lay_mats([:mill_meadow, :mill_trail])
  expect dispatch.cover(:big_top) == :far and unit_to_reopen(dispatch, :big_top) is none
  for unit in Unit.all { dispatch.report_full(unit) }
  expect unit_to_reopen(dispatch, :big_top) == :kitchens
}

test "mats that lead past the truck to another unit don't stop its pumping" {
  reason = each(Reason.routine, :emergency)
  var dispatch = after_rain(200, [Unit.hilltop])
  expect dispatch.redirect(:glade, reason)
  dispatch.report_pumping(120_000)
  past_the_truck = [Path.lantern_trail, :brook_side]

  // The advice only goes so far if the visit wouldn't give way.
  expect mats_for_area(dispatch, :woodland)
    == past_the_truck[..if reason == :emergency { 2 } else { 1 }]
  dispatch.lay_mats(past_the_truck)
  expect dispatch.facts.everyone_can_spare(:glade) and dispatch.is_pumping(:glade)
}

type DeepMud = Int where 70 <= it <= 200
type Work = drive(Reason) | pump(Reason) | clean

// Does this at a unit, if the rules allow it.
fn work_at(edit dispatch: Dispatch, unit: Unit, work: Work) {
  reason = match work {
    :drive(given) | :pump(given) => given
    :clean => Reason.routine
  }

  if not dispatch.redirect(unit, reason) or work is :drive(_) { return }
  dispatch.report_pumping(0)
  if work != :clean { return }
  dispatch.end_visit()
  dispatch.start_clean(unit, 20)
}

data Trial { metres: Int, after: Dispatch }

fn Trial.new(dispatch: Dispatch, mats: [Path]) -> Trial {
  var after = copy dispatch
  after.lay_mats(mats)
  Trial { metres: length(mats), after }
}

// Lays every set of mats that a route of 150 m could need. Any three soft paths come to more.
fn trials(dispatch: Dispatch) -> List<Trial> {
  closed = Path.all.filter(
    path => takes_mats(path) and not dispatch.facts.ground.is_open(path, :wheelchair)
  )
  var sets = List<List<Path>>()
  for at, path in closed {
    sets.push([path])
    for other in closed[..at] { sets.push([path, other]) }
  }

  sets.filter(mats => length(mats) <= 150).map(mats => Trial(dispatch, mats))
}

fn expect_fewest(
  advice: List<Path>?,
  dispatch: Dispatch,
  tried: [Trial],
  helps: fn(Dispatch) -> Bool,
) {
  fewest = tried.filter(trial => helps(trial.after)).map(trial => trial.metres).min()
  mats = advice else {
    expect fewest is none
    return
  }

  expect helps(Trial(dispatch, mats).after)
  if fewest is some(metres) { expect length(mats) == metres }
}

fn expect_the_best_advice(dispatch: Dispatch) {
  tried = trials(dispatch)
  for area in dispatch.flagged() {
    can_come_down = tried.any(trial => trial.after.cover(area) == :near)
    if can_come_down or dispatch.cover(area) == :far {
      expect_fewest(
        mats_for_area(dispatch, area),
        dispatch,
        tried,
        after => after.cover(area) == :near,
      )
    } else {
      expect_fewest(
        mats_for_area(dispatch, area),
        dispatch,
        tried,
        after => after.cover(area) != :cut_off,
      )
    }
  }

  for place in dispatch.facts.seekers.filter(place => is_stranded_between_areas(dispatch, place)) {
    expect_fewest(
      mats_for_stranded(dispatch, place),
      dispatch,
      tried,
      after => after.open_units().any(
        unit => after.facts.ground.network(:wheelchair).distance(place, unit.place) is not none
      ),
    )
  }
}

test "whatever the truck is doing, the advice is the fewest metres that work when they're laid" (
  ticks: DeepMud,
  full: List<Unit>,
  jobs: List<(Unit, Work)>,
) {
  set_time_limit(120s)
  var dispatch = after_rain(ticks, full)
  dispatch.report_seekers(Place.all.filter(place => is_stranded_between_areas(dispatch, place)))
  for (unit, work) in jobs { work_at(edit dispatch, unit, work) }
  expect_the_best_advice(dispatch)
}

test "people who are stranded are advised a way to a unit unless an emergency has shut it" {
  work = each(Work.pump(:routine), :clean, :drive(:emergency), :pump(:emergency))
  var dispatch = after_rain(200, [Unit.glade])
  dispatch.report_seekers([:glade])
  work_at(edit dispatch, :camp_north, work)
  expect dispatch.open_units().has(:camp_north) == (work is :drive(_))
  expect mats_for_stranded(dispatch, :glade)
    == [if work == :pump(:emergency) { Path.badger_ride } else { Path.brook_side }]
}

fn with_only(unit: Unit, ticks: Int) -> Dispatch {
  after_rain(ticks, Unit.all.filter(other => other != unit))
}

test "a way that takes more mats than there are isn't advised, even if some of it is matted" {
  // The least is Circus Walk, Hill Ride, Camp Green and Tent Row, which come to 265 m.
  var dispatch = with_only(:camp_north, 200)
  expect mats_for_area(dispatch, :big_top) is none
  dispatch.lay_mats([:circus_walk, :hill_ride])
  expect mats_for_area(dispatch, :big_top) is none
}

fn subsets(paths: [Path]) -> List<List<Path>> {
  var sets: List<List<Path>> = [[]]
  for path in paths { sets.append(sets.map(set => set + [path])) }
  sets
}

test "there are always mats to lift that make room for an area's advice, and leave it working" (
  ticks: DeepMud,
  unit: Unit,
  laid: List<Path>,
) {
  var dispatch = with_only(unit, ticks)
  dispatch.lay_mats(laid)
  for area in dispatch.flagged() {
    mats = mats_for_area(dispatch, area) else continue
    expect subsets(dispatch.facts.ground.mats).any(lifted => {
      var after = copy dispatch
      for path in lifted { after.lift_mats(path) }
      after.lay_mats(mats)
      is_worse(dispatch.cover(area), after.cover(area))
    })
  }
}
