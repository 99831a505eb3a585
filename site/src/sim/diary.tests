import ../rules/dispatch { dry_site }
import ../rules/ground { soaked }

const half_full = 75_000

// Takes in both the units and the flags, with the truck at the yard and nobody about.
fn Diary.look(edit self, time: Int, dispatch: Dispatch) {
  @note_units(time, dispatch, :yard, :change_on_site)
  @note_flags(time, dispatch, Truck(), Visitors())
}

fn Diary.events(self) -> List<Event> { @entries.map(entry => entry.event) }

test "a visit is recorded with the estimate and what the dip found" {
  var dispatch = dry_site(each_tank: half_full), diary = Diary(dispatch)
  _ = dispatch.redirect(:glade, :routine)
  for time, level in [90_000, 45_000] {
    dispatch.report_pumping(level)
    diary.look(time, dispatch)
  }

  dispatch.report_pumping(0)
  dispatch.end_visit()
  diary.look(2, dispatch)
  expect diary.events() == [Event.dipped(:glade, 50, 60), :emptied(:glade)]
}

test "a visit that's called off is recorded with the area that needs the unit" {
  var dispatch = dry_site(each_tank: half_full)
  _ = dispatch.redirect(:stage_right, :routine)
  var diary = Diary(dispatch)
  dispatch.report_full(:hilltop)
  diary.look(1, dispatch)
  expect diary.events() == [Event.filled(:hilltop), :called_off(:stage_right, :areas([:big_top]))]
}

test "an area's outages run from each flag to the next change, or to now" {
  var dispatch = dry_site(each_tank: half_full), diary = Diary(dispatch)
  dispatch.report_full(:hilltop)
  dispatch.report_full(:stage_right)
  diary.look(10, dispatch)
  diary.look(25, dry_site(each_tank: half_full))
  for unit in Unit.all { dispatch.report_full(unit) }
  diary.look(40, dispatch)
  expect diary.outages(:big_top, 100)
    == [Outage { from: 10, to: 25, cover: :far }, Outage { from: 40, to: 100, cover: :cut_off }]
  expect diary.time_flagged(:big_top, 100) == 75 and diary.time_flagged(:campsite, 100) == 60
  expect diary.flags_raised == 7
}

test "a visit that mud has put out of reach is recorded" {
  var dispatch = Dispatch(soaked(300), [0; Unit.all.size])
  _ = dispatch.redirect(:glade, :emergency)
  var diary = Diary(dispatch)
  dispatch.end_visit()
  diary.look(1, dispatch)
  expect diary.events() == [Event.turned_back(:glade)]
}

test "a visit that becomes an emergency in mid-pump is recorded as that, and isn't dipped twice" {
  var dispatch = dry_site(each_tank: half_full), diary = Diary(dispatch)
  _ = dispatch.redirect(:glade, :routine)
  dispatch.report_pumping(90_000)
  diary.look(1, dispatch)
  _ = dispatch.redirect(:glade, :emergency)
  diary.look(2, dispatch)
  expect diary.events() == [Event.dipped(:glade, 50, 60), :emergency(:glade)]
}

test "an amber flag that turns red counts as a new one, but a red one that turns amber doesn't" {
  var amber = dry_site(each_tank: half_full)
  for unit in Unit.all {
    if unit != :market { amber.report_full(unit) }
  }

  var red = copy amber, diary = Diary(amber)
  red.report_full(:market)

  // The Market is in easy reach of the Front Gate and the Food Village, and far from the other
  // four.
  diary.look(1, red)
  expect diary.flags_raised == 6
  diary.look(2, amber)
  expect diary.flags_raised == 6
}
