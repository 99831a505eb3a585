import random
import ../sim/clock { at, minutes }
import ../sim/festival { Festival }
import ../sim/forecast { Forecast }
import ../sim/programme { shows }
import ../sim/review { tally }
import ./ground { soaked }
import ./dispatch { Dispatch }

// A day on which the plan is taken at the start, and again every quarter of an hour.
fn planned_day(forecast: Forecast) -> Festival {
  var festival = Festival(forecast, 1)
  while not festival.is_over() {
    festival.move_mats(festival.situation().best_layout())
    festival.run_until(festival.now + minutes(15))
  }

  festival
}

test "with the plan, nobody gives up on a day of showers, and no area is flagged" {
  set_time_limit(120s)
  festival = planned_day(:showers)
  totals = tally(festival.visitors.all())
  expect (totals.served, totals.gave_up, totals.longest_journey) == (756, 0, 370)
  expect not festival.diary.entries.any(entry => entry.event is :cover_changed(_, _))
}

test "with the plan, far fewer give up on a washout" {
  set_time_limit(120s)
  expect tally(planned_day(:washout).visitors.all()).gave_up == 48
}

test "a tie goes to the same layout, whatever order the mats were laid in" {
  var one = Dispatch(soaked(300), [0; Unit.all.size]), other = copy one
  one.lay_mats([:stall_row, :the_dip])
  other.lay_mats([:the_dip, :stall_row])
  plans = [one, other].map(dispatch => {
    (facts, crowds) = (dispatch.facts, List.filled(Area.all.size, 10))
    Situation { soon: facts.ground, facts, truck_at: :yard, crowds }.best_layout()
  })

  expect plans[0] == plans[1]
}

// What follows is a plain model of the seven counts in README.md. It reads only the site, the
// programme and the day itself, and mustn't share code with the rules that it checks.
const no_way = 1_000_000

fn plain_layouts() -> List<List<Path>> {
  var found: List<List<Path>> = [[]]
  for path in Path.all.filter(path => path.surface is :grass | :trail) {
    found.append(
      found.map(paths => paths + [path]).filter(paths => paths.sum(one => Int(one.metres)) <= 240)
    )
  }

  found
}

// Watches the day go by, to see how deep each path's mud gets.
fn plain_peaks(festival: Festival) -> List<Int> {
  var later = copy festival, peaks = Path.all.map(path => Int(festival.ground().mud_on(path)))
  for _ in 0..120 {
    later.tick()
    peaks = Path.all.map(path => max(peaks[Int(path)], later.ground().mud_on(path)))
  }

  peaks
}

fn plain_distances(open: [Path], from: Place) -> List<Int> {
  var metres = List.filled(Place.all.size, no_way), before = List<Int>()
  metres[Int(from)] = 0
  while metres != before {
    before = metres
    for path in open {
      (a, b) = (Int(path.from), Int(path.to))
      metres[a] = min(metres[a], metres[b] + path.metres)
      metres[b] = min(metres[b], metres[a] + path.metres)
    }
  }

  metres
}

fn plain_crowd(area: Area, now: Int) -> Int {
  var drawn_to = shows[0].area
  for i in 1..shows.size {
    if 2 * now >= shows[i - 1].to + shows[i].from { drawn_to = shows[i].area }
  }

  usual = if area == :woodland { 6 } else if area == :food_village { 14 } else { 10 }
  if area == drawn_to { usual + 40 } else { usual }
}

fn plain_faults(festival: Festival, peaks: [Int], mats: [Path]) -> List<Int> {
  (ground, facts) = (festival.ground(), festival.dispatch.facts)
  level = Path.all.filter(path => path.surface != :steps)
  now = level.filter(path => mats.has(path) or ground.mud_on(path) < 5000)
  soon = level.filter(path => mats.has(path) or peaks[Int(path)] < 5000)
  wide = level.filter(path => path.surface is :track | :grass)
  driving = plain_distances(
    wide.filter(path => mats.has(path) or peaks[Int(path)] < 7000),
    festival.truck.traveller.place,
  )

  var faults = List.filled(7, 0), relied_on = List<Unit>()
  for place in Place.all {
    here = festival.visitors.active.filter(trip => trip.traveller.place == place)
    people = here.count(trip => trip.stage is not :inside(_, _))
    if people > 0 and within(no_way - 1, now, place, facts.working).is_empty() {
      faults[0] += people
    }
  }

  if driving[Int(Place.yard)] == no_way { faults[1] = 1 }
  for area in Area.all {
    crowd = plain_crowd(area, festival.now)
    near = within(150, soon, area.place, facts.working)
    reached = within(no_way - 1, soon, area.place, facts.working)
    if within(no_way - 1, now, area.place, facts.working).is_empty() { faults[2] += crowd }
    if near.is_empty() { faults[3] += crowd }
    if reached.size < 2 { faults[5] += crowd }
    if near is [only] { relied_on.push(only) }
    if reached is [only] { relied_on.push(only) }
  }

  for unit in Unit.all {
    is_due = facts.gauges[Int(unit)].estimate() >= 90_000 or not facts.working.has(unit)
    if is_due and (driving[Int(unit.place)] == no_way or relied_on.has(unit)) { faults[4] += 1 }
  }

  for path in Path.all {
    if mats.has(path) != ground.mats.has(path) { faults[6] += path.metres }
  }

  faults
}

fn within(most: Int, open: [Path], from: Place, units: [Unit]) -> List<Unit> {
  metres = plain_distances(open, from)
  units.filter(unit => metres[Int(unit.place)] <= most)
}

// Checks the plan against every layout. Returns the rules that put the plan ahead of some other.
fn check_plan(festival: Festival) -> Set<Int> {
  (situation, peaks) = (festival.situation(), plain_peaks(festival))
  best = plain_faults(festival, peaks, situation.best_layout().paths)
  var deciding = Set<Int>()
  for paths in plain_layouts() {
    (plain, ours) = (plain_faults(festival, peaks, paths), situation.faults(Layout(paths)))
    expect best <= plain
    expect plain == [
      ours.people_cut_off,
      Int(ours.is_truck_cut_off),
      ours.crowd_cut_off,
      ours.crowd_with_none_near,
      ours.units_left_to_fill,
      ours.crowd_with_no_spare,
      ours.metres_moved,
    ]

    for rule in 1..=7 {
      if best[..rule - 1] == plain[..rule - 1] and best[rule - 1] < plain[rule - 1] {
        deciding.add(rule)
      }
    }
  }

  deciding
}

test "through days of random mats and visits, no layout beats the plan in a plain model" {
  set_time_limit(240s)
  layouts = plain_layouts()
  var deciding = Set<Int>()
  for (forecast, seed) in [(Forecast.showers, 29), (Forecast.washout, 1), (Forecast.washout, 2)] {
    var festival = Festival(forecast, seed), rng = random.new(seed)
    while not festival.is_over() {
      for rule in check_plan(festival) { deciding.add(rule) }
      festival.move_mats(Layout(layouts[rng.below(layouts.size)]))
      festival.run_until(festival.now + rng.between(30, 300))
      _ = festival.send_truck(Unit.all[rng.below(Unit.all.size)], :emergency)
      festival.run_until(festival.now + rng.between(1, 40))
    }
  }

  // This makes sure that the days met the hard cases.
  expect deciding.size == 7
}
