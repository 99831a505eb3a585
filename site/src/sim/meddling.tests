// Whole days with a coordinator who gives routine orders at random. The audit adds emergencies.
import random { Rng }
import ../rules/gauge { tank_size }
import ../rules/ground { Layout, takes_mats }
import ../rules/site { Path, Unit }
import ../rules/routes { length }
import ../rules/warnings { Warning }
import ./clock { closing_time }
import ./diary { Event }
import ./festival { Festival }
import ./forecast { Forecast }
import ./review { tally }
import ./truck { truck_size }

// Has the coordinator do something at random, about once in five minutes. Returns true if that was
// a routine order for the truck, and it was accepted.
pub fn meddle(edit festival: Festival, edit rng: Rng) -> Bool {
  path = Path.all[rng.below(Path.all.size)]
  unit = Unit.all[rng.below(Unit.all.size)]
  match rng.below(160) {
    0..=3 => festival.lay_mats([path])
    4 => if festival.ground().mats.first() is some(laid) { festival.lift_mats(copy laid) }
    5 | 6 => return festival.send_truck(unit, :routine)
    7 => festival.unload_truck()
    8 => {
      // The first mats come up, and one order lays them somewhere else.
      mats = festival.ground().mats
      paths = mats[min(1, mats.size)..] + [path].filter(takes_mats)
      if length(paths) <= 240 { festival.move_mats(Layout(paths)) }
    }
    else => {}
  }

  false
}

pub fn expect_sane(festival: Festival) {
  expect 0 <= festival.truck.load <= truck_size
  for unit in Unit.all {
    inside = festival.visitors.active.count(trip => trip.stage is :inside(used, _) and used == unit)
    expect inside <= (if festival.dispatch.open_units().has(unit) { 1 } else { 0 })
    if festival.tanks.level(unit) == tank_size {
      expect not festival.dispatch.open_units().has(unit)
    }
  }

  for trip in festival.visitors.active {
    if trip.traveller.leg is some(leg) and leg.metres_done == 0 {
      is_matted = festival.ground().mats.has(leg.path)
      expect leg.path.surface != :steps and (is_matted or festival.ground().mud_on(leg.path) < 5000)
    }
  }
}

test "through a day of meddling, nobody is in a shut unit or starts along a closed path" {
  set_time_limit(120s)
  var festival = Festival(each(Forecast.fair, :showers, :washout), each(1, 2)), rng = random.new(9)
  while not festival.is_over() {
    _ = meddle(edit festival, edit rng)
    festival.tick()
    expect_sane(festival)
    expect not festival.dispatch.is_emergency()
  }

  expect festival.visitors.finished.size > 600
  festival.tick()
  expect festival.now == closing_time
}

test "each visitor is one door, and every dip is logged beside an estimate that has them all" {
  set_time_limit(120s)
  var festival = Festival(each(Forecast.fair, :showers, :washout), each(1, 2)), rng = random.new(9)
  while not festival.is_over() {
    _ = meddle(edit festival, edit rng)
    before = copy festival.dispatch
    (finished, logged) = (festival.visitors.finished.size, festival.diary.entries.size)
    festival.tick()

    var dips = List<Event>()
    for unit in Unit.all {
      gauge = before.facts.gauges[Int(unit)]
      served = festival.visitors.finished[finished..].count(trip => trip.stage == :served(unit))
      level = festival.tanks.level(unit)
      is_measured = level == 150_000 or festival.dispatch.is_pumping(unit)
      expect festival.dispatch.facts.gauges[Int(unit)].doors
        == (if is_measured { 0 } else { gauge.doors + served })

      if before.is_pumping(unit) or not festival.dispatch.is_pumping(unit) { continue }
      by_doors = min(100, (gauge.last_dip + (gauge.doors + served) * gauge.per_door) / 1500)
      dips.push(:dipped(unit, if level == 150_000 { 100 } else { by_doors }, level / 1500))
    }

    events = festival.diary.entries[logged..].map(entry => entry.event)
    expect events.filter(event => event is :dipped(_, _, _)) == dips
  }
}

test "through days of meddling, an area gets its flag exactly when its warning said" {
  set_time_limit(120s)
  var festival = Festival(each(Forecast.showers, :washout), 3), rng = random.new(3), came_true = 0
  festival.set_cleans_after_pumping(each(false, true))
  var warned = festival.warnings()
  while not festival.is_over() {
    before = copy festival.dispatch
    _ = meddle(edit festival, edit rng)
    festival.tick()
    (earlier, facts) = (replace(edit warned, festival.warnings()), festival.dispatch.facts)
    if facts.ground.mats != before.facts.ground.mats or facts.working != before.facts.working {
      continue
    }

    raised = festival.dispatch.flagged().filter(area => not before.flagged().has(area))
    expect raised == earlier.filter(warning => warning.ticks_left == 1).map(warning => warning.area)
    came_true += raised.size

    // The rest keep their times, and a new one gives the full 30 minutes' notice.
    expect warned
        .filter(warning => warning.ticks_left != 120)
        .map(warning => Warning { ..warning, ticks_left: warning.ticks_left + 1 })
      == earlier.filter(warning => warning.ticks_left != 1)
  }

  expect came_true >= 3
}

// Figures that would move if anything in a day of meddling came a tick sooner or later.
fn fingerprint(forecast: Forecast, seed: Int) -> List<Int> {
  var festival = Festival(forecast, seed), rng = random.new(seed)
  while not festival.is_over() {
    _ = meddle(edit festival, edit rng)
    festival.tick()
  }

  trips = festival.visitors.all()
  entries = festival.diary.entries
  [
    tally(trips).served,
    trips.sum(trip => trip.waited),
    trips.sum(trip => trip.metres()),
    entries.size,
    entries.sum(entry => entry.time),
  ]
}

test "with no cleaning, a seeded day of meddling has exactly these uses, waits, metres and lines" {
  set_time_limit(120s)
  expect fingerprint(:fair, 1) == [757, 5403, 62740, 79, 88543]
  expect fingerprint(:showers, 2) == [698, 21218, 72305, 97, 94223]
  expect fingerprint(:washout, 3) == [410, 59148, 40065, 72, 73520]
}
