import ./clock { at }
import ./truck { truck_size }

test "the truck drives to a unit, empties it, and opens it again" {
  var festival = Festival(:fair, 1)
  expect festival.send_truck(:market, :routine)

  // Market Road is 105 m, so the truck sets out on the first tick and arrives on the sixth.
  festival.run_until(5)
  expect festival.truck.activity(festival.dispatch) == :driving(:market)
  level = festival.tanks.level(:market)
  festival.tick()
  expect not festival.dispatch.open_units().has(:market)
  festival.run_until(6 + level.ceil_div(4000))
  expect festival.tanks.level(:market) == 0 and festival.truck.load == level
  expect festival.dispatch.open_units().has(:market)
    and festival.dispatch.facts.percent(:market) == 0
}

test "a truck that's sent to the yard unloads, and then goes back to work" {
  var festival = Festival(:fair, 1)
  festival.run_until(at(15, 0))
  festival.unload_truck()
  expect festival.truck.activity(festival.dispatch) == :returning
  while festival.truck.load > 0 { festival.tick() }
  expect festival.truck.traveller.is_at(:yard)
  festival.run_until(at(16, 0))
  expect festival.truck.load > 0
}

test "the coordinator's choices don't change who comes, or when" {
  var left_alone = Festival(:washout, 5), managed = Festival(:washout, 5)
  managed.lay_mats(:pine_trail)
  _ = managed.send_truck(:glade, :routine)
  left_alone.run_until(at(17, 0))
  managed.run_until(at(17, 0))
  expect callers(left_alone) == callers(managed)
}

fn callers(festival: Festival) -> List<(Int, Area, Int)> {
  festival.visitors.all().sorted_by(trip => trip.id).map(trip => (trip.began, trip.area, trip.stay))
}

// Has the coordinator do something at random, about once in five minutes.
fn meddle(edit festival: Festival, edit rng: Rng) {
  path = Path.all[rng.below(Path.all.size)]
  unit = Unit.all[rng.below(Unit.all.size)]
  match rng.below(160) {
    0..=3 => festival.lay_mats(path)
    4 => if festival.ground().mats.first() is some(laid) { festival.lift_mats(copy laid) }
    5 | 6 => _ = festival.send_truck(unit, :routine)
    7 => festival.unload_truck()
    else => {}
  }
}

fn expect_sane(festival: Festival) {
  expect not festival.dispatch.is_emergency()
  expect 0 <= festival.truck.load <= truck_size
  for unit in Unit.all {
    inside = festival.visitors.active.count(trip => trip.stage is :inside(used, _) and used == unit)
    expect inside <= (if festival.dispatch.open_units().has(unit) { 1 } else { 0 })
    if festival.tanks.level(unit) == tank_size {
      expect not festival.dispatch.open_units().has(unit)
    }
  }

  for trip in festival.visitors.active {
    if trip.traveller.leg is some(leg) and leg.metres_done == 0 {
      is_matted = festival.ground().mats.has(leg.path)
      expect leg.path.surface != :steps and (is_matted or festival.ground().mud_on(leg.path) < 5000)
    }
  }
}

test "through a day of meddling, nobody is in a shut unit or starts along a closed path" {
  set_time_limit(120s)
  var festival = Festival(each(Forecast.fair, :showers, :washout), each(1, 2)), rng = random.new(9)
  while not festival.is_over() {
    meddle(edit festival, edit rng)
    festival.tick()
    expect_sane(festival)
  }

  expect festival.visitors.finished.size > 600
}

test "a truck that's on its way to unload early can be sent to a unit instead" {
  var festival = Festival(:fair, 1)
  festival.run_until(at(14, 20))
  festival.unload_truck()
  expect festival.truck.activity(festival.dispatch) == :returning
  expect festival.send_truck(:glade, :routine)
  expect festival.truck.activity(festival.dispatch) == :driving(:glade)
}
