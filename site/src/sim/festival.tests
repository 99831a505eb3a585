import ../rules/cover { Cover }
import ../rules/dispatch { Visit }
import ../rules/gauge { Level }
import ../rules/ground { Wheels, dry_network, soaked, takes_mats }
import ../rules/routes { length }
import ../rules/schedule { Reliance }
import ../rules/traveller { Leg }
import ./clock { at }
import ./diary { Event }
import ./review { tally }
import ./truck { truck_size }

test "the truck drives to a unit, empties it, and opens it again" {
  var festival = Festival(:fair, 1)
  expect festival.send_truck(:market, :routine)

  // Market Road is 105 m, so the truck sets out on the first tick and arrives on the sixth.
  festival.run_until(5)
  expect festival.truck.activity(festival.dispatch) == :driving(:market)
  level = festival.tanks.level(:market)
  festival.tick()
  expect not festival.dispatch.open_units().has(:market)
  festival.run_until(6 + level.ceil_div(4000))
  expect festival.tanks.level(:market) == 0 and festival.truck.load == level
  expect festival.dispatch.open_units().has(:market)
    and festival.dispatch.facts.percent(:market) == 0
}

test "a truck that's sent to the yard unloads, and then goes back to work" {
  var festival = Festival(:fair, 1)
  festival.run_until(at(15, 0))
  festival.unload_truck()
  expect festival.truck.activity(festival.dispatch) == :returning
  while festival.truck.load > 0 { festival.tick() }
  expect festival.truck.traveller.is_at(:yard)
  festival.run_until(at(16, 0))
  expect festival.truck.load > 0
}

test "the coordinator's choices don't change who comes, or when" {
  var left_alone = Festival(:washout, 5), managed = Festival(:washout, 5)
  managed.lay_mats([:pine_trail])
  _ = managed.send_truck(:glade, :routine)
  left_alone.run_until(at(17, 0))
  managed.run_until(at(17, 0))
  expect callers(left_alone) == callers(managed)
}

fn callers(festival: Festival) -> List<(Int, Area, Int)> {
  festival.visitors.all().sorted_by(trip => trip.id).map(trip => (trip.began, trip.area, trip.stay))
}

// Has the coordinator do something at random, about once in five minutes. Returns true if that was
// a routine order for the truck, and it was accepted.
fn meddle(edit festival: Festival, edit rng: Rng) -> Bool {
  path = Path.all[rng.below(Path.all.size)]
  unit = Unit.all[rng.below(Unit.all.size)]
  match rng.below(160) {
    0..=3 => festival.lay_mats([path])
    4 => if festival.ground().mats.first() is some(laid) { festival.lift_mats(copy laid) }
    5 | 6 => return festival.send_truck(unit, :routine)
    7 => festival.unload_truck()
    8 => {
      // The first mats come up, and one order lays them somewhere else.
      mats = festival.ground().mats
      paths = mats[min(1, mats.size)..] + [path].filter(takes_mats)
      if length(paths) <= 240 { festival.move_mats(Layout(paths)) }
    }
    else => {}
  }

  false
}

fn expect_sane(festival: Festival) {
  expect 0 <= festival.truck.load <= truck_size
  for unit in Unit.all {
    inside = festival.visitors.active.count(trip => trip.stage is :inside(used, _) and used == unit)
    expect inside <= (if festival.dispatch.open_units().has(unit) { 1 } else { 0 })
    if festival.tanks.level(unit) == tank_size {
      expect not festival.dispatch.open_units().has(unit)
    }
  }

  for trip in festival.visitors.active {
    if trip.traveller.leg is some(leg) and leg.metres_done == 0 {
      is_matted = festival.ground().mats.has(leg.path)
      expect leg.path.surface != :steps and (is_matted or festival.ground().mud_on(leg.path) < 5000)
    }
  }
}

test "through a day of meddling, nobody is in a shut unit or starts along a closed path" {
  set_time_limit(120s)
  var festival = Festival(each(Forecast.fair, :showers, :washout), each(1, 2)), rng = random.new(9)
  while not festival.is_over() {
    _ = meddle(edit festival, edit rng)
    festival.tick()
    expect_sane(festival)
    expect not festival.dispatch.is_emergency()
  }

  expect festival.visitors.finished.size > 600
  festival.tick()
  expect festival.now == closing_time
}

// A day that's checked from outside. It has its own account of the emergencies that were called,
// of when each clean began, and of the time that each area was flagged for.
data Audit {
  festival: Festival,
  emergency: Unit? = none,
  ticks_flagged: [Int; Area.all.size] = [0; Area.all.size],
  ticks_with_last_unit_shut: Int = 0,
  ticks_held_for_people: Int = 0,
  covers: [Cover; Area.all.size] = [Cover.near; Area.all.size],
  troubles: List<Trouble> = [],
  troubles_raised: List<Trouble> = [],
  area_flags_raised: Int = 0,
  is_switch_on: Bool = false,
  cleans_began: Map<Unit, Int> = Map(),
  cleans_missed: Int = 0,
  cleans_given_way: Int = 0,
  last: Glance = Glance {},
  last_step: Step = Step {},
  called_away_from_needed_unit: Int = 0,
}

// How the site stood after the last tick or order.
data Step { time: Int = 0, visit: Visit? = none, mats: List<Path> = [], logged: Int = 0 }

// How the site stood when the cleans were last checked.
data Glance {
  time: Int = 0,
  pumped: Unit? = none,
  open: List<Unit> = [],
  people: List<Place> = [],
  logged: Int = 0,
}

// How far it is to each place on these wheels. This reads only the plan, the mud and the mats, and
// mustn't share code with the rules that it checks.
fn plain_distances(ground: Ground, from: Place, wheels: Wheels = :wheelchair) -> List<Int> {
  too_deep = if wheels == :truck { 7000 } else { 5000 }
  var metres = List.filled(Place.all.size, no_way), before = List<Int>()
  metres[Int(from)] = 0
  while metres != before {
    before = metres
    for path in Path.all {
      if path.surface == :steps { continue }
      if wheels == :truck and path.surface is :boardwalk | :trail { continue }
      if ground.mud_on(path) >= too_deep and not ground.mats.has(path) { continue }
      (a, b) = (Int(path.from), Int(path.to))
      metres[a] = min(metres[a], metres[b] + path.metres)
      metres[b] = min(metres[b], metres[a] + path.metres)
    }
  }

  metres
}

const no_way = 1_000_000

fn plain_cover(metres: Int) -> Cover {
  if metres <= 150 { :near } else if metres < no_way { :far } else { :cut_off }
}

fn Audit.check(edit self) {
  @check_cleans()
  dispatch = @festival.dispatch
  if dispatch.visit?.unit != @emergency { @emergency = none }
  expect dispatch.is_emergency() == (@emergency is not none)

  pumped = Unit.all.first_where(unit => dispatch.is_pumping(unit))
  if pumped is some(unit) { expect @festival.truck.traveller.is_at(unit.place) }
  open = @last.open
  for area in Area.all {
    metres = plain_distances(@festival.ground(), area.place)
    nearest = open.map(unit => metres[Int(unit.place)]).min() else no_way
    expect (dispatch.nearest(area)?.metres else no_way) == nearest
    expect dispatch.cover(area) == plain_cover(nearest)
    expect dispatch.flagged().has(area) == (nearest > 150)

    // The area is no worse off for the truck's being there, unless that's an emergency.
    unit = pumped else continue
    if not dispatch.facts.working.has(unit) { continue }
    if plain_cover(min(nearest, metres[Int(unit.place)])) != plain_cover(nearest) {
      expect @emergency == unit
      @ticks_with_last_unit_shut += 1
    }
  }

  @check_people()
  @check_step()
}

// Checks the flags, and what was logged, after one tick or one order.
fn Audit.check_step(edit self) {
  entries = @festival.diary.entries
  logged = entries[@last_step.logged..].map(entry => entry.event)
  @check_flags(logged)
  @check_ending(logged)
  @last_step = Step {
    time: @festival.now,
    visit: @festival.dispatch.visit,
    mats: @festival.ground().mats,
    logged: entries.size,
  }
}

// The log says that a visit was called off just when time or mats have ended it, and says why.
fn Audit.check_ending(edit self, logged: [Event]) {
  endings = logged.filter(
    event => event is :emptied(_) | :clean_began(_) | :called_off(_, _) | :turned_back(_)
  )
  (ground, facts) = (@festival.ground(), @festival.dispatch.facts)
  ended = @last_step.visit
  if ended is none or ended?.unit == @festival.dispatch.visit?.unit {
    expect endings.is_empty()
    return
  }

  Visit { unit, reason, is_pumping } = ended else panic("there was a visit")
  others = facts.working.filter(other => other != unit)
  is_needed = reason == :routine and is_plainly_needed(ground, unit, others, @last.people)
  if is_pumping and @festival.tanks.level(unit) == 0 {
    expect endings == [Event.emptied(unit)] or endings == [Event.clean_began(unit)]
  } else if @festival.now == @last_step.time and ground.mats == @last_step.mats {
    expect endings.is_empty()
    @called_away_from_needed_unit += Int(is_needed)
  } else if is_needed and facts.working.has(unit) {
    expect endings is [:called_off(named, _)] and named == unit
  } else if plain_distances(ground, unit.place, wheels: :truck)[Int(@festival.truck.place())]
      == no_way {
    expect endings == [Event.turned_back(unit)]
  } else {
    // It came to be needed, and then filled on the same tick.
    expect endings.is_empty() and logged.has(:filled(unit))
  }
}

// Whether an area, or someone at one of these places, would be worse off with just the others.
fn is_plainly_needed(ground: Ground, unit: Unit, others: [Unit], people: [Place]) -> Bool {
  Place.all.any(place => {
    is_area = Area.all.any(area => area.place == place)
    if not is_area and not people.has(place) { return false }
    metres = plain_distances(ground, place)
    (own, next) =
      (metres[Int(unit.place)], others.map(other => metres[Int(other.place)]).min() else no_way)
    (own < no_way and next == no_way) or (is_area and own <= 150 and next > 150)
  })
}

// A clean follows each emptying while the switch is on, and lasts for 20 ticks. It gives way if its
// unit is needed, and for nothing else but the switch.
fn Audit.check_cleans(edit self) {
  (dispatch, now) = (@festival.dispatch, @festival.now)
  pumped = Unit.all.first_where(unit => dispatch.is_pumping(unit))
  people = @festival.visitors.active
    .filter(trip => trip.stage is not :inside(_, _))
    .map(trip => trip.traveller.place)
  open = Unit.all.filter(
    unit => pumped != unit
      and @festival.tanks.level(unit) < tank_size
      and not dispatch.is_cleaning(unit)
  )

  // A tick has several steps, and a clean may have given way at any of them.
  open_throughout = open.filter(unit => @last.open.has(unit))
  var events = List<Event>()
  for unit in Unit.all {
    is_cleaning = dispatch.is_cleaning(unit)
    is_emptied = now > @last.time and @last.pumped == unit and @festival.tanks.level(unit) == 0
    began = @cleans_began.get(unit)
    if began is some(time) and (now - time == 20 or not @is_switch_on) {
      expect not is_cleaning
      events.push(if @is_switch_on { :clean_finished(unit) } else { :clean_cut_short(unit) })
    } else if began is none and not (is_emptied and @is_switch_on) {
      expect not is_cleaning
    } else if is_cleaning {
      expect not is_plainly_needed(@festival.ground(), unit, open, people)
      expect not @festival.visitors.is_occupied(unit) and dispatch.visit?.unit != unit
      if began is none { events.push(:clean_began(unit)) }
    } else if began is not none {
      expect is_plainly_needed(@festival.ground(), unit, open_throughout, people + @last.people)
      events.push(:clean_cut_short(unit))
      @cleans_given_way += 1
    } else {
      expect is_plainly_needed(@festival.ground(), unit, open_throughout, people + @last.people)
      @cleans_missed += 1
    }

    if is_cleaning {
      _ = @cleans_began.get_or_insert(unit, now)
    } else {
      _ = @cleans_began.swap_remove(unit)
    }
  }

  logged = @festival.diary.entries[@last.logged..]
    .map(entry => entry.event)
    .filter(event => event is :clean_began(_) | :clean_finished(_) | :clean_cut_short(_))
  expect logged.size == events.size and events.all(event => logged.has(event))
  @last = Glance { time: now, pumped, open, people, logged: @festival.diary.entries.size }
}

// Leaves the switch on for most of the day.
fn Audit.work_the_switch(edit self, edit rng: Rng) {
  if not rng.chance(if @is_switch_on { 0.005 } else { 0.2 }) { return }
  @is_switch_on = not @is_switch_on
  @festival.set_cleans_after_pumping(@is_switch_on)
  @check()
}

fn plain_troubles(festival: Festival) -> List<Trouble> {
  var troubles = List<Trouble>()
  stranded = festival.visitors.active.filter(trip => trip.stage == :stranded)
  for place in Place.all {
    if not stranded.any(trip => trip.traveller.place == place) { continue }
    metres = plain_distances(festival.ground(), place)
    if Area.all.any(area => metres[Int(area.place)] < no_way) { continue }
    if festival.dispatch.open_units().any(unit => metres[Int(unit.place)] < no_way) { continue }
    troubles.push(:stranded(place))
  }

  to_yard = plain_distances(festival.ground(), :yard, wheels: :truck)
  if to_yard[Int(festival.truck.traveller.place)] == no_way { troubles.push(:truck_cut_off) }
  troubles
}

// The count that stops the clock goes up by one for each flag that's new, and for nothing else.
// Each new flag has one line in the log, and so has an area's or the truck's that eases or comes
// down.
fn Audit.check_flags(edit self, logged: [Event]) {
  var lines = List<Event>()
  for area in Area.all {
    cover = @festival.dispatch.cover(area)
    if Int(cover) > Int(@covers[Int(area)]) { @area_flags_raised += 1 }
    if cover != @covers[Int(area)] { lines.push(:cover_changed(area, cover)) }
    @covers[Int(area)] = cover
  }

  troubles = plain_troubles(@festival)
  raised = troubles.filter(trouble => not @troubles.has(trouble))
  for trouble in raised {
    lines.push(match trouble {
      :stranded(place) => :people_stranded(
        @festival.visitors.active.count(
          trip => trip.stage == :stranded and trip.traveller.place == place
        )
      )
      :truck_cut_off => :truck_cut_off
    })
  }

  if @troubles.has(:truck_cut_off) and not troubles.has(:truck_cut_off) { lines.push(:truck_freed) }
  expect lines == logged.filter(
    event => event is :cover_changed(_, _) | :people_stranded(_) | :truck_cut_off | :truck_freed
  )
  @troubles_raised.append(raised)
  @troubles = troubles
  expect @festival.troubles() == @troubles
  expect @festival.diary.flags_raised == @area_flags_raised + @troubles_raised.size
}

// A unit that's someone's only one is shut by nothing but an emergency, and no other unit is kept
// from the truck, unless an area relies on it.
fn Audit.check_people(edit self) {
  dispatch = @festival.dispatch
  looking = @festival.visitors.active.filter(trip => trip.stage is not :inside(_, _))
  var relying = [0; Unit.all.size]
  for place in Place.all {
    people = looking.count(trip => trip.traveller.place == place)
    if people == 0 { continue }
    metres = plain_distances(@festival.ground(), place)
    [only] = dispatch.facts.working.filter(unit => metres[Int(unit.place)] < no_way) else continue
    relying[Int(only)] += people
  }

  for unit in Unit.all {
    people = relying[Int(unit)]
    if people > 0 and dispatch.visit?.unit == unit { expect @emergency == unit }
    if dispatch.facts.relying_on(unit) is some(:areas(_)) { continue }
    expect dispatch.facts.can_spare(unit) == (people == 0)
    if people > 0 {
      expect dispatch.facts.relying_on(unit) == Reliance.people(people)
    }

    if people > 0 and dispatch.facts.percent(unit) >= 60 { @ticks_held_for_people += 1 }
  }
}

// Now and then, sends the truck to an area's last unit, or gives its own visit again. Either may be
// routine or an emergency.
fn Audit.give_hard_order(edit self, edit rng: Rng) {
  dispatch = @festival.dispatch
  last_units = Unit.all.filter(unit => not dispatch.facts.can_spare(unit))
  unit = match rng.below(60) {
    0 if not last_units.is_empty() => last_units[rng.below(last_units.size)]
    1 => dispatch.visit?.unit else return
    else => return
  }

  reason = if rng.chance(0.5) { Reason.emergency } else { Reason.routine }
  if @festival.send_truck(unit, reason) {
    @emergency = if reason == :emergency { unit } else { none }
  }
}

fn audited_day(forecast: Forecast, seed: Int, has_cleaning: Bool = false) -> Audit {
  var audit = Audit { festival: Festival(forecast, seed) }, rng = random.new(seed)
  while not audit.festival.is_over() {
    if has_cleaning { audit.work_the_switch(edit rng) }

    // A routine order for the emergency's own unit ends the emergency.
    if meddle(edit audit.festival, edit rng) { audit.emergency = none }
    audit.check_step()
    audit.give_hard_order(edit rng)
    audit.check()
    for area in audit.festival.dispatch.flagged() { audit.ticks_flagged[Int(area)] += 1 }
    audit.festival.tick()
    expect_sane(audit.festival)
    audit.check()
  }

  for area in Area.all {
    expect audit.festival.diary.time_flagged(area, closing_time) == audit.ticks_flagged[Int(area)]
  }

  audit
}

test "through days with emergencies, flags are right, and only an emergency shuts a last unit" {
  set_time_limit(120s)
  days = [Forecast.showers, :washout].flat_map(sky => [audited_day(sky, 1), audited_day(sky, 2)])
    + [audited_day(:washout, 4)]

  // These make sure that the days met the hard cases.
  expect days.all(day => day.ticks_with_last_unit_shut > 0)
  expect days.any(day => day.ticks_held_for_people > 0)
  expect days.any(day => day.called_away_from_needed_unit > 0)
  expect days.any(day => day.troubles_raised.has(:truck_cut_off))
  expect days.any(day => day.troubles_raised.any(trouble => trouble is :stranded(_)))
  expect days.any(day => day.festival.diary.entries.any(entry => entry.event is :called_off(_, _)))
}

test "through days with cleaning, a clean gives way just when its unit is needed" {
  set_time_limit(120s)
  days =
    Forecast.all.flat_map(sky => [1, 2].map(seed => audited_day(sky, seed, has_cleaning: true)))

  // These make sure that the days met the hard cases.
  expect days.any(day => day.cleans_missed > 0) and days.any(day => day.cleans_given_way > 0)
  expect days.all(day => day.festival.diary.entries.any(entry => entry.event is :clean_finished(_)))
}

test "a day passes the audit with any crowd, in any weather, and with or without cleaning" (
  forecast: Forecast,
  seed: Int,
  has_cleaning: Bool,
) {
  set_time_limit(120s)
  _ = audited_day(forecast, seed, has_cleaning: has_cleaning)
}

test "someone who has just started along a matted path finishes it, though the mats are lifted" {
  var festival = Festival(:washout, 1)
  festival.lay_mats([:lantern_trail])
  festival.run_until(at(16, 10))
  while not festival.visitors.active.any(has_just_left_woodland) { festival.tick() }
  id = festival.visitors.active.first_where(has_just_left_woodland)?.id
  festival.lift_mats(:lantern_trail)
  expect festival.dispatch.cover(:woodland) == :cut_off
  festival.run_until(festival.now + 6)
  expect festival.visitors.all().any(trip => id == trip.id and trip.traveller.is_at(:glade))
}

fn has_just_left_woodland(trip: Trip) -> Bool {
  trip.traveller.place == :glade and trip.traveller.leg == Leg { path: :lantern_trail }
}

test "a truck that's on its way to unload early can be sent to a unit instead" {
  var festival = Festival(:fair, 1)
  festival.run_until(at(14, 20))
  festival.unload_truck()
  expect festival.truck.activity(festival.dispatch) == :returning
  expect festival.send_truck(:glade, :routine)
  expect festival.truck.activity(festival.dispatch) == :driving(:glade)
}

test "each visitor is one door, and every dip is logged beside an estimate that has them all" {
  set_time_limit(120s)
  var festival = Festival(each(Forecast.fair, :showers, :washout), each(1, 2)), rng = random.new(9)
  while not festival.is_over() {
    _ = meddle(edit festival, edit rng)
    before = copy festival.dispatch
    (finished, logged) = (festival.visitors.finished.size, festival.diary.entries.size)
    festival.tick()

    var dips = List<Event>()
    for unit in Unit.all {
      gauge = before.facts.gauges[Int(unit)]
      served = festival.visitors.finished[finished..].count(trip => trip.stage == :served(unit))
      level = festival.tanks.level(unit)
      is_measured = level == 150_000 or festival.dispatch.is_pumping(unit)
      expect festival.dispatch.facts.gauges[Int(unit)].doors
        == (if is_measured { 0 } else { gauge.doors + served })

      if before.is_pumping(unit) or not festival.dispatch.is_pumping(unit) { continue }
      by_doors = min(100, (gauge.last_dip + (gauge.doors + served) * gauge.per_door) / 1500)
      dips.push(:dipped(unit, if level == 150_000 { 100 } else { by_doors }, level / 1500))
    }

    events = festival.diary.entries[logged..].map(entry => entry.event)
    expect events.filter(event => event is :dipped(_, _, _)) == dips
  }
}

// A dry spell in which only the Glade is due. Mud has cut it off from every area and every other
// unit, but not from the truck. These people have just got there, and the first has gone in.
fn cut_off_at_the_glade(stays: [Int]) -> Festival {
  var festival = Festival(:fair, 1), dips: [Level; Unit.all.size] = [0; Unit.all.size]
  dry = dry_network()
  for stay in stays {
    festival.visitors.add(:woodland, stay, 1.0, 0, dry, [Unit.glade])
  }

  for _ in 0..6 { festival.visitors.advance(0, dry, [Unit.glade]) }
  festival.visitors.let_in(0, [Unit.glade])
  dips[Int(Unit.glade)] = 90_000
  festival.dispatch = Dispatch(soaked(116), dips)
  festival.dispatch.report_seekers(festival.visitors.seekers())
  festival.diary = Diary(festival.dispatch)
  festival
}

test "a unit is held for its last person until they've gone in, and is shut when they come out" {
  var festival = cut_off_at_the_glade([10, 20])
  festival.run_until(9)
  expect festival.dispatch.facts.standing(:glade, :yard) == :held
    and festival.dispatch.visit is none
  expect festival.dispatch.facts.relying_on(:glade) == Reliance.people(1)
  festival.tick()
  expect festival.dispatch.facts.standing(:glade, :yard) == :scheduled
  festival.run_until(29)
  expect festival.truck.activity(festival.dispatch) == :at_the_door(:glade)
  festival.tick()
  expect festival.dispatch.is_pumping(:glade)
}

test "on the opening day left alone, 682 are served, 70 give up, and the longest journey is 560 m" {
  var festival = Festival(:showers, 1)
  festival.run_until(closing_time)
  totals = tally(festival.visitors.all())
  expect (totals.served, totals.gave_up, totals.longest_journey) == (682, 70, 560)
}

test "a visit that's called off for someone is logged, though they go in on the same tick" {
  // Brook Side is the last way out of the Glade, and the washout's first rain closes it.
  var festival = cut_off_at_the_glade([at(14, 5) + 1, 20])
  festival.forecast = :washout
  festival.now = at(14, 5)
  var ground = soaked(99)
  ground.weather(9)
  festival.dispatch = Dispatch(ground, [0; Unit.all.size])
  festival.dispatch.report_seekers(festival.visitors.seekers())
  expect festival.send_truck(:glade, :routine)
  logged = festival.diary.entries.size
  festival.tick()
  expect festival.visitors.queue_length(:glade) == 0
  expect festival.diary.entries[logged].event == :called_off(:glade, :people(1))
}

test "through days of meddling, an area gets its flag exactly when its warning said" {
  set_time_limit(120s)
  var festival = Festival(each(Forecast.showers, :washout), 3), rng = random.new(3), came_true = 0
  festival.set_cleans_after_pumping(each(false, true))
  var warned = festival.warnings()
  while not festival.is_over() {
    before = copy festival.dispatch
    _ = meddle(edit festival, edit rng)
    festival.tick()
    (earlier, facts) = (replace(edit warned, festival.warnings()), festival.dispatch.facts)
    if facts.ground.mats != before.facts.ground.mats or facts.working != before.facts.working {
      continue
    }

    raised = festival.dispatch.flagged().filter(area => not before.flagged().has(area))
    expect raised == earlier.filter(warning => warning.ticks_left == 1).map(warning => warning.area)
    came_true += raised.size

    // The rest keep their times, and a new one gives the full 30 minutes' notice.
    expect warned
        .filter(warning => warning.ticks_left != 120)
        .map(warning => Warning { ..warning, ticks_left: warning.ticks_left + 1 })
      == earlier.filter(warning => warning.ticks_left != 1)
  }

  expect came_true >= 3
}

test "warnings look no further than closing time" {
  expect Forecast.washout.rain_ahead(at(22, 20))
    == List<Rain>.filled(40, 5) + List<Rain>.filled(80, 0)
  expect Forecast.washout.rain_ahead(closing_time - 3).size == 3
  expect Forecast.washout.rain_ahead(closing_time).is_empty()
}

test "a move is judged only when it's done, where lifting by hand would flag and call off" {
  var festival = Festival(:showers, 1)
  festival.lay_mats([:left_field, :hedge_side])
  festival.run_until(at(15, 15))
  expect festival.dispatch.is_pumping(:stage_left)
  (logged, raised) = (festival.diary.entries.size, festival.diary.flags_raised)

  var by_hand = copy festival
  for path in [Path.hedge_side, :left_field] { by_hand.lift_mats(path) }
  expect by_hand.dispatch.visit is none and by_hand.troubles().has(:truck_cut_off)
  expect by_hand.dispatch.flagged().has(:main_stage)

  festival.move_mats(Layout([:mill_meadow, :pine_trail, :right_field]))
  expect festival.dispatch.is_pumping(:stage_left) and festival.diary.flags_raised == raised
  expect festival.diary.entries[logged..].map(entry => entry.event)
    == [Event.cover_changed(:big_top, :near), :cover_changed(:woodland, :near)]
}

// Figures that would move if anything in a day of meddling came a tick sooner or later.
fn fingerprint(forecast: Forecast, seed: Int) -> List<Int> {
  var festival = Festival(forecast, seed), rng = random.new(seed)
  while not festival.is_over() {
    _ = meddle(edit festival, edit rng)
    festival.tick()
  }

  trips = festival.visitors.all()
  entries = festival.diary.entries
  [
    tally(trips).served,
    trips.sum(trip => trip.waited),
    trips.sum(trip => trip.metres()),
    entries.size,
    entries.sum(entry => entry.time),
  ]
}

test "with no cleaning, a seeded day of meddling has exactly these uses, waits, metres and lines" {
  set_time_limit(120s)
  expect fingerprint(:fair, 1) == [757, 5403, 62740, 79, 88543]
  expect fingerprint(:showers, 2) == [698, 21218, 72305, 97, 94223]
  expect fingerprint(:washout, 3) == [410, 59148, 40065, 72, 73520]
}

fn day_with_cleaning(forecast: Forecast) -> Festival {
  var festival = Festival(forecast, 1)
  festival.set_cleans_after_pumping(true)
  festival
}

fn Festival.empty(edit self, unit: Unit, reason: Reason = :routine) {
  expect @send_truck(unit, reason)
  while @dispatch.visit?.unit == unit { @tick() }
  expect @tanks.level(unit) == 0
}

fn Festival.times_of(self, event: Event) -> List<Int> {
  @diary.entries.filter(entry => entry.event == event).map(entry => entry.time)
}

test "an emptied unit is shut for just five more minutes, and the truck doesn't stay" {
  var festival = day_with_cleaning(:fair)
  festival.empty(:market)
  emptied_at = festival.now
  for _ in 0..20 {
    expect not festival.dispatch.open_units().has(:market)
    expect not festival.send_truck(:market, :emergency)
    festival.tick()
    expect festival.dispatch.visit is not none
  }

  expect festival.dispatch.open_units().has(:market)
  expect festival.times_of(:clean_began(:market)) == [emptied_at]
  expect festival.times_of(:clean_finished(:market)) == [emptied_at + 20]
  expect festival.times_of(:emptied(:market)).is_empty()
}

test "turning the switch off ends a clean on its last tick, and it isn't made up" {
  var festival = day_with_cleaning(:fair)
  festival.empty(:market)
  stopped_at = festival.now + 19
  festival.run_until(stopped_at)
  for is_on in [false, true] { festival.set_cleans_after_pumping(is_on) }
  expect festival.dispatch.open_units().has(:market)
  festival.run_until(stopped_at + 5)
  expect festival.times_of(:clean_cut_short(:market)) == [stopped_at]
  expect festival.times_of(:clean_finished(:market)).is_empty()
}

test "an area's last unit opens as soon as an emergency has emptied it" {
  var festival = Festival(:showers, 1)
  festival.run_until(at(15, 15))
  festival.set_cleans_after_pumping(true)
  festival.empty(:camp_west, reason: :emergency)
  expect festival.dispatch.cleans.is_empty() and festival.dispatch.cover(:campsite) == :near
  expect festival.times_of(:emptied(:camp_west)).last() == festival.now
}

test "a visit to a tank that was empty already brings a clean only if the truck sees it through" {
  var festival = Festival(:fair, 1)
  festival.empty(:market)
  festival.set_cleans_after_pumping(true)
  expect festival.send_truck(:market, :routine)
  festival.tick()
  expect festival.dispatch.is_pumping(:market) and festival.tanks.level(:market) == 0
  is_called_away = each(false, true)
  if is_called_away { expect festival.send_truck(:glade, :routine) }
  festival.tick()
  expect festival.dispatch.is_cleaning(:market) == not is_called_away
}

test "an order isn't logged as mud's doing, though mud was about to turn the truck back" {
  var festival = Festival(:washout, 1)
  festival.lay_mats([:badger_ride])
  festival.run_until(at(17, 45))
  expect festival.send_truck(:glade, :emergency)
  festival.lift_mats(:badger_ride)

  var left_alone = copy festival
  left_alone.tick()
  expect left_alone.times_of(:turned_back(:glade)) == [at(17, 45) + 1]
  expect festival.send_truck(:market, :routine)
  expect festival.times_of(:turned_back(:glade)).is_empty()
}
