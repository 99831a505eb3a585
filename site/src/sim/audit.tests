// Whole days of random orders, checked after every step against a plain model.
import random { Rng }
import ../rules/cover { Cover }
import ../rules/dispatch { Reason, Visit }
import ../rules/gauge { tank_size }
import ../rules/ground { Ground, Wheels }
import ../rules/plan { Area, Path, Place, Unit }
import ../rules/schedule { Reliance }
import ./clock { closing_time }
import ./diary { Event, Trouble }
import ./festival { Festival }
import ./forecast { Forecast }
import ./meddling { expect_sane, meddle }

// A day that's checked from outside. It has its own account of the emergencies that were called,
// of when each clean began, and of the time that each area was flagged for.
data Audit {
  festival: Festival,
  emergency: Unit? = none,
  ticks_flagged: [Int; Area.all.size] = [0; Area.all.size],
  ticks_with_last_unit_shut: Int = 0,
  ticks_held_for_people: Int = 0,
  covers: [Cover; Area.all.size] = [Cover.near; Area.all.size],
  troubles: List<Trouble> = [],
  troubles_raised: List<Trouble> = [],
  area_flags_raised: Int = 0,
  is_switch_on: Bool = false,
  cleans_began: Map<Unit, Int> = Map(),
  cleans_missed: Int = 0,
  cleans_given_way: Int = 0,
  last: Glance = Glance {},
  last_step: Step = Step {},
  called_away_from_needed_unit: Int = 0,
}

// How the site stood after the last tick or order.
data Step { time: Int = 0, visit: Visit? = none, mats: List<Path> = [], logged: Int = 0 }

// How the site stood when the cleans were last checked.
data Glance {
  time: Int = 0,
  pumped: Unit? = none,
  open: List<Unit> = [],
  people: List<Place> = [],
  logged: Int = 0,
}

// How far it is to each place on these wheels. This reads only the plan, the mud and the mats, and
// mustn't share code with the rules that it checks.
fn plain_distances(ground: Ground, from: Place, wheels: Wheels = :wheelchair) -> List<Int> {
  too_deep = if wheels == :truck { 7000 } else { 5000 }
  var metres = List.filled(Place.all.size, no_way), before = List<Int>()
  metres[Int(from)] = 0
  while metres != before {
    before = metres
    for path in Path.all {
      if path.surface == :steps { continue }
      if wheels == :truck and path.surface is :boardwalk | :trail { continue }
      if ground.mud_on(path) >= too_deep and not ground.mats.has(path) { continue }
      (a, b) = (Int(path.from), Int(path.to))
      metres[a] = min(metres[a], metres[b] + path.metres)
      metres[b] = min(metres[b], metres[a] + path.metres)
    }
  }

  metres
}

const no_way = 1_000_000

fn plain_cover(metres: Int) -> Cover {
  if metres <= 150 { :near } else if metres < no_way { :far } else { :cut_off }
}

fn Audit.check(edit self) {
  @check_cleans()
  dispatch = @festival.dispatch
  if dispatch.visit?.unit != @emergency { @emergency = none }
  expect dispatch.is_emergency() == (@emergency is not none)

  pumped = Unit.all.first_where(unit => dispatch.is_pumping(unit))
  if pumped is some(unit) { expect @festival.truck.traveller.is_at(unit.place) }
  open = @last.open
  for area in Area.all {
    metres = plain_distances(@festival.ground(), area.place)
    nearest = open.map(unit => metres[Int(unit.place)]).min() else no_way
    expect (dispatch.nearest(area)?.metres else no_way) == nearest
    expect dispatch.cover(area) == plain_cover(nearest)
    expect dispatch.flagged().has(area) == (nearest > 150)

    // The area is no worse off for the truck's being there, unless that's an emergency.
    unit = pumped else continue
    if not dispatch.facts.working.has(unit) { continue }
    if plain_cover(min(nearest, metres[Int(unit.place)])) != plain_cover(nearest) {
      expect @emergency == unit
      @ticks_with_last_unit_shut += 1
    }
  }

  @check_people()
  @check_step()
}

// Checks the flags, and what was logged, after one tick or one order.
fn Audit.check_step(edit self) {
  entries = @festival.diary.entries
  logged = entries[@last_step.logged..].map(entry => entry.event)
  @check_flags(logged)
  @check_ending(logged)
  @last_step = Step {
    time: @festival.now,
    visit: @festival.dispatch.visit,
    mats: @festival.ground().mats,
    logged: entries.size,
  }
}

// The log says that a visit was called off just when time or mats have ended it, and says why.
fn Audit.check_ending(edit self, logged: [Event]) {
  endings = logged.filter(
    event => event is :emptied(_) | :clean_began(_) | :called_off(_, _) | :turned_back(_)
  )
  (ground, facts) = (@festival.ground(), @festival.dispatch.facts)
  ended = @last_step.visit
  if ended is none or ended?.unit == @festival.dispatch.visit?.unit {
    expect endings.is_empty()
    return
  }

  Visit { unit, reason, is_pumping } = ended else panic("there was a visit")
  others = facts.working.filter(other => other != unit)
  is_needed = reason == :routine and is_plainly_needed(ground, unit, others, @last.people)
  if is_pumping and @festival.tanks.level(unit) == 0 {
    expect endings == [Event.emptied(unit)] or endings == [Event.clean_began(unit)]
  } else if @festival.now == @last_step.time and ground.mats == @last_step.mats {
    expect endings.is_empty()
    @called_away_from_needed_unit += Int(is_needed)
  } else if is_needed and facts.working.has(unit) {
    expect endings is [:called_off(named, _)] and named == unit
  } else if plain_distances(ground, unit.place, wheels: :truck)[Int(@festival.truck.place())]
      == no_way {
    expect endings == [Event.turned_back(unit)]
  } else {
    // It came to be needed, and then filled on the same tick.
    expect endings.is_empty() and logged.has(:filled(unit))
  }
}

// Whether an area, or someone at one of these places, would be worse off with just the others.
fn is_plainly_needed(ground: Ground, unit: Unit, others: [Unit], people: [Place]) -> Bool {
  Place.all.any(place => {
    is_area = Area.all.any(area => area.place == place)
    if not is_area and not people.has(place) { return false }
    metres = plain_distances(ground, place)
    (own, next) =
      (metres[Int(unit.place)], others.map(other => metres[Int(other.place)]).min() else no_way)
    (own < no_way and next == no_way) or (is_area and own <= 150 and next > 150)
  })
}

// A clean follows each emptying while the switch is on, and lasts for 20 ticks. It gives way if its
// unit is needed, and for nothing else but the switch.
fn Audit.check_cleans(edit self) {
  (dispatch, now) = (@festival.dispatch, @festival.now)
  pumped = Unit.all.first_where(unit => dispatch.is_pumping(unit))
  people = @festival.visitors.active
    .filter(trip => trip.stage is not :inside(_, _))
    .map(trip => trip.traveller.place)
  open = Unit.all.filter(
    unit => pumped != unit
      and @festival.tanks.level(unit) < tank_size
      and not dispatch.is_cleaning(unit)
  )

  // A tick has several steps, and a clean may have given way at any of them.
  open_throughout = open.filter(unit => @last.open.has(unit))
  var events = List<Event>()
  for unit in Unit.all {
    is_cleaning = dispatch.is_cleaning(unit)
    is_emptied = now > @last.time and @last.pumped == unit and @festival.tanks.level(unit) == 0
    began = @cleans_began.get(unit)
    if began is some(time) and (now - time == 20 or not @is_switch_on) {
      expect not is_cleaning
      events.push(if @is_switch_on { :clean_finished(unit) } else { :clean_cut_short(unit) })
    } else if began is none and not (is_emptied and @is_switch_on) {
      expect not is_cleaning
    } else if is_cleaning {
      expect not is_plainly_needed(@festival.ground(), unit, open, people)
      expect not @festival.visitors.is_occupied(unit) and dispatch.visit?.unit != unit
      if began is none { events.push(:clean_began(unit)) }
    } else if began is not none {
      expect is_plainly_needed(@festival.ground(), unit, open_throughout, people + @last.people)
      events.push(:clean_cut_short(unit))
      @cleans_given_way += 1
    } else {
      expect is_plainly_needed(@festival.ground(), unit, open_throughout, people + @last.people)
      @cleans_missed += 1
    }

    if is_cleaning {
      _ = @cleans_began.get_or_insert(unit, now)
    } else {
      _ = @cleans_began.swap_remove(unit)
    }
  }

  logged = @festival.diary.entries[@last.logged..]
    .map(entry => entry.event)
    .filter(event => event is :clean_began(_) | :clean_finished(_) | :clean_cut_short(_))
  expect logged.size == events.size and events.all(event => logged.has(event))
  @last = Glance { time: now, pumped, open, people, logged: @festival.diary.entries.size }
}

// Leaves the switch on for most of the day.
fn Audit.work_the_switch(edit self, edit rng: Rng) {
  if not rng.chance(if @is_switch_on { 0.005 } else { 0.2 }) { return }
  @is_switch_on = not @is_switch_on
  @festival.set_cleans_after_pumping(@is_switch_on)
  @check()
}

fn plain_troubles(festival: Festival) -> List<Trouble> {
  var troubles = List<Trouble>()
  stranded = festival.visitors.active.filter(trip => trip.stage == :stranded)
  for place in Place.all {
    if not stranded.any(trip => trip.traveller.place == place) { continue }
    metres = plain_distances(festival.ground(), place)
    if Area.all.any(area => metres[Int(area.place)] < no_way) { continue }
    if festival.dispatch.open_units().any(unit => metres[Int(unit.place)] < no_way) { continue }
    troubles.push(:stranded(place))
  }

  to_yard = plain_distances(festival.ground(), :yard, wheels: :truck)
  if to_yard[Int(festival.truck.traveller.place)] == no_way { troubles.push(:truck_cut_off) }
  troubles
}

// The count that stops the clock goes up by one for each flag that's new, and for nothing else.
// Each new flag has one line in the log, and so has an area's or the truck's that eases or comes
// down.
fn Audit.check_flags(edit self, logged: [Event]) {
  var lines = List<Event>()
  for area in Area.all {
    cover = @festival.dispatch.cover(area)
    if Int(cover) > Int(@covers[Int(area)]) { @area_flags_raised += 1 }
    if cover != @covers[Int(area)] { lines.push(:cover_changed(area, cover)) }
    @covers[Int(area)] = cover
  }

  troubles = plain_troubles(@festival)
  raised = troubles.filter(trouble => not @troubles.has(trouble))
  for trouble in raised {
    lines.push(match trouble {
      :stranded(place) => :people_stranded(
        @festival.visitors.active.count(
          trip => trip.stage == :stranded and trip.traveller.place == place
        )
      )
      :truck_cut_off => :truck_cut_off
    })
  }

  if @troubles.has(:truck_cut_off) and not troubles.has(:truck_cut_off) { lines.push(:truck_freed) }
  expect lines == logged.filter(
    event => event is :cover_changed(_, _) | :people_stranded(_) | :truck_cut_off | :truck_freed
  )
  @troubles_raised.append(raised)
  @troubles = troubles
  expect @festival.troubles() == @troubles
  expect @festival.diary.flags_raised == @area_flags_raised + @troubles_raised.size
}

// A unit that's someone's only one is shut by nothing but an emergency, and no other unit is kept
// from the truck, unless an area relies on it.
fn Audit.check_people(edit self) {
  dispatch = @festival.dispatch
  looking = @festival.visitors.active.filter(trip => trip.stage is not :inside(_, _))
  var relying = [0; Unit.all.size]
  for place in Place.all {
    people = looking.count(trip => trip.traveller.place == place)
    if people == 0 { continue }
    metres = plain_distances(@festival.ground(), place)
    [only] = dispatch.facts.working.filter(unit => metres[Int(unit.place)] < no_way) else continue
    relying[Int(only)] += people
  }

  for unit in Unit.all {
    people = relying[Int(unit)]
    if people > 0 and dispatch.visit?.unit == unit { expect @emergency == unit }
    if dispatch.facts.relying_on(unit) is some(:areas(_)) { continue }
    expect dispatch.facts.can_spare(unit) == (people == 0)
    if people > 0 {
      expect dispatch.facts.relying_on(unit) == Reliance.people(people)
    }

    if people > 0 and dispatch.facts.percent(unit) >= 60 { @ticks_held_for_people += 1 }
  }
}

// Now and then, sends the truck to an area's last unit, or gives its own visit again. Either may be
// routine or an emergency.
fn Audit.give_hard_order(edit self, edit rng: Rng) {
  dispatch = @festival.dispatch
  last_units = Unit.all.filter(unit => not dispatch.facts.can_spare(unit))
  unit = match rng.below(60) {
    0 if not last_units.is_empty() => last_units[rng.below(last_units.size)]
    1 => dispatch.visit?.unit else return
    else => return
  }

  reason = if rng.chance(0.5) { Reason.emergency } else { Reason.routine }
  if @festival.send_truck(unit, reason) {
    @emergency = if reason == :emergency { unit } else { none }
  }
}

fn audited_day(forecast: Forecast, seed: Int, has_cleaning: Bool = false) -> Audit {
  var audit = Audit { festival: Festival(forecast, seed) }, rng = random.new(seed)
  while not audit.festival.is_over() {
    if has_cleaning { audit.work_the_switch(edit rng) }

    // A routine order for the emergency's own unit ends the emergency.
    if meddle(edit audit.festival, edit rng) { audit.emergency = none }
    audit.check_step()
    audit.give_hard_order(edit rng)
    audit.check()
    for area in audit.festival.dispatch.flagged() { audit.ticks_flagged[Int(area)] += 1 }
    audit.festival.tick()
    expect_sane(audit.festival)
    audit.check()
  }

  for area in Area.all {
    expect audit.festival.diary.time_flagged(area, closing_time) == audit.ticks_flagged[Int(area)]
  }

  audit
}

test "through days with emergencies, flags are right, and only an emergency shuts a last unit" {
  set_time_limit(120s)
  days = [Forecast.showers, :washout].flat_map(sky => [audited_day(sky, 1), audited_day(sky, 2)])
    + [audited_day(:washout, 4)]

  // These make sure that the days met the hard cases.
  expect days.all(day => day.ticks_with_last_unit_shut > 0)
  expect days.any(day => day.ticks_held_for_people > 0)
  expect days.any(day => day.called_away_from_needed_unit > 0)
  expect days.any(day => day.troubles_raised.has(:truck_cut_off))
  expect days.any(day => day.troubles_raised.any(trouble => trouble is :stranded(_)))
  expect days.any(day => day.festival.diary.entries.any(entry => entry.event is :called_off(_, _)))
}

test "through days with cleaning, a clean gives way just when its unit is needed" {
  set_time_limit(120s)
  days =
    Forecast.all.flat_map(sky => [1, 2].map(seed => audited_day(sky, seed, has_cleaning: true)))

  // These make sure that the days met the hard cases.
  expect days.any(day => day.cleans_missed > 0) and days.any(day => day.cleans_given_way > 0)
  expect days.all(day => day.festival.diary.entries.any(entry => entry.event is :clean_finished(_)))
}

test "a day passes the audit with any crowd, in any weather, and with or without cleaning" (
  forecast: Forecast,
  seed: Int,
  has_cleaning: Bool,
) {
  set_time_limit(120s)
  _ = audited_day(forecast, seed, has_cleaning: has_cleaning)
}
