// Whole days of random orders, checked after every tick and every order against the plain model in
// glance.tests.
import random { Rng }
import ../rules/dispatch { Reason, Visit }
import ../rules/facts { Reliance }
import ../rules/site { Area, Place, Unit }
import ./clock { closing_time }
import ./diary { Event }
import ./festival { Festival }
import ./forecast { Forecast }
import ./glance {
  Glance, is_plainly_needed, no_way, plain_cover, plain_distances, plainly_stranded_at,
}
import ./meddling { expect_sane, meddle }

// A day that's checked from outside. It has its own account of the emergency and the switch, of
// when each clean began, and of the flags. `last` is how the day stood at the last check.
data Audit {
  festival: Festival,
  last: Glance,
  emergency: Unit? = none,
  is_switch_on: Bool = false,
  cleans_began: Map<Unit, Int> = Map(),
  flags_raised: Int = 0,
  ticks_flagged: [Int; Area.all.size] = [0; Area.all.size],
  met: Set<HardCase> = Set(),
}

// What a day has to meet for the audit of it to show much.
type HardCase =
  | last_unit_shut
  | held_for_people
  | called_away_from_needed_unit
  | truck_cut_off
  | people_stranded
  | clean_missed
  | clean_gave_way

// Checks what one tick or one order has done. No part changes `last`, so they can run in any order.
fn Audit.check(edit self) {
  now = Glance(@festival)
  logged = @festival.diary.entries[@last.logged..].map(entry => entry.event)
  if now.visit?.unit != @emergency { @emergency = none }
  expect @festival.dispatch.is_emergency() == (@emergency is not none)
  if now.pumped is some(unit) { expect @festival.truck.traveller.is_at(unit.place) }

  @check_areas(now)
  @check_people(now)
  @check_flags(now, logged)
  @check_ending(now, logged)
  @check_cleans(now, logged)
  @last = now
}

fn Audit.check_areas(edit self, now: Glance) {
  dispatch = @festival.dispatch
  for area in Area.all {
    nearest = now.nearest(area)
    expect (dispatch.nearest(area)?.metres else no_way) == nearest
    expect dispatch.cover(area) == plain_cover(nearest)
    expect dispatch.flagged().has(area) == (nearest > 150)

    // The area is no worse off for the truck's being there, unless that's an emergency.
    unit = now.pumped else continue
    if not dispatch.facts.working.has(unit) { continue }
    if plain_cover(min(nearest, now.metres(area, unit))) != plain_cover(nearest) {
      expect @emergency == unit
      @met.add(:last_unit_shut)
    }
  }
}

// A unit that's someone's only one is shut by nothing but an emergency, and no other unit is kept
// from the truck, unless an area relies on it.
fn Audit.check_people(edit self, now: Glance) {
  facts = @festival.dispatch.facts
  var relying = [0; Unit.all.size]
  for place in Place.all {
    people = now.people.count(theirs => theirs == place)
    if people == 0 { continue }
    metres = plain_distances(@festival.ground(), place)
    [only] = facts.working.filter(unit => metres[Int(unit.place)] < no_way) else continue
    relying[Int(only)] += people
  }

  for unit in Unit.all {
    people = relying[Int(unit)]
    if people > 0 and now.visit?.unit == unit { expect @emergency == unit }
    if facts.anyone_relying_on(unit) is some(:areas(_)) { continue }
    expect facts.everyone_can_spare(unit) == (people == 0)
    if people == 0 { continue }
    expect facts.anyone_relying_on(unit) == Reliance.people(people)
    if facts.percent(unit) >= 60 { @met.add(:held_for_people) }
  }
}

// The count that stops the clock goes up by one for each flag that's new, and for nothing else.
// Each new flag has one line in the log, and so has an area's or the truck's that eases or comes
// down.
fn Audit.check_flags(edit self, now: Glance, logged: [Event]) {
  var lines = List<Event>()
  for area in Area.all {
    (before, after) = (@last.cover(area), now.cover(area))
    if after == before { continue }
    lines.push(:cover_changed(area, after))
    if before == :near or after == :cut_off { @flags_raised += 1 }
  }

  for place in now.stranded.filter(place => not @last.stranded.has(place)) {
    lines.push(:people_stranded(plainly_stranded_at(@festival, place)))
    @flags_raised += 1
    @met.add(:people_stranded)
  }

  if now.is_truck_cut_off and not @last.is_truck_cut_off {
    lines.push(:truck_cut_off)
    @flags_raised += 1
    @met.add(:truck_cut_off)
  }

  if @last.is_truck_cut_off and not now.is_truck_cut_off { lines.push(:truck_freed) }
  expect lines == logged.filter(
    event => event is :cover_changed(_, _) | :people_stranded(_) | :truck_cut_off | :truck_freed
  )
  (shown, wanted) = (@festival.flags(), now.flags())
  expect shown.size == wanted.size and wanted.all(flag => shown.has(flag))
  expect @festival.diary.flags_raised == @flags_raised
}

// The log says that a visit was called off just when time or mats have ended it, and says why.
fn Audit.check_ending(edit self, now: Glance, logged: [Event]) {
  endings = logged.filter(
    event => event is :emptied(_) | :clean_began(_) | :called_off(_, _) | :turned_back(_)
  )
  if @last.visit is none or @last.visit?.unit == now.visit?.unit {
    expect endings.is_empty()
    return
  }

  Visit { unit, reason, is_pumping } = @last.visit else panic("there was a visit")
  (ground, working) = (@festival.ground(), @festival.dispatch.facts.working)
  others = working.filter(other => other != unit)
  is_needed = reason == :routine and is_plainly_needed(ground, unit, others, now.people)
  if is_pumping and @festival.tanks.level(unit) == 0 {
    expect endings == [Event.emptied(unit)] or endings == [Event.clean_began(unit)]
  } else if now.time == @last.time and now.mats == @last.mats {
    expect endings.is_empty()
    if is_needed { @met.add(:called_away_from_needed_unit) }
  } else if is_needed and working.has(unit) {
    expect endings is [:called_off(named, _)] and named == unit
  } else if plain_distances(ground, unit.place, wheels: :truck)[Int(@festival.truck.place())]
      == no_way {
    expect endings == [Event.turned_back(unit)]
  } else {
    // It came to be needed, and then filled on the same tick.
    expect endings.is_empty() and logged.has(:filled(unit))
  }
}

// A clean follows each emptying while the switch is on, and lasts for 20 ticks. It gives way if its
// unit is needed, and for nothing else but the switch.
fn Audit.check_cleans(edit self, now: Glance, logged: [Event]) {
  // A tick has several steps, and a clean may have given way at any of them.
  open_throughout = now.open.filter(unit => @last.open.has(unit))
  people_at_any_step = now.people + @last.people

  var lines = List<Event>()
  for unit in Unit.all {
    is_cleaning = @festival.dispatch.is_cleaning(unit)
    is_emptied = now.time > @last.time and @last.pumped == unit and @festival.tanks.level(unit) == 0
    began = @cleans_began.get(unit)
    if began is some(time) and (now.time - time == 20 or not @is_switch_on) {
      expect not is_cleaning
      lines.push(if @is_switch_on { :clean_finished(unit) } else { :clean_cut_short(unit) })
    } else if began is none and not (is_emptied and @is_switch_on) {
      expect not is_cleaning
    } else if is_cleaning {
      expect not is_plainly_needed(@festival.ground(), unit, now.open, now.people)
      expect not @festival.visitors.is_occupied(unit) and now.visit?.unit != unit
      if began is none { lines.push(:clean_began(unit)) }
    } else {
      expect is_plainly_needed(@festival.ground(), unit, open_throughout, people_at_any_step)
      if began is not none { lines.push(:clean_cut_short(unit)) }
      @met.add(if began is none { :clean_missed } else { :clean_gave_way })
    }

    if is_cleaning {
      _ = @cleans_began.get_or_insert(unit, now.time)
    } else {
      _ = @cleans_began.swap_remove(unit)
    }
  }

  about_cleans =
    logged.filter(event => event is :clean_began(_) | :clean_finished(_) | :clean_cut_short(_))
  expect about_cleans.size == lines.size and lines.all(line => about_cleans.has(line))
}

// Leaves the switch on for most of the day.
fn Audit.work_the_switch(edit self, edit rng: Rng) {
  if not rng.chance(if @is_switch_on { 0.005 } else { 0.2 }) { return }
  @is_switch_on = not @is_switch_on
  @festival.set_cleans_after_pumping(@is_switch_on)
  @check()
}

fn Audit.give_random_order(edit self, edit rng: Rng) {
  // A routine order for the emergency's own unit ends the emergency.
  if meddle(edit @festival, edit rng) { @emergency = none }
  @check()
}

// Now and then, sends the truck to an area's last unit, or gives its own visit again. Either may be
// routine or an emergency.
fn Audit.give_hard_order(edit self, edit rng: Rng) {
  dispatch = @festival.dispatch
  last_units = Unit.all.filter(unit => not dispatch.facts.everyone_can_spare(unit))
  unit = match rng.below(60) {
    0 if not last_units.is_empty() => last_units[rng.below(last_units.size)]
    1 => dispatch.visit?.unit else return
    else => return
  }

  reason = if rng.chance(0.5) { Reason.emergency } else { Reason.routine }
  if @festival.send_truck(unit, reason) {
    @emergency = if reason == :emergency { unit } else { none }
  }

  @check()
}

fn Audit.tick(edit self) {
  for area in Area.all {
    if @last.cover(area) != :near { @ticks_flagged[Int(area)] += 1 }
  }

  @festival.tick()
  expect_sane(@festival)
  @check()
}

fn audited_day(forecast: Forecast, seed: Int, has_cleaning: Bool = false) -> Audit {
  festival = Festival(forecast, seed)
  var audit = Audit { last: Glance(festival), festival }, rng = random.new(seed)
  while not audit.festival.is_over() {
    if has_cleaning { audit.work_the_switch(edit rng) }
    audit.give_random_order(edit rng)
    audit.give_hard_order(edit rng)
    audit.tick()
  }

  for area in Area.all {
    expect audit.festival.diary.time_flagged(area, closing_time) == audit.ticks_flagged[Int(area)]
  }

  audit
}

test "through days with emergencies, flags are right, and only an emergency shuts a last unit" {
  set_time_limit(120s)
  days = [Forecast.showers, :washout].flat_map(sky => [audited_day(sky, 1), audited_day(sky, 2)])
    + [audited_day(:washout, 4)]

  // These make sure that the days met the hard cases.
  expect days.all(day => day.met.has(:last_unit_shut))
  expect days.any(day => day.met.has(:held_for_people))
  expect days.any(day => day.met.has(:called_away_from_needed_unit))
  expect days.any(day => day.met.has(:truck_cut_off))
  expect days.any(day => day.met.has(:people_stranded))
  expect days.any(day => day.festival.diary.entries.any(entry => entry.event is :called_off(_, _)))
}

test "through days with cleaning, a clean gives way just when its unit is needed" {
  set_time_limit(120s)
  days =
    Forecast.all.flat_map(sky => [1, 2].map(seed => audited_day(sky, seed, has_cleaning: true)))

  // These make sure that the days met the hard cases.
  expect days.any(day => day.met.has(:clean_missed))
    and days.any(day => day.met.has(:clean_gave_way))
  expect days.all(day => day.festival.diary.entries.any(entry => entry.event is :clean_finished(_)))
}

test "a day passes the audit with any crowd, in any weather, and with or without cleaning" (
  forecast: Forecast,
  seed: Int,
  has_cleaning: Bool,
) {
  set_time_limit(120s)
  _ = audited_day(forecast, seed, has_cleaning: has_cleaning)
}
