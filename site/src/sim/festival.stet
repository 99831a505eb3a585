// One day of the festival: the simulated world, and the console that watches over it.
import random { Rng }
import ../rules/advice { is_stranded_between_areas }
import ../rules/cleaning { Clean }
import ../rules/cover { has_route_from }
import ../rules/dispatch { Dispatch, Reason, is_kept_if_allowed }
import ../rules/gauge { tank_size }
import ../rules/ground { Ground, Layout, Rain }
import ../rules/layouts { Situation }
import ../rules/site { Area, Path, Place, Unit }
import ../rules/warnings { Warning, warnings }
import ./clock { closing_time, minutes }
import ./diary { Cause, Diary }
import ./flags { Color, Flag, every_flag }
import ./forecast { Forecast }
import ./programme
import ./tanks { Tanks }
import ./trip { Trip }
import ./truck { Truck, knows_the_tanks, shuts_nobody_in }
import ./visitors { Visitors }

pub const clean_minutes = 5

pub type Festival {
  pub readonly forecast: Forecast,
  pub readonly seed: Int,
  pub readonly now: Int = 0,
  pub readonly dispatch: Dispatch,
  pub readonly tanks: Tanks,
  pub readonly truck: Truck = Truck(),
  pub readonly visitors: Visitors = Visitors(),
  pub readonly diary: Diary,
  pub readonly cleans_after_pumping: Bool = false,
  rng: Rng,
}
  claim knows_the_tanks(@dispatch, @tanks)
  claim shuts_nobody_in(@dispatch, @visitors)
  claim @truck.is_where_it_pumps(@dispatch)
  claim @dispatch.facts.seekers == @visitors.seekers()
  // There's no cleaning while the switch is off, and only the coordinator moves that.
  claim @cleans_after_pumping or @dispatch.cleans.is_empty()
  claim every method except [set_cleans_after_pumping] {
    @cleans_after_pumping == old @cleans_after_pumping
  }
  // No clean has more than five minutes to go, or outlasts its time. A new one only comes straight
  // from pumping, so none is ever put off, run on or made up. The claims spell out five minutes of
  // four ticks, so that a slip in `clean_minutes` or the clock can't change them too.
  claim every clean in @dispatch.cleans { @now < clean.until <= @now + 5 * 4 }
  claim every method except [run_until] {
    every clean in @dispatch.cleans {
      old @dispatch.cleans.has(clean)
        or (old @dispatch.is_pumping(clean.unit) and @tanks.level(clean.unit) == 0)
    }
  }
  // Mats never move by themselves.
  claim every method except [lay_mats, lift_mats, move_mats] {
    @dispatch.facts.ground.mats == old @dispatch.facts.ground.mats
  }
  // No order for the truck is ever logged as a visit that was called off.
  claim every method except [
    tick,
    run_until,
    lay_mats,
    lift_mats,
    move_mats,
    set_cleans_after_pumping,
    update_diary,
  ] { @diary.call_offs() == old @diary.call_offs() }
  // An emergency never starts by itself.
  claim every method except [send_truck] {
    if @dispatch.is_emergency() { old @dispatch.is_emergency() }
  }

// A seed brings the same people at the same times, whatever the coordinator does.
pub fn Festival.new(forecast: Forecast, seed: Int) -> Festival {
  claim not result.cleans_after_pumping

  var rng = random.new(seed)
  tanks = Tanks(edit rng)
  dispatch = Dispatch(Ground.dry(), tanks.levels)
  Festival { forecast, seed, diary: Diary(dispatch), dispatch, tanks, rng }
}

// Outside an emergency, anyone who's looking for a toilet and can reach a working one can reach an
// open one. Someone on a path counts from the end that they're heading for.
pub proof fn servicing_strands_nobody(festival: Festival, trip: Trip) {
  require not festival.dispatch.is_emergency() and festival.visitors.active.has(trip)
  require trip.stage is :travelling(_) | :queueing(_, _) | :stranded

  spec network = festival.ground().network(:wheelchair)
  spec from = trip.traveller.place
  claim if has_route_from(network, from, festival.dispatch.facts.working) {
    has_route_from(network, from, festival.dispatch.open_units())
  }

  prove festival.dispatch.facts.seekers.has(from)
}

pub fn Festival.is_over(self) -> Bool { @now >= closing_time }

pub fn Festival.is_under_way(self) -> Bool { @now > 0 and not @is_over() }

pub fn Festival.rain(self) -> Rain { @forecast.rain_at(@now) }

pub fn Festival.ground(self) -> read Ground { @dispatch.facts.ground }

pub fn Festival.color_of(self, flag: Flag) -> Color? { flag.color(@dispatch, @truck, @visitors) }

// Every flag that's up, with the newest first.
pub fn Festival.flags(self) -> List<Flag> {
  claim every area: Area { result.has(:area(area)) == @dispatch.flagged().has(area) }
  claim every place: Place {
    result.has(:stranded(place))
      == (@visitors.stranded_at(place) > 0 and is_stranded_between_areas(@dispatch, place))
  }

  claim result.has(:truck_cut_off)
    == (@ground().network(:truck).distance(@truck.traveller.place, :yard) is none)

  ordered = every_flag
    .filter(flag => @color_of(flag) is not none)
    .sorted_by(flag => -@diary.number_of(flag))

  // No flag is missed, and sorting neither adds one nor drops one.
  prove every flag: Flag { every_flag.has(flag) }
  prove every flag: Flag { ordered.has(flag) == (@color_of(flag) is not none) }
  ordered
}

pub fn Festival.warnings(self) -> List<Warning> {
  warnings(@ground(), @dispatch.facts.working, @forecast.rain_ahead(@now))
}

pub fn Festival.situation(self) -> Situation {
  Situation {
    facts: @dispatch.facts,
    soon: @ground().at_its_worst(@forecast.rain_ahead(@now)),
    truck_at: @truck.place(),
    crowds: Area.all.map(area => programme.crowd_percent(area, @now)),
  }
}

// The truck acts between one person coming out and the next going in, so a queue can't keep it out.
pub fn Festival.tick(edit self) {
  // Nobody starts along a path that's closed to them.
  claim if not old @is_over() {
    @visitors.keep_to(@ground().network(:wheelchair).open)
      and not @truck.traveller.is_straying(@ground().network(:truck).open)
  }

  // The ground changes just as the warnings and the plan foresee.
  claim if not old @is_over() {
    @now == old @now + 1 and @ground().follows(old @ground(), [old @forecast.rain_at(@now)])
  }

  if @is_over() { return }

  // This is first, so that a clean whose time is up can't make another give way.
  @dispatch.finish_cleans(@now + 1)
  prove shuts_nobody_in(@dispatch, @visitors)
  @dispatch.weather(@rain())
  prove shuts_nobody_in(@dispatch, @visitors)

  spec weathered = @dispatch.facts.ground
  prove weathered.follows(old @ground(), [old @forecast.rain_at(@now)])
  @now += 1
  uses = @visitors.let_out(@now)
  for (unit, use) in uses {
    // Whoever has just come out wasn't in a unit that's being pumped or cleaned.
    invariant every left in uses {
      not @dispatch.is_pumping(left.0)
        and not @dispatch.is_cleaning(left.0)
        and not @visitors.is_occupied(left.0)
    }

    invariant every clean in @dispatch.cleans { old @dispatch.cleans.has(clean) }
    invariant every other: Unit {
      if @dispatch.is_pumping(other) { old @dispatch.is_pumping(other) }
    }

    @record_use(unit, use)
  }

  // The diary has to see the units here too. A dip replaces an estimate, and those for whom a visit
  // was called off may have gone in by the tick's end.
  @diary.note_units(@now, @dispatch, @truck.place(), :change_on_site)
  @work_truck()
  prove if @dispatch.is_emergency() { old @dispatch.is_emergency() }

  open = @dispatch.open_units()
  @visitors.advance(@now, @dispatch.facts.ground.network(:wheelchair), open)
  for area in Area.all {
    invariant @visitors.keep_to(@dispatch.facts.ground.network(:wheelchair).open)

    if not @rng.chance(programme.demand(area, @now)) { continue }
    stay = @rng.between(7, 16)
    use = 0.3 + 1.4 * @rng.float()
    @visitors.add(area, stay, use, @now, @dispatch.facts.ground.network(:wheelchair), open)
  }

  @visitors.let_in(@now, open)
  @dispatch.report_seekers(@visitors.seekers())
  @update_diary(:change_on_site)

  // Nothing since the weather has touched the ground.
  prove identical(@dispatch.facts.ground, weathered)
}

pub fn Festival.run_until(edit self, time: Int) {
  while @now < time and not @is_over() { @tick() }
}

// A unit that the truck empties goes straight to its clean, before anyone can go in.
fn Festival.work_truck(edit self) {
  claim not @truck.traveller.is_straying(@ground().network(:truck).open)
  claim identical(@dispatch.facts.ground, old @dispatch.facts.ground)
  claim every unit: Unit {
    if @cleans_after_pumping and old @dispatch.is_pumping(unit) and @tanks.level(unit) == 0 {
      @dispatch.cleans.has(Clean { unit, until: @now + 5 * 4 })
        or @dispatch.facts.anyone_needs(unit, @dispatch.open_units())
    }
  }

  activity = @truck.activity(@dispatch)
  @truck.work(edit @dispatch, edit @tanks, @visitors)
  if @cleans_after_pumping and activity is :pumping(unit) and @tanks.level(unit) == 0 {
    @dispatch.start_clean(unit, @now + minutes(clean_minutes))
  }
}

fn Festival.update_diary(edit self, cause: Cause) {
  @diary.note_units(@now, @dispatch, @truck.place(), cause)
  @diary.note_flags(@now, @dispatch, @truck, @visitors)
}

fn Festival.record_use(edit self, unit: Unit, use: F64) {
  proved require not @dispatch.is_pumping(unit) and not @visitors.is_occupied(unit)
  proved require not @dispatch.is_cleaning(unit)
  claim every clean in @dispatch.cleans { old @dispatch.cleans.has(clean) }
  claim every other: Unit {
    if @dispatch.is_pumping(other) { old @dispatch.is_pumping(other) }
  }

  @tanks.fill(unit, use)
  @dispatch.count_door(unit)
  if @tanks.level(unit) == tank_size { @dispatch.report_full(unit) }
}

pub fn Festival.lay_mats(edit self, paths: [Path]) {
  @dispatch.lay_mats(paths)
  @update_diary(:change_on_site)
}

pub fn Festival.lift_mats(edit self, path: Path) {
  @dispatch.lift_mats(path)
  @update_diary(:change_on_site)
}

// Lifts and lays as one order, so the visit and the diary only ever see the finished layout.
pub fn Festival.move_mats(edit self, layout: Layout) {
  claim @ground().mats == layout.paths
  claim is_kept_if_allowed(old @dispatch.visit, @dispatch.visit, @dispatch.facts)
  claim before Diary.note_units(_, _, seen, _, _) { seen.facts.ground.mats == layout.paths }
  claim before Diary.note_flags(_, _, seen, _, _) { seen.facts.ground.mats == layout.paths }
  claim Diary.note_units.calls.size == 1 and Diary.note_flags.calls.size == 1

  @dispatch.move_mats(layout)
  @update_diary(:change_on_site)
}

pub fn Festival.set_cleans_after_pumping(edit self, is_on: Bool) {
  claim @cleans_after_pumping == is_on

  @cleans_after_pumping = is_on
  if is_on { return }
  @dispatch.stop_cleans()
  @update_diary(:change_on_site)
}

// Returns false if the truck can't get there, the unit is being cleaned, or a routine visit would
// close anyone's last unit.
pub fn Festival.send_truck(edit self, unit: Unit, reason: Reason) -> Bool {
  claim result
    == (old @dispatch.facts.can_drive(@truck.place(), unit)
      and not old @dispatch.is_cleaning(unit)
      and (reason == :emergency or old @dispatch.facts.everyone_can_spare(unit)))
  claim if result {
    @dispatch.visit?.unit == unit and @dispatch.visit?.reason == reason
  } else {
    identical(@dispatch, old @dispatch)
  }

  if not @dispatch.facts.can_drive(@truck.place(), unit) { return false }
  if not @dispatch.redirect(unit, reason) { return false }
  @truck.turn_back()
  @update_diary(:order_for_truck)
  true
}

pub fn Festival.can_unload_truck(self) -> Bool {
  @truck.load > 0
    and @truck.can_reach_yard(@dispatch)
    and @truck.activity(@dispatch) is not :returning | :unloading
}

pub fn Festival.unload_truck(edit self) {
  if not @can_unload_truck() { return }
  @dispatch.end_visit()
  @truck.send_to_yard()
  @update_diary(:order_for_truck)
}
