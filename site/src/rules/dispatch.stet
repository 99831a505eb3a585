// The console's picture of the site, the visit that the truck has been given, and the cleans that
// are under way. Every change to them goes through this file, so the claims on Dispatch hold at
// every moment of the day.
import ./cleaning { Clean, allowed, left_open, shutting_a_spare_unit }
import ./cover {
  Cover, Nearest, areas_can_still_spare, cover, has_one_near, has_route, has_route_from, nearest,
  without,
}
import ./facts { Facts, Shutdown, milder_is_harmless }
import ./gauge { Gauge, Level, tank_size }
import ./ground { Ground, Layout, Rain }
import ./routes { distance_is_shortest, leads, length }
import ./schedule { schedule }
import ./site { Area, Path, Place, Unit }

// Only the coordinator can call an emergency, and only an emergency may close anyone's last unit.
pub type Reason = routine | emergency

pub data Visit { unit: Unit, reason: Reason, is_pumping: Bool = false }

pub type Dispatch {
  pub readonly facts: Facts,
  pub readonly visit: Visit? = none,
  pub readonly cleans: List<Clean> = [],
}
  claim if @visit is some(visit) {
    visit.reason == :emergency or @facts.everyone_can_spare(visit.unit)
  }
  // Nobody is worse off for all the cleans together, given the unit that's being pumped.
  claim @facts.serve_alike(
    left_open(unpumped(@facts.working, @visit), @cleans),
    unpumped(@facts.working, @visit),
  )
  // A unit that's being cleaned is empty, and the truck has no visit to it.
  claim every clean in @cleans {
    @facts.working.has(clean.unit)
      and @facts.gauges[Int(clean.unit)].is_at_zero()
      and @visit?.unit != clean.unit
  }
  // A clean is never put off or made up, and a change on the site ends it only for those who need
  // it.
  claim every method except [start_clean] {
    @cleans.size <= old @cleans.size and every clean in @cleans { old @cleans.has(clean) }
  }
  claim every method except [finish_cleans, stop_cleans] {
    every clean in old @cleans {
      @cleans.has(clean) or @facts.anyone_needs(clean.unit, @open_units())
    }
  }
  // Only an order can start an emergency, or move one to another unit.
  claim every method except [redirect] {
    if @visit is some(visit) and visit.reason == :emergency {
      old @visit is some(given) and given.reason == :emergency and given.unit == visit.unit
    }
  }
  // A unit stops working only when it's reported full.
  claim every method except [report_full] {
    every unit in old @facts.working { @facts.working.has(unit) }
  }
  // It works again just when pumping stops, if there's then room in its tank.
  claim every method except [report_full] {
    every unit: Unit {
      if not old @facts.working.has(unit) {
        @facts.working.has(unit)
          == (old @is_pumping(unit) and not @is_pumping(unit) and @facts.percent(unit) < 100)
      }
    }
  }
  // Nothing but a door or a dip moves an estimate, and nothing but weather or mats changes a path.
  claim every method except [count_door, report_full, report_pumping] {
    @facts.gauges == old @facts.gauges
  }
  claim every method except [weather, lay_mats, lift_mats, move_mats] {
    identical(@facts.ground, old @facts.ground)
  }
  claim every method except [report_seekers] { @facts.seekers == old @facts.seekers }
  // A door is only shut for pumping when the crew says so.
  claim every method except [report_pumping] {
    every unit: Unit {
      if @is_pumping(unit) { old @is_pumping(unit) }
    }
  }

pub fn Dispatch.new(take ground: Ground, dips: [Level; Unit.all.size]) -> Dispatch {
  claim result.cleans.is_empty()
  claim result.visit is none and every unit: Unit { result.facts.working.has(unit) }

  var facts = Facts { ground, gauges: [Gauge(0); Unit.all.size], working: Unit.all }
  for unit in Unit.all { facts.gauges[Int(unit)] = Gauge(dips[Int(unit)]) }
  Dispatch { facts }
}

pub fn Dispatch.is_pumping(self, unit: Unit) -> Bool {
  claim result == (@visit?.unit == unit and @visit?.is_pumping == true)

  @visit is some(visit) and visit.is_pumping and visit.unit == unit
}

pub fn Dispatch.is_emergency(self) -> Bool {
  claim result == (@visit?.reason == :emergency)

  @visit is some(visit) and visit.reason == :emergency
}

pub fn Dispatch.is_cleaning(self, unit: Unit) -> Bool { @cleans.any(clean => clean.unit == unit) }

// The units that would be open with no cleaning.
fn unpumped(working: [Unit], visit: Visit?) -> List<Unit> {
  if visit is some(given) and given.is_pumping { without(working, given.unit) } else { working }
}

// What all the cleans shut together. The end of a visit or of a clean only makes it milder.
spec fn Dispatch.shutdown_for_cleans(self) -> Shutdown {
  units = unpumped(@facts.working, @visit)
  Shutdown { units, open: left_open(units, @cleans) }
}

pub fn Dispatch.open_units(self) -> List<Unit> {
  claim result == left_open(unpumped(@facts.working, @visit), @cleans)
  claim every unit: Unit {
    result.has(unit)
      == (@facts.working.has(unit) and not @is_pumping(unit) and not @is_cleaning(unit))
  }

  units = unpumped(@facts.working, @visit)
  if @cleans.is_empty() { units } else { left_open(units, @cleans) }
}

pub fn Dispatch.nearest(self, area: Area) -> Nearest? {
  spec network = @facts.ground.network(:wheelchair)
  claim if result is some(best) {
    @open_units().has(best.unit) and network.distance(area.place, best.unit.place) == best.metres
  }

  claim every unit in @open_units() {
    if network.distance(area.place, unit.place) is some(metres) {
      result is some(best) and best.metres <= metres
    }
  }

  nearest(@facts.ground.network(:wheelchair), area, @open_units())
}

// The route that an area's distance stands for.
pub fn Dispatch.way_to_toilet(self, area: Area) -> List<Path>? {
  claim (result is none) == (@nearest(area) is none)
  claim if result is some(route) and @nearest(area) is some(best) {
    leads(route, area.place, best.unit.place) and length(route) == best.metres
  }

  // Nobody is ever shown a way that has steps, or mud that they'd stick in.
  claim if result is some(route) {
    every path in route { @facts.ground.is_wheelable(path) }
  }

  best = try @nearest(area)
  @facts.ground.network(:wheelchair).route(area.place, best.unit.place)
}

// This is worked out whenever it's asked for, so a flag can't lag behind the site.
pub fn Dispatch.cover(self, area: Area) -> Cover {
  spec network = @facts.ground.network(:wheelchair)
  claim (result == :near) == has_one_near(network, area, @open_units())
  claim (result == :cut_off) == not has_route(network, area, @open_units())

  cover(@facts.ground.network(:wheelchair), area, @open_units())
}

pub fn Dispatch.flagged(self) -> List<Area> {
  claim every area: Area { result.has(area) == (@cover(area) != :near) }

  Area.all.filter(area => @cover(area) != :near)
}

// If someone could wheel to an open unit by any route at all, the console knows of one as short,
// and raises no false flag.
pub proof fn no_way_is_missed(dispatch: Dispatch, area: Area, unit: Unit, route: [Path]) {
  require dispatch.open_units().has(unit) and leads(route, area.place, unit.place)
  require every path in route { dispatch.facts.ground.is_wheelable(path) }
  claim dispatch.nearest(area) is some(best) and best.metres <= length(route)
  claim dispatch.cover(area) != :cut_off
  claim if length(route) <= 150 { not dispatch.flagged().has(area) }

  distance_is_shortest(dispatch.facts.ground.network(:wheelchair), route, area.place, unit.place)
}

// Outside an emergency, an area that could get to some working unit can get to an open one, and the
// same goes for a unit within easy reach.
pub proof fn servicing_strands_no_area(dispatch: Dispatch, area: Area) {
  require not dispatch.is_emergency()

  spec network = dispatch.facts.ground.network(:wheelchair)
  claim if has_route(network, area, dispatch.facts.working) {
    has_route(network, area, dispatch.open_units())
  }

  claim if has_one_near(network, area, dispatch.facts.working) {
    has_one_near(network, area, dispatch.open_units())
  }
}

// Even in an emergency, an area that can get to a unit that's being cleaned can get to an open one,
// and the same goes for within easy reach, and for anyone who's looking for a toilet.
pub proof fn a_clean_strands_nobody(dispatch: Dispatch, unit: Unit, area: Area, place: Place) {
  require dispatch.is_cleaning(unit)

  spec network = dispatch.facts.ground.network(:wheelchair)
  claim if network.distance(area.place, unit.place) is some(metres) {
    dispatch.cover(area) != :cut_off and (metres > 150 or dispatch.cover(area) == :near)
  }

  claim if dispatch.facts.seekers.has(place) and network.distance(place, unit.place) is not none {
    has_route_from(network, place, dispatch.open_units())
  }
}

// Whether a visit has come through a change as it should: called off if it's routine and its unit
// can no longer be spared, and otherwise left alone.
pub spec fn is_kept_if_allowed(before: Visit?, after: Visit?, facts: Facts) -> Bool {
  given = before else return after is none
  if given.reason == :emergency or facts.everyone_can_spare(given.unit) {
    after == before
  } else {
    after is none
  }
}

// A routine visit is called off the moment that its unit can't be spared, even in mid-pump. So is
// a clean, which is judged second, since a visit that's called off may open a unit.
fn reconsider(edit visit: Visit?, edit cleans: List<Clean>, facts: Facts) {
  if visit is some(given)
      and given.reason == :routine
      and not facts.everyone_can_spare(given.unit) {
    visit = none
  }

  if not cleans.is_empty() {
    cleans = allowed(cleans, facts, unpumped(facts.working, visit))
  }
}

pub fn Dispatch.weather(edit self, rain: Rain) {
  claim is_kept_if_allowed(old @visit, @visit, @facts)

  @facts.ground.weather(rain)
  reconsider(edit @visit, edit @cleans, @facts)
}

pub fn Dispatch.lay_mats(edit self, paths: [Path]) {
  claim is_kept_if_allowed(old @visit, @visit, @facts)

  for path in paths { @facts.ground.lay_mats(path) }
  reconsider(edit @visit, edit @cleans, @facts)
}

pub fn Dispatch.lift_mats(edit self, path: Path) {
  claim is_kept_if_allowed(old @visit, @visit, @facts)

  @facts.ground.lift_mats(path)
  reconsider(edit @visit, edit @cleans, @facts)
}

pub fn Dispatch.move_mats(edit self, layout: Layout) {
  claim @facts.ground.mats == layout.paths and is_kept_if_allowed(old @visit, @visit, @facts)

  @facts.ground.move_mats(layout)
  reconsider(edit @visit, edit @cleans, @facts)
}

pub fn Dispatch.report_seekers(edit self, take places: List<Place>) {
  claim @facts.seekers == places and is_kept_if_allowed(old @visit, @visit, @facts)

  @facts.seekers = places
  reconsider(edit @visit, edit @cleans, @facts)
}

spec fn other_gauges_match(before: Facts, after: Facts, unit: Unit) -> Bool {
  every other: Unit {
    other == unit or after.gauges[Int(other)] == before.gauges[Int(other)]
  }
}

pub fn Dispatch.count_door(edit self, unit: Unit) {
  proved require not @is_cleaning(unit)
  claim @facts.gauges[Int(unit)].doors == old @facts.gauges[Int(unit)].doors + 1
  claim @facts.percent(unit) >= old @facts.percent(unit)
  claim other_gauges_match(old @facts, @facts, unit) and @visit == old @visit

  @facts.gauges[Int(unit)].count_door()
}

// A steward has found the tank full, and locked the door.
pub fn Dispatch.report_full(edit self, unit: Unit) {
  proved require not @is_cleaning(unit)
  claim every other: Unit {
    @facts.working.has(other) == (other != unit and old @facts.working.has(other))
  }

  claim @facts.percent(unit) == 100 and other_gauges_match(old @facts, @facts, unit)
  claim is_kept_if_allowed(old @visit, @visit, @facts)

  @facts.gauges[Int(unit)].dip(tank_size)
  @facts.working = without(@facts.working, unit)
  reconsider(edit @visit, edit @cleans, @facts)
}

// Gives an idle truck the first visit on the schedule.
pub fn Dispatch.take_next_call(edit self, truck_at: Place) {
  claim @is_emergency() == old @is_emergency()
  claim if old @visit is none { @visit?.unit == old schedule(@facts, truck_at).first()?.unit }
  claim if old @visit is not none { identical(self, old self) }

  if @visit is not none { return }
  call = schedule(@facts, truck_at).first() else return
  @visit = Visit { unit: call.unit, reason: :routine }
}

// Changes the truck's visit, unless the unit is being cleaned, or that would be a routine visit to
// one that can't be spared.
pub fn Dispatch.redirect(edit self, unit: Unit, reason: Reason) -> Bool {
  claim result
    == (not old @is_cleaning(unit)
      and (reason == :emergency or old @facts.everyone_can_spare(unit)))
  claim if result {
    @visit == Visit { unit, reason, is_pumping: old @is_pumping(unit) }
  } else {
    identical(self, old self)
  }

  if @is_cleaning(unit) { return false }
  if reason == :routine and not @facts.everyone_can_spare(unit) { return false }
  if @is_pumping(unit) {
    @visit = Visit { unit, reason, is_pumping: true }
    return true
  }

  spec before = @facts.working
  @end_visit()
  if reason == :routine {
    proof areas_can_still_spare(@facts.ground.network(:wheelchair), unit, before, @facts.working)

    // Nor does it stop anyone from doing without the unit.
    spec network = @facts.ground.network(:wheelchair)
    prove every place in @facts.seekers {
      has_route_from(network, place, without(@facts.working, unit))
        == has_route_from(network, place, @facts.working)
    } by {
      prove has_route_from(network, place, without(before, unit))
        == has_route_from(network, place, before)
    }
  }

  @visit = Visit { unit, reason }
  true
}

// The crew is at the unit with its door shut, and has measured this level.
pub fn Dispatch.report_pumping(edit self, level: Level) {
  claim @visit?.unit == old @visit?.unit and @visit?.reason == old @visit?.reason
  claim if @visit is some(visit) {
    visit.is_pumping
      and @facts.gauges[Int(visit.unit)].estimate() == level
      and other_gauges_match(old @facts, @facts, visit.unit)
  } else {
    identical(self, old self)
  }

  edit visit = @visit else return
  visit.is_pumping = true
  @facts.gauges[Int(visit.unit)].dip(level)

  // The schedule counts a unit that's being cleaned as working, so it may be needed now.
  @cleans = allowed(@cleans, @facts, unpumped(@facts.working, @visit))
}

// A unit that was full opens again if anything has been pumped out of it.
pub fn Dispatch.end_visit(edit self) {
  claim @visit is none

  visit = @visit.take() else return
  if visit.is_pumping and @facts.percent(visit.unit) < 100 and not @facts.working.has(visit.unit) {
    @facts.working.push(visit.unit)
  }

  proof milder_is_harmless(@facts, old @shutdown_for_cleans(), @shutdown_for_cleans())
}

// Keeps a unit that has just been emptied shut until this tick, unless it can't be spared.
pub fn Dispatch.start_clean(edit self, unit: Unit, until: Int) {
  proved require @visit is none
    and @facts.working.has(unit)
    and @facts.gauges[Int(unit)].is_at_zero()
  claim if @facts.anyone_needs(unit, old @open_units()) {
    identical(self, old self)
  } else {
    @cleans == old @cleans + [Clean { unit, until }]
  }

  open = @open_units()
  if not @facts.everyone_can_spare_among(unit, open) { return }
  @cleans.push(Clean { unit, until })

  spec units = unpumped(@facts.working, @visit)
  proof shutting_a_spare_unit(@facts, unit, units, open, left_open(units, @cleans))
}

pub fn Dispatch.finish_cleans(edit self, now: Int) {
  claim every clean: Clean {
    @cleans.has(clean) == (old @cleans.has(clean) and now < clean.until)
  }

  @cleans.retain(clean => now < clean.until)
  proof milder_is_harmless(@facts, old @shutdown_for_cleans(), @shutdown_for_cleans())
}

pub fn Dispatch.stop_cleans(edit self) {
  claim @cleans.is_empty()

  @cleans.clear()
}
