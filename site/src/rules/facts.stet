// What the console knows of the site, and so whether a unit can be spared. A name that starts with
// `areas` counts only areas, and one with `people` only those who are looking for a toilet.
// `everyone` and `anyone` count both.
import ./cover {
  areas_can_spare, areas_relying_on, has_one_near, has_route, has_route_from, is_last_from, without,
}
import ./gauge { Gauge }
import ./ground { Ground }
import ./site { Area, Place, Unit }

// The tanks' true levels aren't here, so no rule can peek at them. A unit is working unless it has
// been reported full. `seekers` has the place of each person who's looking for a toilet.
pub data Facts {
  ground: Ground,
  gauges: [Gauge; Unit.all.size],
  working: List<Unit>,
  seekers: List<Place> = [],
}

// Who a unit is the last in reach of. People are only counted where no area relies on it.
pub type Reliance = areas(List<Area>) | people(Int)

pub fn Facts.percent(self, unit: Unit) -> Int {
  claim result * 1500 <= @gauges[Int(unit)].estimate() < (result + 1) * 1500

  @gauges[Int(unit)].percent()
}

pub fn Facts.can_drive(self, from: Place, unit: Unit) -> Bool {
  @ground.network(:truck).distance(from, unit.place) is not none
}

// Whether a routine visit may shut the unit, which is judged among all the working units.
pub fn Facts.everyone_can_spare(self, unit: Unit) -> Bool {
  spec network = @ground.network(:wheelchair)
  spec rest = without(@working, unit)
  spec keeps_areas = every area: Area {
    has_route(network, area, rest) == has_route(network, area, @working)
      and has_one_near(network, area, rest) == has_one_near(network, area, @working)
  }

  spec keeps_people = every place in @seekers {
    has_route_from(network, place, rest) == has_route_from(network, place, @working)
  }

  claim result == (keeps_areas and keeps_people)
  claim if not @working.has(unit) { result }

  @everyone_can_spare_among(unit, @working)
}

// Whether the unit could close, if these were all that people had.
pub fn Facts.everyone_can_spare_among(self, unit: Unit, units: [Unit]) -> Bool {
  claim result == @serve_alike(without(units, unit), units)

  areas_can_spare(@ground.network(:wheelchair), unit, units)
    and @people_relying_on(unit, units) == 0
}

fn Facts.people_relying_on(self, unit: Unit, units: [Unit]) -> Int {
  @seekers.count(place => is_last_from(@ground.network(:wheelchair), place, unit, units))
}

pub fn Facts.anyone_relying_on(self, unit: Unit) -> Reliance? {
  claim (result is none) == @everyone_can_spare(unit)

  areas = areas_relying_on(@ground.network(:wheelchair), unit, @working)
  if not areas.is_empty() { return :areas(areas) }
  people = @people_relying_on(unit, @working)
  if people > 0 { :people(people) } else { none }
}

// Whether every area, and everyone who's looking for a toilet, is as well off with either list.
pub spec fn Facts.serve_alike(self, these: [Unit], others: [Unit]) -> Bool {
  network = @ground.network(:wheelchair)
  keeps_areas = every area: Area {
    has_route(network, area, these) == has_route(network, area, others)
      and has_one_near(network, area, these) == has_one_near(network, area, others)
  }

  keeps_people = every place in @seekers {
    has_route_from(network, place, these) == has_route_from(network, place, others)
  }

  keeps_areas and keeps_people
}

// Whether an area or a person would be worse off if this one of the open units were shut.
pub spec fn Facts.anyone_needs(self, unit: Unit, open: [Unit]) -> Bool {
  not @serve_alike(without(open, unit), open)
}

// Shutting some of `units`, which leaves those in `open`.
pub spec data Shutdown { units: List<Unit>, open: List<Unit> }

// If one shutdown leaves nobody worse off, then nor does a milder one, which leaves at least as
// much open and shuts nothing new.
pub proof fn milder_is_harmless(facts: Facts, harmless: Shutdown, milder: Shutdown) {
  require facts.serve_alike(harmless.open, harmless.units)
  require every unit in harmless.open { milder.open.has(unit) }
  require every unit in milder.open { milder.units.has(unit) }
  require every unit in milder.units { harmless.units.has(unit) or milder.open.has(unit) }
  claim facts.serve_alike(milder.open, milder.units)

  spec network = facts.ground.network(:wheelchair)
  prove every area: Area {
    has_route(network, area, milder.open) == has_route(network, area, milder.units)
  } by {
    prove has_route(network, area, harmless.open) == has_route(network, area, harmless.units)
  }

  prove every area: Area {
    has_one_near(network, area, milder.open) == has_one_near(network, area, milder.units)
  } by {
    prove has_one_near(network, area, harmless.open) == has_one_near(network, area, harmless.units)
  }

  // People are as well off for the same reason that areas are.
  prove every place in facts.seekers {
    has_route_from(network, place, milder.open) == has_route_from(network, place, milder.units)
  }
}
