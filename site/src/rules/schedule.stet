// Which units the truck should visit, and in what order.
import ./cover {
  can_be_spared, distance, has_one_near, has_route, has_route_from, is_last_from, nearest,
  relying_on, without,
}
import ./gauge { Gauge }
import ./ground { Ground }
import ./site { Area, Place, Unit }
import ./routes { Network }

pub const due_percent = 60

// What the console knows. The tanks' true levels aren't here, so the schedule can't peek at them.
// A unit is working unless it has been reported full. `seekers` has the place of each person who's
// looking for a toilet.
pub data Facts {
  ground: Ground,
  gauges: [Gauge; Unit.all.size],
  working: List<Unit>,
  seekers: List<Place> = [],
}

// Who a unit is the last in reach of. People are only counted where no area relies on it.
pub type Reliance = areas(List<Area>) | people(Int)

pub fn Facts.percent(self, unit: Unit) -> Int {
  claim result * 1500 <= @gauges[Int(unit)].estimate() < (result + 1) * 1500

  @gauges[Int(unit)].percent()
}

pub fn Facts.can_spare(self, unit: Unit) -> Bool {
  spec network = @ground.network(:wheelchair)
  spec rest = without(@working, unit)
  spec keeps_areas = every area: Area {
    has_route(network, area, rest) == has_route(network, area, @working)
      and has_one_near(network, area, rest) == has_one_near(network, area, @working)
  }

  spec keeps_people = every place in @seekers {
    has_route_from(network, place, rest) == has_route_from(network, place, @working)
  }

  claim result == (keeps_areas and keeps_people)
  claim if not @working.has(unit) { result }

  @can_spare_among(unit, @working)
}

// Whether every area, and everyone who's looking for a toilet, is as well off with either list.
pub spec fn Facts.serve_alike(self, these: [Unit], others: [Unit]) -> Bool {
  network = @ground.network(:wheelchair)
  keeps_areas = every area: Area {
    has_route(network, area, these) == has_route(network, area, others)
      and has_one_near(network, area, these) == has_one_near(network, area, others)
  }

  keeps_people = every place in @seekers {
    has_route_from(network, place, these) == has_route_from(network, place, others)
  }

  keeps_areas and keeps_people
}

// If some units serve as well as more do, they still do when any of the rest are opened, and when
// both lists gain a unit.
pub proof fn stay_alike(facts: Facts, few: [Unit], many: [Unit], open: [Unit], all: [Unit]) {
  require facts.serve_alike(few, many)
  require every unit in few { open.has(unit) }
  require every unit in open { all.has(unit) }
  require every unit in all { many.has(unit) or open.has(unit) }
  claim facts.serve_alike(open, all)

  spec network = facts.ground.network(:wheelchair)
  prove every area: Area {
    has_route(network, area, open) == has_route(network, area, all)
  } by {
    prove has_route(network, area, few) == has_route(network, area, many)
  }

  prove every area: Area {
    has_one_near(network, area, open) == has_one_near(network, area, all)
  } by {
    prove has_one_near(network, area, few) == has_one_near(network, area, many)
  }

  // People are as well off for the same reason that areas are.
  prove every place in facts.seekers {
    has_route_from(network, place, open) == has_route_from(network, place, all)
  } by {
    prove has_route_from(network, place, few) == has_route_from(network, place, many)
  }
}

// Whether the unit could close, if these were all that people had.
pub fn Facts.can_spare_among(self, unit: Unit, units: [Unit]) -> Bool {
  claim result == @serve_alike(without(units, unit), units)

  can_be_spared(@ground.network(:wheelchair), unit, units) and @people_relying_on(unit, units) == 0
}

fn Facts.people_relying_on(self, unit: Unit, units: [Unit]) -> Int {
  @seekers.count(place => is_last_from(@ground.network(:wheelchair), place, unit, units))
}

pub fn Facts.relying_on(self, unit: Unit) -> Reliance? {
  claim (result is none) == @can_spare(unit)

  areas = relying_on(@ground.network(:wheelchair), unit, @working)
  if not areas.is_empty() { return :areas(areas) }
  people = @people_relying_on(unit, @working)
  if people > 0 { :people(people) } else { none }
}

pub fn Facts.can_drive(self, from: Place, unit: Unit) -> Bool {
  @ground.network(:truck).distance(from, unit.place) is not none
}

// A unit's users are its own area, and any other that has no nearer unit, if they can reach it.
fn uses(network: Network, area: Area, unit: Unit, others: [Unit]) -> Bool {
  claim result
    == (network.distance(area.place, unit.place) is some(own)
      and (unit.area == area or every rival in others {
        if network.distance(area.place, rival.place) is some(theirs) { own <= theirs }
      }))

  metres = distance(network, area, unit) else return false
  other = nearest(network, area, others) else return true
  unit.area == area or metres <= other.metres
}

// How far the worst placed of a unit's users would have to go if it closed. That's none if some of
// them would have nowhere to go, and 0 if it has no users.
pub fn fallback(network: Network, unit: Unit, working: [Unit]) -> Int? {
  spec rest = without(working, unit)
  claim (result is none) == any area: Area {
    uses(network, area, unit, rest) and nearest(network, area, rest) is none
  }

  claim if result is some(worst) {
    (every area: Area {
      if uses(network, area, unit, rest) {
        nearest(network, area, rest) is some(next) and next.metres <= worst
      }
    })
      and (worst == 0 or any area: Area {
        uses(network, area, unit, rest) and nearest(network, area, rest)?.metres == worst
      })
  }

  others = without(working, unit)
  var worst = 0
  for area in Area.all {
    if not uses(network, area, unit, others) { continue }
    next = try nearest(network, area, others)
    worst = max(worst, next.metres)
  }

  worst
}

pub data Call { unit: Unit, percent: Int, fallback: Int? }

pub fn Facts.call_for(self, unit: Unit) -> Call {
  claim result.unit == unit and result.percent == @percent(unit)
  claim result.fallback == fallback(@ground.network(:wheelchair), unit, @working)

  Call {
    unit,
    percent: @percent(unit),
    fallback: fallback(@ground.network(:wheelchair), unit, @working),
  }
}

pub type Standing = scheduled | held | unreachable | not_due

pub fn Facts.standing(self, unit: Unit, truck_at: Place) -> Standing {
  claim (result == :not_due) == (@percent(unit) < 60)
  claim (result == :held) == (@percent(unit) >= 60 and not @can_spare(unit))
  claim (result == :scheduled)
    == (@percent(unit) >= 60 and @can_spare(unit) and @can_drive(truck_at, unit))

  if @percent(unit) < due_percent { return :not_due }
  if not @can_spare(unit) { return :held }
  if @can_drive(truck_at, unit) { :scheduled } else { :unreachable }
}

spec fn is_in_order(first: Call, second: Call) -> Bool {
  if first.fallback == second.fallback { return first.percent >= second.percent }
  first.fallback is none or (first.fallback is some(a) and second.fallback is some(b) and a > b)
}

// No visit on the schedule would take away an area's last unit, or its last within 150 m.
pub proof fn scheduled_visits_leave_a_toilet(facts: Facts, truck_at: Place, area: Area) {
  spec network = facts.ground.network(:wheelchair)
  claim every call in facts.schedule(truck_at) {
    spec rest = without(facts.working, call.unit)
    (if has_route(network, area, facts.working) { has_route(network, area, rest) })
      and (if has_one_near(network, area, facts.working) { has_one_near(network, area, rest) })
  }
}

// The routine visits. The unit whose users would have furthest to go is first, and the fuller tank
// breaks a tie.
pub fn Facts.schedule(self, truck_at: Place) -> List<Call> {
  claim every call in result { call == @call_for(call.unit) }
  claim every unit: Unit {
    result.any(call => call.unit == unit)
      == (@percent(unit) >= 60
        and @can_spare(unit)
        and @ground.network(:truck).distance(truck_at, unit.place) is not none)
  }

  claim every unit: Unit { result.count(call => call.unit == unit) <= 1 }

  claim every at in 1..result.size { is_in_order(result[at - 1], result[at]) }

  var calls = List<Call>()
  for at, unit in Unit.all {
    invariant every other: Unit {
      calls.any(call => call.unit == other)
        == (Int(other) < at and @standing(other, truck_at) == :scheduled)
    }

    if @standing(unit, truck_at) == :scheduled { calls.push(@call_for(unit)) }
  }

  ordered =
    calls.sorted_by(call => (call.fallback is not none, -(call.fallback else 0), -call.percent))

  // Sorting neither adds a call nor drops one.
  prove every unit: Unit {
    ordered.any(call => call.unit == unit) == (@standing(unit, truck_at) == :scheduled)
  }

  ordered
}
