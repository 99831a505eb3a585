// Which units the truck should visit, and in what order.
import ./cover { distance, has_one_near, has_route, nearest, without }
import ./facts { Facts }
import ./routes { Network }
import ./site { Area, Place, Unit }

pub const due_percent = 60

// A unit's users are its own area, and any other that has no nearer unit, if they can reach it.
fn uses(network: Network, area: Area, unit: Unit, others: [Unit]) -> Bool {
  claim result
    == (network.distance(area.place, unit.place) is some(own)
      and (unit.area == area or every rival in others {
        if network.distance(area.place, rival.place) is some(theirs) { own <= theirs }
      }))

  metres = distance(network, area, unit) else return false
  other = nearest(network, area, others) else return true
  unit.area == area or metres <= other.metres
}

// How far the worst placed of a unit's users would have to go if it closed. That's none if some of
// them would have nowhere to go, and 0 if it has no users.
pub fn fallback(network: Network, unit: Unit, working: [Unit]) -> Int? {
  spec rest = without(working, unit)
  claim (result is none) == any area: Area {
    uses(network, area, unit, rest) and nearest(network, area, rest) is none
  }

  claim if result is some(worst) {
    (every area: Area {
      if uses(network, area, unit, rest) {
        nearest(network, area, rest) is some(next) and next.metres <= worst
      }
    })
      and (worst == 0 or any area: Area {
        uses(network, area, unit, rest) and nearest(network, area, rest)?.metres == worst
      })
  }

  others = without(working, unit)
  var worst = 0
  for area in Area.all {
    if not uses(network, area, unit, others) { continue }
    next = try nearest(network, area, others)
    worst = max(worst, next.metres)
  }

  worst
}

pub data Call { unit: Unit, percent: Int, fallback: Int? }

pub fn call_for(facts: Facts, unit: Unit) -> Call {
  claim result.unit == unit and result.percent == facts.percent(unit)
  claim result.fallback == fallback(facts.ground.network(:wheelchair), unit, facts.working)

  Call {
    unit,
    percent: facts.percent(unit),
    fallback: fallback(facts.ground.network(:wheelchair), unit, facts.working),
  }
}

pub type Standing = scheduled | held | unreachable | not_due

pub fn standing(facts: Facts, unit: Unit, truck_at: Place) -> Standing {
  claim (result == :not_due) == (facts.percent(unit) < 60)
  claim (result == :held) == (facts.percent(unit) >= 60 and not facts.everyone_can_spare(unit))
  claim (result == :scheduled)
    == (facts.percent(unit) >= 60
      and facts.everyone_can_spare(unit)
      and facts.can_drive(truck_at, unit))

  if facts.percent(unit) < due_percent { return :not_due }
  if not facts.everyone_can_spare(unit) { return :held }
  if facts.can_drive(truck_at, unit) { :scheduled } else { :unreachable }
}

spec fn is_in_order(first: Call, second: Call) -> Bool {
  if first.fallback == second.fallback { return first.percent >= second.percent }
  first.fallback is none or (first.fallback is some(a) and second.fallback is some(b) and a > b)
}

// No visit on the schedule would take away an area's last unit, or its last within 150 m.
pub proof fn scheduled_visits_leave_a_toilet(facts: Facts, truck_at: Place, area: Area) {
  spec network = facts.ground.network(:wheelchair)
  claim every call in schedule(facts, truck_at) {
    spec rest = without(facts.working, call.unit)
    (if has_route(network, area, facts.working) { has_route(network, area, rest) })
      and (if has_one_near(network, area, facts.working) { has_one_near(network, area, rest) })
  }
}

// The routine visits. The unit whose users would have furthest to go is first, and the fuller tank
// breaks a tie.
pub fn schedule(facts: Facts, truck_at: Place) -> List<Call> {
  claim every call in result { call == call_for(facts, call.unit) }
  claim every unit: Unit {
    result.any(call => call.unit == unit)
      == (facts.percent(unit) >= 60
        and facts.everyone_can_spare(unit)
        and facts.ground.network(:truck).distance(truck_at, unit.place) is not none)
  }

  claim every unit: Unit { result.count(call => call.unit == unit) <= 1 }

  claim every at in 1..result.size { is_in_order(result[at - 1], result[at]) }

  var calls = List<Call>()
  for at, unit in Unit.all {
    invariant every other: Unit {
      calls.any(call => call.unit == other)
        == (Int(other) < at and standing(facts, other, truck_at) == :scheduled)
    }

    if standing(facts, unit, truck_at) == :scheduled { calls.push(call_for(facts, unit)) }
  }

  ordered =
    calls.sorted_by(call => (call.fallback is not none, -(call.fallback else 0), -call.percent))

  // Sorting neither adds a call nor drops one.
  prove every unit: Unit {
    ordered.any(call => call.unit == unit) == (standing(facts, unit, truck_at) == :scheduled)
  }

  ordered
}
