// Which cleans can go on. A clean shuts its unit and is routine, so it gives way to anyone who
// needs that unit.
import ./plan { Unit }
import ./schedule { Facts }

// `until` is the tick on which the unit opens again.
pub data Clean { unit: Unit, until: Int }

pub fn left_open(units: [Unit], cleans: [Clean]) -> List<Unit> {
  claim every unit: Unit {
    result.has(unit) == (units.has(unit) and not cleans.any(clean => clean.unit == unit))
  }

  units.filter(unit => not cleans.any(clean => clean.unit == unit))
}

// `units` are those that would be open with no cleaning. Two units that could each be spared may
// not both be, and then the earlier clean goes on.
pub fn allowed(cleans: [Clean], facts: Facts, units: [Unit]) -> List<Clean> {
  var kept = List<Clean>()
  for clean in cleans {
    if facts.can_spare_among(clean.unit, left_open(units, kept)) { kept.push(clean) }
  }

  kept
}
