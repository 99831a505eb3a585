// Which cleans can go on. A clean shuts its unit and is routine, so it gives way to anyone who
// needs that unit.
import ./cover { without }
import ./facts { Facts, Shutdown, milder_is_harmless }
import ./site { Unit }

// `until` is the tick on which the unit opens again.
pub data Clean { unit: Unit, until: Int }

pub fn left_open(units: [Unit], cleans: [Clean]) -> List<Unit> {
  claim if cleans.is_empty() { result == units }
  claim every unit: Unit {
    result.has(unit) == (units.has(unit) and not cleans.any(clean => clean.unit == unit))
  }

  units.filter(unit => not cleans.any(clean => clean.unit == unit))
}

// `units` are those that would be open with no cleaning. Two units that could each be spared may
// not both be, and then the earlier clean goes on.
pub fn allowed(cleans: [Clean], facts: Facts, units: [Unit]) -> List<Clean> {
  claim result.size <= cleans.size and every clean in result { cleans.has(clean) }
  claim facts.serve_alike(left_open(units, result), units)
  claim every clean in cleans {
    result.has(clean) or facts.anyone_needs(clean.unit, left_open(units, result))
  }

  var kept = List<Clean>()
  for at, clean in cleans {
    invariant facts.serve_alike(left_open(units, kept), units)
    invariant every earlier in cleans[..at] {
      kept.has(earlier) or facts.anyone_needs(earlier.unit, left_open(units, kept))
    }

    open = left_open(units, kept)
    if not facts.everyone_can_spare_among(clean.unit, open) { continue }
    kept.push(clean)
    proof shutting_a_spare_unit(facts, clean.unit, units, open, left_open(units, kept))
  }

  kept
}

// Shutting one more unit that isn't needed leaves everyone as well off, and needing what they did.
pub proof fn shutting_a_spare_unit(
  facts: Facts,
  unit: Unit,
  units: [Unit],
  open: [Unit],
  rest: [Unit],
) {
  require facts.serve_alike(open, units) and not facts.anyone_needs(unit, open)
  require every other: Unit { rest.has(other) == (open.has(other) and other != unit) }
  require every other in open { units.has(other) }
  claim facts.serve_alike(rest, units)
  claim every other: Unit {
    if facts.anyone_needs(other, open) { facts.anyone_needs(other, rest) }
  }

  milder_is_harmless(
    facts,
    Shutdown { units, open: without(open, unit) },
    Shutdown { units, open: rest },
  )
  prove every other: Unit {
    if facts.anyone_needs(other, open) { facts.anyone_needs(other, rest) }
  } by {
    if other != unit and not facts.anyone_needs(other, rest) {
      milder_is_harmless(
        facts,
        Shutdown { units: rest, open: without(rest, other) },
        Shutdown { units: open, open: without(open, other) },
      )
    }
  }
}
