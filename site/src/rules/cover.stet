// Whether each area, and each person, has a toilet that a wheelchair can reach.
import ./site { Area, Place, Unit }
import ./routes { Network }

pub const easy_reach = 150  // In metres.

// An area has an open unit within easy reach, or only further off, or has no route to one at all.
pub type Cover = near | far | cut_off

// No route at all is worse than a long one, and either is worse than a unit within easy reach.
pub table is_worse(cover: Cover, than: Cover) -> Bool {
  :cut_off | :near or :far => true
  :far     | :near         => true
  _        | _             => false
}

pub data Nearest { unit: Unit, metres: Int }

// Claims name the two places for themselves, so that they don't share a slip in this.
pub fn distance(network: Network, area: Area, unit: Unit) -> Int? {
  network.distance(area.place, unit.place)
}

pub fn nearest(network: Network, area: Area, open: [Unit]) -> Nearest? {
  claim if result is some(best) {
    open.has(best.unit) and network.distance(area.place, best.unit.place) == best.metres
  }

  claim every unit in open {
    if network.distance(area.place, unit.place) is some(metres) {
      result is some(best) and best.metres <= metres
    }
  }

  var best: Nearest? = none
  for unit in open {
    metres = distance(network, area, unit) else continue
    if best is some(other) and other.metres <= metres { continue }
    best = Nearest { unit, metres }
  }

  best
}

pub spec fn has_route(network: Network, area: Area, open: [Unit]) -> Bool {
  any unit in open { network.distance(area.place, unit.place) is not none }
}

pub spec fn has_one_near(network: Network, area: Area, open: [Unit]) -> Bool {
  any unit in open {
    network.distance(area.place, unit.place) is some(metres) and metres <= 150
  }
}

pub fn cover(network: Network, area: Area, open: [Unit]) -> Cover {
  claim (result == :near) == has_one_near(network, area, open)
  claim (result == :cut_off) == not has_route(network, area, open)

  best = nearest(network, area, open) else return :cut_off
  if best.metres <= easy_reach { :near } else { :far }
}

pub fn without(units: [Unit], closed: Unit) -> List<Unit> {
  claim every unit: Unit { result.has(unit) == (units.has(unit) and unit != closed) }

  units.filter(unit => unit != closed)
}

// The areas for which this is the last unit within easy reach, or the last that can be reached at
// all.
pub fn areas_relying_on(network: Network, unit: Unit, open: [Unit]) -> List<Area> {
  claim every area: Area { result.has(area) == relies_on(network, area, unit, open) }

  Area.all.filter(area => relies_on(network, area, unit, open))
}

fn relies_on(network: Network, area: Area, unit: Unit, open: [Unit]) -> Bool {
  cover(network, area, without(open, unit)) != cover(network, area, open)
}

pub spec fn has_route_from(network: Network, place: Place, open: [Unit]) -> Bool {
  any unit in open { network.distance(place, unit.place) is not none }
}

// Whether this is the only unit that someone at this place can reach, however far off it is.
pub fn is_last_from(network: Network, place: Place, unit: Unit, open: [Unit]) -> Bool {
  claim result
    == (has_route_from(network, place, open)
      and not has_route_from(network, place, without(open, unit)))

  open.has(unit)
    and network.distance(place, unit.place) is not none
    and open.all(other => other == unit or network.distance(place, other.place) is none)
}

// Whether the unit can close and leave every area with the cover that it had.
pub fn areas_can_spare(network: Network, unit: Unit, open: [Unit]) -> Bool {
  claim result == every area: Area {
    cover(network, area, without(open, unit)) == cover(network, area, open)
  }

  areas_relying_on(network, unit, open).is_empty()
}

// Opening more units never stops the areas from sparing one.
pub proof fn areas_can_still_spare(network: Network, unit: Unit, fewer: [Unit], more: [Unit]) {
  require areas_can_spare(network, unit, fewer)
  require every other: Unit {
    if fewer.has(other) { more.has(other) }
  }

  require more.has(unit) == fewer.has(unit)
  claim areas_can_spare(network, unit, more)

  prove every area: Area {
    cover(network, area, without(more, unit)) == cover(network, area, more)
  } by {
    prove cover(network, area, without(fewer, unit)) == cover(network, area, fewer)

    // Cover is decided by these two facts, and neither changes.
    prove has_route(network, area, without(more, unit)) == has_route(network, area, more)
    prove has_one_near(network, area, without(more, unit)) == has_one_near(network, area, more)
  }
}
