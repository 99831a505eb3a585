// Finding the least matting that would open a way through the mud.
import ./cover { easy_reach }
import ./dispatch { Dispatch }
import ./ground { Ground, Wheels, is_built_for, mud_limit, stock_of_mats }
import ./site { Area, Path, Place, Unit }
import ./routes { length }

// One way of getting to a place: how far it is, and the paths on it that would need mats.
// `muddy_metres` is all the matting that the way takes, since it also counts the paths that only
// their mats keep open now. Those mats can't be lifted to lay the rest, so a way to a toilet is no
// use if this is more than the whole stock.
data Attempt { place: Place, metres: Int = 0, mats: List<Path> = [], muddy_metres: Int = 0 }

fn Attempt.is_as_good_as(self, other: Attempt) -> Bool {
  @place == other.place
    and @metres <= other.metres
    and length(@mats) <= length(other.mats)
    and @muddy_metres <= other.muddy_metres
}

fn Attempt.then(self, path: Path, ground: Ground, wheels: Wheels) -> Attempt {
  is_muddy = ground.mud_on(path) >= mud_limit(wheels)
  Attempt {
    place: path.beyond(@place),
    metres: @metres + path.metres,
    mats: if ground.is_open(path, wheels) { @mats } else { @mats + [path] },
    muddy_metres: if is_muddy { @muddy_metres + path.metres } else { @muddy_metres },
  }
}

// Every way out from a place that's worth considering, as a trade of distance against mats.
fn attempts(ground: Ground, wheels: Wheels, from: Place) -> List<Attempt> {
  var found: List<Attempt> = [Attempt { place: from }], extended = 0
  while extended < found.size {
    attempt = found[extended]
    for path in Path.all {
      if not path.touches(attempt.place) or not is_built_for(wheels, path.surface) { continue }
      next = attempt.then(path, ground, wheels)
      if not found.any(other => other.is_as_good_as(next)) { found.push(next) }
    }

    extended += 1
  }

  found
}

fn least_mats(choices: [Attempt]) -> List<Path>? {
  choices.min_by(attempt => (length(attempt.mats), attempt.metres))?.mats
}

// The units that are worth laying mats to. A routine visit or a clean gives way to anyone who needs
// the unit, but an emergency doesn't.
fn usable_units(dispatch: Dispatch) -> List<Unit> {
  claim every unit: Unit {
    result.has(unit)
      == (dispatch.facts.working.has(unit)
        and not (dispatch.is_pumping(unit) and dispatch.visit?.reason == :emergency))
  }

  // Wherever the mats lie, whoever can get to one of these can get to an open one.
  claim dispatch.facts.serve_alike(dispatch.open_units(), result)

  dispatch.facts.working.filter(unit => not (dispatch.is_emergency() and dispatch.is_pumping(unit)))
}

fn ways_to_a_toilet(dispatch: Dispatch, from: Place) -> List<Attempt> {
  usable = usable_units(dispatch)
  attempts(dispatch.facts.ground, :wheelchair, from)
    .filter(attempt => attempt.muddy_metres <= stock_of_mats)
    .filter(attempt => usable.any(unit => unit.place == attempt.place))
}

// The mats that would bring a usable unit within an area's easy reach. If none would, and the area
// is cut off, then those that would get it to any usable unit.
pub fn mats_for_area(dispatch: Dispatch, area: Area) -> List<Path>? {
  arrivals = ways_to_a_toilet(dispatch, area.place)
  if least_mats(arrivals.filter(attempt => attempt.metres <= easy_reach)) is some(mats) {
    return mats
  }

  if dispatch.cover(area) == :cut_off { least_mats(arrivals) } else { none }
}

// Whether someone at this place has no way to an open unit, nor to an area whose flag would cover
// them.
pub fn is_stranded_between_areas(dispatch: Dispatch, place: Place) -> Bool {
  network = dispatch.facts.ground.network(:wheelchair)
  havens = Area.all.map(area => area.place) + dispatch.open_units().map(unit => unit.place)
  havens.all(haven => network.distance(place, haven) is none)
}

pub fn mats_for_stranded(dispatch: Dispatch, place: Place) -> List<Path>? {
  least_mats(ways_to_a_toilet(dispatch, place))
}

pub fn mats_for_truck(ground: Ground, from: Place, to: Place) -> List<Path>? {
  least_mats(attempts(ground, :truck, from).filter(attempt => attempt.place == to))
}

// The nearest unit whose reopening would improve an area's cover.
pub fn unit_to_reopen(dispatch: Dispatch, area: Area) -> Unit? {
  open = dispatch.open_units()
  shut = Unit.all.filter(unit => not open.has(unit))
  best = try cover.nearest(dispatch.facts.ground.network(:wheelchair), area, shut)
  if best.metres <= easy_reach or dispatch.cover(area) == :cut_off { best.unit } else { none }
}
