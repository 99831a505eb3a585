// Someone on wheels, who goes from place to place along the paths.
import ./site { Path, Place }
import ./routes { Network }

pub data Leg { path: Path, metres_done: Size = 0 }

// `place` is where the traveller is, or else the end of the leg that they're on. If a path closes
// under someone, they finish it, so routes are always planned from `place`.
pub type Traveller { pub readonly place: Place, pub readonly leg: Leg? = none }
  claim if @leg is some(leg) { leg.path.touches(@place) }

pub fn Traveller.new(place: Place) -> Traveller { Traveller { place } }

pub fn Traveller.is_at(self, place: Place) -> Bool { @leg is none and @place == place }

// Whether they've just started on a path that isn't one of these.
pub spec fn Traveller.is_straying(self, open: [Path]) -> Bool {
  @leg is some(leg) and leg.metres_done == 0 and not open.has(leg.path)
}

pub fn Traveller.roll(edit self, metres: Size) {
  claim @place == old @place
  claim if @leg is some(leg) { old @leg?.path == leg.path }

  if edit @leg is some(leg) {
    leg.metres_done += metres
    if leg.metres_done >= leg.path.metres { @leg = none }
  }
}

// Starts on the next path toward `goal`, and returns it. That's the only way onto a path.
pub fn Traveller.set_out(edit self, network: Network, goal: Place) -> Path? {
  claim match result {
    some(path) => network.open.has(path) and path.touches(old @place) and @leg == Leg { path }
    none => identical(self, old self)
  }

  if @leg is not none { return none }
  path = try network.first_path(@place, goal)
  @place = path.beyond(@place)
  @leg = Leg { path }
  path
}

pub fn Traveller.metres_left(self, network: Network, goal: Place) -> Int? {
  on_leg = if @leg is some(leg) { leg.path.metres - leg.metres_done } else { 0 }
  on_leg + try network.distance(@place, goal)
}
