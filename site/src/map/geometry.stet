// Where things are on the map. Paths are drawn with a slight bend, as trodden paths have.
import ../rules/site { Path, Place }
import ../rules/traveller { Traveller }

pub const map_width = 1000
pub const map_height = 640

pub data Point { x: F64 = 0.0, y: F64 = 0.0 }
pub Point is vector

pub fn Point.text(self) -> Text { "{@x.to_fixed(1)} {@y.to_fixed(1)}" }

pub fn Point.toward(self, other: Point, part: F64) -> Point { self + (other - self) * part }

pub fn point_of(place: Place) -> Point { Point { x: place.x, y: place.y } }

pub fn moved_to(point: Point) -> Text { "translate({point.text()})" }

// The control point of a path's curve.
fn bend(path: Path) -> Point {
  (from, to) = (point_of(path.from), point_of(path.to))
  amount = if path.surface is :steps | :boardwalk {
    0.0
  } else if Int(path) % 2 == 0 {
    0.1
  } else {
    -0.1
  }

  from.toward(to, 0.5) + Point { x: from.y - to.y, y: to.x - from.x } * amount
}

// The point that's this part of the way along a path, from the end at `start`.
pub fn along(path: Path, start: Place, part: F64) -> Point {
  (from, to) = (point_of(start), point_of(path.beyond(start)))
  from.toward(bend(path), part).toward(bend(path).toward(to, part), part)
}

pub fn middle(path: Path) -> Point { along(path, path.from, 0.5) }

// The `d` attribute that draws these paths.
pub fn outline(paths: [Path]) -> Text {
  paths
    .map(path => "M{point_of(path.from).text()}Q{bend(path).text()} {point_of(path.to).text()}")
    .join("")
}

// Where a traveller will be after `metres` more of the leg that they're on.
pub fn position(traveller: Traveller, metres: F64) -> Point {
  leg = traveller.leg else return point_of(traveller.place)
  part = min(1.0, (F64(leg.metres_done) + metres) / F64(leg.path.metres))
  along(leg.path, leg.path.beyond(traveller.place), part)
}
