// A plain model of how a day stands at one moment, for the audit. It works out distances and flags
// from the site, the mud and the mats, and mustn't share code with the rules that it checks.
import ../rules/cover { Cover }
import ../rules/dispatch { Visit }
import ../rules/gauge { tank_size }
import ../rules/ground { Ground, Wheels }
import ../rules/site { Area, Path, Place, Unit }
import ./festival { Festival }
import ./flags { Flag }

pub const no_way = 1_000_000

// `people` has the place of each person who's looking for a toilet, `from_areas` has each area's
// distances, `stranded` has the places where people are flagged, and `logged` counts the log's
// lines.
pub data Glance {
  time: Int,
  visit: Visit?,
  mats: List<Path>,
  pumped: Unit?,
  open: List<Unit>,
  people: List<Place>,
  from_areas: List<List<Int>>,
  stranded: List<Place>,
  is_truck_cut_off: Bool,
  logged: Int,
}

pub fn Glance.new(festival: Festival) -> Glance {
  dispatch = festival.dispatch
  pumped = Unit.all.first_where(unit => dispatch.is_pumping(unit))
  open = Unit.all.filter(
    unit => pumped != unit
      and festival.tanks.level(unit) < tank_size
      and not dispatch.is_cleaning(unit)
  )

  to_yard = plain_distances(festival.ground(), :yard, wheels: :truck)
  Glance {
    time: festival.now,
    visit: dispatch.visit,
    mats: festival.ground().mats,
    pumped,
    people: festival.visitors.active
      .filter(trip => trip.stage is not :inside(_, _))
      .map(trip => trip.traveller.place),
    from_areas: Area.all.map(area => plain_distances(festival.ground(), area.place)),
    stranded: Place.all.filter(place => has_stranded_flag(festival, place, open)),
    is_truck_cut_off: to_yard[Int(festival.truck.traveller.place)] == no_way,
    open,
    logged: festival.diary.entries.size,
  }
}

pub fn Glance.metres(self, area: Area, unit: Unit) -> Int {
  @from_areas[Int(area)][Int(unit.place)]
}

pub fn Glance.nearest(self, area: Area) -> Int {
  @open.map(unit => @metres(area, unit)).min() else no_way
}

pub fn Glance.cover(self, area: Area) -> Cover { plain_cover(@nearest(area)) }

pub fn Glance.flags(self) -> List<Flag> {
  var flags = Area.all.filter(area => @cover(area) != :near).map(area => Flag.area(area))
  flags.append(@stranded.map(place => Flag.stranded(place)))
  if @is_truck_cut_off { flags.push(:truck_cut_off) }
  flags
}

pub fn plain_cover(metres: Int) -> Cover {
  if metres <= 150 { :near } else if metres < no_way { :far } else { :cut_off }
}

// How far it is to each place on these wheels.
pub fn plain_distances(ground: Ground, from: Place, wheels: Wheels = :wheelchair) -> List<Int> {
  too_deep = if wheels == :truck { 7000 } else { 5000 }
  var metres = List.filled(Place.all.size, no_way), before = List<Int>()
  metres[Int(from)] = 0
  while metres != before {
    before = metres
    for path in Path.all {
      if path.surface == :steps { continue }
      if wheels == :truck and path.surface is :boardwalk | :trail { continue }
      if ground.mud_on(path) >= too_deep and not ground.mats.has(path) { continue }
      (a, b) = (Int(path.from), Int(path.to))
      metres[a] = min(metres[a], metres[b] + path.metres)
      metres[b] = min(metres[b], metres[a] + path.metres)
    }
  }

  metres
}

// Whether an area, or someone at one of these places, would be worse off with just the others.
pub fn is_plainly_needed(ground: Ground, unit: Unit, others: [Unit], people: [Place]) -> Bool {
  Place.all.any(place => {
    is_area = Area.all.any(area => area.place == place)
    if not is_area and not people.has(place) { return false }
    metres = plain_distances(ground, place)
    (own, next) =
      (metres[Int(unit.place)], others.map(other => metres[Int(other.place)]).min() else no_way)
    (own < no_way and next == no_way) or (is_area and own <= 150 and next > 150)
  })
}

pub fn plainly_stranded_at(festival: Festival, place: Place) -> Int {
  festival.visitors.active.count(trip => trip.stage == :stranded and trip.traveller.place == place)
}

fn has_stranded_flag(festival: Festival, place: Place, open: [Unit]) -> Bool {
  if plainly_stranded_at(festival, place) == 0 { return false }
  metres = plain_distances(festival.ground(), place)
  Area.all.all(area => metres[Int(area.place)] == no_way)
    and open.all(unit => metres[Int(unit.place)] == no_way)
}
