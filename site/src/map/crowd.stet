// The crowd on foot. It's only there to show the surges, so it's worked out from the clock alone.
import math { tau }
import random
import ../rules/site { Area, Path }
import ../rules/routes { Network }
import ../sim/programme { percent_at_show, phase_at, usual_percent }
import ./geometry { Point, along, point_of }

const crowd_size = 520
pub const colors = 3

// People on foot don't mind mud or steps.
const on_foot = Network(Path.all)

// Some people stay in one area all day, and the rest follow the shows. `spot` is where they stand,
// from the middle of the area, and `delay` is how much of an interval passes before they set out.
data Walker { home: Area?, spot: Point, delay: F64 }

const longest_delay = 0.55
const walkers = gather()

fn gather() -> List<Walker> {
  var rng = random.new(7), gathered = List<Walker>()
  for area in Area.all {
    for _ in 0..heads(usual_percent(area)) { gathered.push(Walker(area, edit rng)) }
  }

  for _ in 0..heads(percent_at_show) { gathered.push(Walker(none, edit rng)) }
  gathered
}

// This rounds to the nearest person.
fn heads(percent: Int) -> Int { (percent * crowd_size + 50) / 100 }

fn Walker.new(home: Area?, edit rng: random.Rng) -> Walker {
  (angle, reach) = (tau * rng.float(), rng.float().sqrt())
  spot = Point { x: 78.0 * angle.cos(), y: 44.0 * angle.sin() } * reach
  Walker { home, spot, delay: longest_delay * rng.float() }
}

// Where everyone is, at a time that may be between two ticks.
pub fn crowd_at(tick: Int, part_tick: F64) -> List<Point> {
  match phase_at(tick) {
    :playing(show) => walkers.map(walker => walker.standing_in(walker.home else show.area))
    :interval(last, next) => {
      route =
        on_foot.route(last.area.place, next.area.place) else panic("the site is in two pieces")
      part = (F64(tick - last.to) + part_tick) / F64(next.from - last.to)
      walkers.map(walker => walker.walking(last.area, route, part))
    }
  }
}

fn Walker.standing_in(self, area: Area) -> Point { point_of(area.place) + @spot }

// People bunch onto the path as they leave, and spread out again as they arrive.
fn Walker.walking(self, from: Area, route: [Path], part_of_interval: F64) -> Point {
  if @home is some(area) { return @standing_in(area) }
  part = ((part_of_interval - @delay) / (1.0 - longest_delay)).clamp(0.0, 1.0)
  spread = max(0.2, 1.0 - 6.0 * min(part, 1.0 - part))
  var place = from.place, paths_left = part * F64(route.size)
  for path in route {
    if paths_left < 1.0 { return along(path, place, paths_left) + @spot * spread }
    paths_left -= 1.0
    place = path.beyond(place)
  }

  point_of(place) + @spot
}

// The `d` attribute that draws everyone of one color as a dot.
pub fn dots(crowd: [Point], color: Int) -> Text {
  var drawn = ""
  for at in color..crowd.size by colors { drawn.add("M{crowd[at].text()}h0") }
  drawn
}
