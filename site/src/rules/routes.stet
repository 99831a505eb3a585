// Shortest routes over a given list of paths. Which paths are open is ground.stet's business.
import ./site { Path, Place }

// How far a place is from the goal, and the path to leave it by. At the goal there's no path.
pub data Signpost { metres: Int, path: Path? }

// Whether taking the paths of `route` in turn leads from one place to another. It reads each
// path's ends for itself, so that a slip in `Path.beyond` can't change the claims too.
pub spec fn leads(route: [Path], from: Place, to: Place) -> Bool {
  first = route.first() else return from == to
  next = if first.from == from { first.to } else { first.from }
  (first.from == from or first.to == from) and leads(route[1..], next, to)
}

spec fn keeps_to(route: [Path], open: [Path]) -> Bool {
  every path in route { open.has(path) }
}

pub fn length(route: [Path]) -> Int { route.sum(path => Int(path.metres)) }

type Posts = [Signpost?; Place.all.size]

// The way to one goal from every place that has one.
type Signposts { open: List<Path>, goal: Place, posts: Posts }
  claim all_point_home(@posts, @open, @goal)
  claim every path in @open { is_no_shortcut(@posts, path) }

spec fn all_point_home(posts: Posts, open: [Path], goal: Place) -> Bool {
  posts[Int(goal)] == Signpost { metres: 0, path: none } and every place: Place {
    if posts[Int(place)] is some(post) { points_home(posts, open, goal, place, post) }
  }
}

// A signpost points along an open path, to a place that's nearer by at least that path's length.
spec fn points_home(posts: Posts, open: [Path], goal: Place, place: Place, post: Signpost) -> Bool {
  path = post.path else return place == goal and post.metres == 0
  next = posts[Int(path.beyond(place))] else return false
  open.has(path) and path.touches(place) and 0 <= next.metres <= post.metres - path.metres
}

spec fn is_no_shortcut(posts: Posts, path: Path) -> Bool {
  match (posts[Int(path.from)], posts[Int(path.to)]) {
    (some(a), some(b)) => a.metres <= b.metres + path.metres and b.metres <= a.metres + path.metres
    (none, none) => true
    else => false
  }
}

// This is Bellman and Ford's method: take every shortcut, until there are none left.
fn Signposts.new(open: [Path], goal: Place) -> Signposts {
  claim result.open == open and result.goal == goal

  var posts: Posts = [none; Place.all.size]
  posts[Int(goal)] = Signpost { metres: 0, path: none }
  loop {
    // A shortcut never leaves a signpost pointing astray.
    invariant all_point_home(posts, open, goal)

    var has_changed = false
    for at, path in open {
      invariant all_point_home(posts, open, goal)

      // A pass that changes nothing has found no shortcut.
      invariant has_changed or every tried in open[..at] { is_no_shortcut(posts, tried) }

      if shorten(edit posts, path, path.from) { has_changed = true }
      if shorten(edit posts, path, path.to) { has_changed = true }
    }

    if not has_changed { return Signposts { open, goal, posts } }
  }
}

// Turns the signpost at `place` toward `path` if that's a shorter way, and says whether it was.
fn shorten(edit posts: Posts, path: Path, place: Place) -> Bool {
  metres = (posts[Int(path.beyond(place))]?.metres else return false) + path.metres
  if posts[Int(place)] is some(post) and post.metres <= metres { return false }
  posts[Int(place)] = Signpost { metres, path }
  true
}

fn Signposts.distance(self, from: Place) -> Int? { @posts[Int(from)]?.metres }

fn Signposts.route(self, from: Place) -> List<Path> {
  proved require @posts[Int(from)] is not none
  claim leads(result, from, @goal) and keeps_to(result, @open) and @distance(from) == length(result)

  path = @posts[Int(from)]?.path else return []
  [path] + @route(path.beyond(from))
}

proof fn nothing_is_shorter(signs: Signposts, route: [Path], from: Place) {
  require leads(route, from, signs.goal) and keeps_to(route, signs.open)
  claim signs.distance(from) is some(metres) and metres <= length(route)

  if route.size > 0 { nothing_is_shorter(signs, route[1..], route[0].beyond(from)) }
}

// The shortest routes between all places, by the paths in `open` alone.
pub type Network { pub readonly open: List<Path>, signs: List<Signposts> }
  claim @signs.size == Place.all.size
  claim every goal: Place {
    @signs[Int(goal)].goal == goal and @signs[Int(goal)].open == @open
  }

pub fn Network.new(open: [Path]) -> Network {
  claim result.open == open

  Network { open, signs: Place.all.map(goal => Signposts(open, goal)) }
}

pub fn Network.distance(self, from: Place, to: Place) -> Int? { @signs[Int(to)].distance(from) }

// Every distance is the length of a real route over open paths, which this gives.
pub fn Network.route(self, from: Place, to: Place) -> List<Path>? {
  claim (result is none) == (@distance(from, to) is none)
  claim if result is some(route) {
    leads(route, from, to) and keeps_to(route, @open) and @distance(from, to) == length(route)
  }

  if @distance(from, to) is none { return none }
  @signs[Int(to)].route(from)
}

// The path to set out on. There's none if you've arrived, or can't get there.
pub fn Network.first_path(self, from: Place, to: Place) -> Path? {
  claim if result is some(path) { @open.has(path) and path.touches(from) }

  @signs[Int(to)].posts[Int(from)]?.path
}

// No route over open paths is missed, and none is shorter than the distance that's given.
pub proof fn distance_is_shortest(network: Network, route: [Path], from: Place, to: Place) {
  require leads(route, from, to) and keeps_to(route, network.open)
  claim network.distance(from, to) is some(metres) and metres <= length(route)

  nothing_is_shorter(network.signs[Int(to)], route, from)
}

// A distance depends on nothing but which paths are open.
pub proof fn distances_agree(one: Network, other: Network, from: Place, to: Place) {
  require every path: Path { one.open.has(path) == other.open.has(path) }
  claim one.distance(from, to) == other.distance(from, to)

  is_no_further(one, other, from, to)
  is_no_further(other, one, from, to)
}

proof fn is_no_further(fewer: Network, more: Network, from: Place, to: Place) {
  require every path in fewer.open { more.open.has(path) }
  claim if fewer.distance(from, to) is some(long) {
    more.distance(from, to) is some(short) and short <= long
  }

  decreases fewer.distance(from, to) else 0

  if fewer.signs[Int(to)].posts[Int(from)]?.path is some(path) {
    is_no_further(fewer, more, path.beyond(from), to)
  }
}
