// The state of the paths: their mud, their mats, and so who can use them.
import ./site { Path, Surface }
import ./routes { Network, length }

pub type Wheels = wheelchair | truck

// Rain is measured from 0 for none to 10 for a cloudburst.
pub type Rain = Int where 0 <= it <= 10

pub const deepest_mud = 10_000
pub type Mud = Int where 0 <= it <= deepest_mud

type Depths = [Mud; Path.all.size]

// Mud this deep closes a path that has no mats.
pub table mud_limit(wheels: Wheels) -> Int {
  :wheelchair => 5000
  :truck      => 7000
}

pub const stock_of_mats = 240  // In metres.
const drying_per_tick = 14

data Networks { for_wheelchairs: Network, for_truck: Network }

pub type Ground { mud: Depths, pub readonly mats: List<Path>, networks: Networks }
  claim @mats.sum(path => Int(path.metres)) <= 240
  claim every path in @mats { path.surface is :grass | :trail }
  // Only the weather changes the mud, and only the coordinator moves the mats.
  claim every method except [weather] { @mud == old @mud }
  claim every method except [lay_mats, lift_mats, move_mats] { @mats == old @mats }
  // The networks are only a cache, and are never out of date.
  claim @networks.for_wheelchairs.open == open_paths(:wheelchair, @mud, @mats)
  claim @networks.for_truck.open == open_paths(:truck, @mud, @mats)

pub table is_built_for(wheels: Wheels, surface: Surface) -> Bool {
  _      | :steps               => false
  :truck | :boardwalk or :trail => false
  _      | _                    => true
}

fn is_passable(path: Path, wheels: Wheels, mud: Depths, mats: [Path]) -> Bool {
  is_built_for(wheels, path.surface) and (mud[Int(path)] < mud_limit(wheels) or mats.has(path))
}

fn open_paths(wheels: Wheels, mud: Depths, mats: [Path]) -> List<Path> {
  claim every path: Path { result.has(path) == is_passable(path, wheels, mud, mats) }

  Path.all.filter(path => is_passable(path, wheels, mud, mats))
}

fn Networks.new(mud: Depths, mats: [Path]) -> Networks {
  Networks {
    for_wheelchairs: Network(open_paths(:wheelchair, mud, mats)),
    for_truck: Network(open_paths(:truck, mud, mats)),
  }
}

fn Networks.refresh(edit self, mud: Depths, mats: [Path]) {
  refresh(edit @for_wheelchairs, open_paths(:wheelchair, mud, mats))
  refresh(edit @for_truck, open_paths(:truck, mud, mats))
}

// Routes are only worked out again if a path has opened or closed.
fn refresh(edit network: Network, open: [Path]) {
  claim network.open == open

  if network.open != open { network = Network(open) }
}

pub fn Ground.dry() -> Ground {
  mud: Depths = [0; Path.all.size]
  Ground { networks: Networks(mud, []), mud, mats: [] }
}

pub fn Ground.mud_on(self, path: Path) -> Mud { @mud[Int(path)] }

pub fn Ground.network(self, wheels: Wheels) -> read Network {
  match wheels {
    :wheelchair => @networks.for_wheelchairs
    :truck => @networks.for_truck
  }
}

pub fn Ground.is_open(self, path: Path, wheels: Wheels) -> Bool {
  claim result == if wheels == :wheelchair { @is_wheelable(path) } else { @is_drivable(path) }

  @network(wheels).open.has(path)
}

pub spec fn Ground.is_wheelable(self, path: Path) -> Bool {
  path.surface != :steps and (@mud_on(path) < 5000 or @mats.has(path))
}

pub spec fn Ground.is_drivable(self, path: Path) -> Bool {
  path.surface is :track | :grass and (@mud_on(path) < 7000 or @mats.has(path))
}

// A wheelchair's routes use all the paths that are step-free and passable now, and no others.
pub proof fn wheelchairs_use_what_is_passable(ground: Ground, path: Path) {
  claim ground.network(:wheelchair).open.has(path) == ground.is_wheelable(path)
}

pub proof fn truck_uses_what_is_passable(ground: Ground, path: Path) {
  claim ground.network(:truck).open.has(path) == ground.is_drivable(path)
}

// How deep a path's mud is after these ticks of rain.
pub spec fn mud_after(mud: Int, path: Path, rains: [Rain]) -> Int {
  rain = rains.last() else return mud
  before = mud_after(mud, path, rains[..rains.size - 1])
  if rain == 0 { max(0, before - 14) } else { min(10_000, before + rain * path.softness) }
}

// Whether this is what an earlier ground becomes in that rain, if its mats are left alone.
pub spec fn Ground.follows(self, earlier: Ground, rains: [Rain]) -> Bool {
  @mats == earlier.mats and every path: Path {
    @mud_on(path) == mud_after(earlier.mud_on(path), path, rains)
  }
}

// Lets one tick of weather act on every path. The ground under a mat gets wet like any other.
pub fn Ground.weather(edit self, rain: Rain) {
  claim @follows(old self, [rain])

  // Rain never dries a path, and no path gets muddier without it.
  claim every path: Path {
    if rain == 0 { @mud_on(path) <= old @mud_on(path) } else { @mud_on(path) >= old @mud_on(path) }
  }

  for path in Path.all {
    change = if rain == 0 { -drying_per_tick } else { rain * path.softness }
    @mud[Int(path)] = (@mud[Int(path)] + change).clamp(0, deepest_mud)
  }

  @networks.refresh(@mud, @mats)
}

pub fn Ground.spare_mats(self) -> Int { stock_of_mats - @mats.sum(path => Int(path.metres)) }

pub fn takes_mats(path: Path) -> Bool { path.surface is :grass | :trail }

pub fn Ground.can_lay_mats(self, path: Path) -> Bool {
  claim result
    == (path.surface is :grass | :trail
      and not @mats.has(path)
      and length(@mats) + path.metres <= 240)

  takes_mats(path) and not @mats.has(path) and path.metres <= @spare_mats()
}

// Does nothing if the path can't take mats, already has them, or is longer than what's left.
pub fn Ground.lay_mats(edit self, path: Path) {
  claim if old @can_lay_mats(path) {
    @mats == old @mats + [path]
  } else {
    identical(self, old self)
  }

  if not @can_lay_mats(path) { return }
  @mats.push(path)
  @networks.refresh(@mud, @mats)
}

pub fn Ground.lift_mats(edit self, path: Path) {
  claim every other: Path { @mats.has(other) == (other != path and old @mats.has(other)) }

  @mats.retain(other => other != path)
  @networks.refresh(@mud, @mats)
}

// Somewhere for all the mats to lie. It's a set, so its paths are always in the same order.
pub type Layout { pub readonly paths: List<Path> }
  claim @paths == Path.all.filter(path => @paths.has(path))
  claim length(@paths) <= 240
  claim every path in @paths { path.surface is :grass | :trail }

pub fn Layout.new(paths: [Path]) -> Layout {
  proved require length(paths) <= stock_of_mats and paths.all(takes_mats)
  claim every path: Path { result.paths.has(path) == paths.has(path) }

  proof a_set_is_no_longer(Path.all, paths)
  Layout { paths: Path.all.filter(path => paths.has(path)) }
}

proof fn a_set_is_no_longer(all: [Path], paths: [Path]) {
  require every path: Path { all.count(other => other == path) <= 1 }
  claim all.filter(path => paths.has(path)).sum(path => Int(path.metres))
    <= paths.sum(path => Int(path.metres))

  if all.first() is some(first) {
    spec rest = paths.filter(path => path != first)
    a_set_is_no_longer(all[1..], rest)
    filter_same(all[1..], path => paths.has(path), path => rest.has(path))
  }
}

pub proof fn a_layout_is_its_paths(one: Layout, other: Layout) {
  require every path: Path { one.paths.has(path) == other.paths.has(path) }
  claim one == other

  filter_same(Path.all, path => one.paths.has(path), path => other.paths.has(path))
}

pub fn Ground.move_mats(edit self, layout: Layout) {
  claim @mats == layout.paths

  @mats = layout.paths
  @networks.refresh(@mud, @mats)
}

// The routes that there would be if the mats were moved.
pub fn Ground.network_with(self, layout: Layout, wheels: Wheels) -> Network {
  claim every path: Path {
    result.open.has(path)
      == (is_built_for(wheels, path.surface)
        and (@mud_on(path) < mud_limit(wheels) or layout.paths.has(path)))
  }

  Network(open_paths(wheels, @mud, layout.paths))
}

// This ground with each path at its muddiest, from now until these ticks of rain are over. So a
// path is open on it only if it's open now, and stays so.
pub fn Ground.at_its_worst(self, rains: [Rain]) -> Ground {
  claim every path: Path {
    (every ticks in 0..=rains.size {
      mud_after(@mud_on(path), path, rains[..ticks]) <= result.mud_on(path)
    })
      and any ticks in 0..=rains.size {
        mud_after(@mud_on(path), path, rains[..ticks]) == result.mud_on(path)
      }
  }

  var ahead = copy self, mud = copy @mud
  for at, rain in rains {
    invariant ahead.follows(self, rains[..at])
    invariant every path: Path {
      (every ticks in 0..=at {
        mud_after(@mud_on(path), path, rains[..ticks]) <= mud[Int(path)]
      })
        and any ticks in 0..=at {
          mud_after(@mud_on(path), path, rains[..ticks]) == mud[Int(path)]
        }
    }

    ahead.weather(rain)
    for path in Path.all { mud[Int(path)] = max(mud[Int(path)], ahead.mud_on(path)) }
  }

  Ground { networks: Networks(mud, @mats), mud, mats: @mats }
}
