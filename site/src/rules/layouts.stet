// Finding the plan, which is the best layout of mats for the whole site. There are only about a
// thousand layouts, so each one is tried.
import ./cover { areas_can_spare, cover, distance, has_route_from }
import ./facts { Facts }
import ./ground { Ground, Layout, a_layout_is_its_paths, stock_of_mats, takes_mats }
import ./routes { Network, distances_agree, length }
import ./schedule { due_percent }
import ./site { Area, Path, Place, Unit }

// All that the plan can see. `soon` is the ground with each path at its muddiest in the next half
// hour, and `crowds` has the percentage of the crowd that's in each area.
pub data Situation { facts: Facts, soon: Ground, truck_at: Place, crowds: List<Int> }

// What's wrong with a layout. Less is better, and each field only breaks a tie in those above it.
pub data Faults {
  people_cut_off: Int,
  is_truck_cut_off: Bool,
  crowd_cut_off: Int,
  crowd_with_none_near: Int,
  units_left_to_fill: Int,
  crowd_with_no_spare: Int,
  metres_moved: Int,
}

pub Faults is Ordered

// How many of those who are looking for a toilet could reach no working unit by these routes.
pub fn people_cut_off(facts: Facts, network: Network) -> Int {
  claim result == facts.seekers.count(place => not has_route_from(network, place, facts.working))

  facts.seekers.count(
    place => facts.working.all(unit => network.distance(place, unit.place) is none)
  )
}

// The paths of one list that aren't in the other, in the order of `Path.all`.
pub fn only_in(these: [Path], others: [Path]) -> List<Path> {
  Path.all.filter(path => these.has(path) and not others.has(path))
}

fn Situation.crowd_where(self, is_counted: fn(Area) -> Bool) -> Int {
  Area.all.sum(area => if is_counted(area) { @crowds[Int(area)] } else { 0 })
}

pub fn Situation.faults(self, layout: Layout) -> Faults {
  (working, laid) = (@facts.working, @facts.ground.mats)
  now = @facts.ground.network_with(layout, :wheelchair)
  soon = @soon.network_with(layout, :wheelchair)
  driving = @soon.network_with(layout, :truck)
  Faults {
    people_cut_off: people_cut_off(@facts, now),
    is_truck_cut_off: driving.distance(@truck_at, :yard) is none,
    crowd_cut_off: @crowd_where(area => cover(now, area, working) == :cut_off),
    crowd_with_none_near: @crowd_where(area => cover(soon, area, working) != :near),
    units_left_to_fill: Unit.all.count(
      unit => @facts.percent(unit) >= due_percent
        and (driving.distance(@truck_at, unit.place) is none
          or not areas_can_spare(soon, unit, working))
    ),
    crowd_with_no_spare: @crowd_where(
      area => working.count(unit => distance(soon, area, unit) is not none) < 2
    ),
    metres_moved: length(only_in(layout.paths, laid)) + length(only_in(laid, layout.paths)),
  }
}

// Every set of these paths that this many metres of mats would cover.
fn choices(paths: [Path], metres: Int) -> List<List<Path>> {
  proved require metres >= 0
  claim every choice in result { fits(choice, paths, metres) }
  claim every wanted: List<Path> {
    if fits(wanted, paths, metres) {
      any choice in result { are_the_same(choice, wanted) }
    }
  }

  first = paths.first() else return [[]]
  bare = choices(paths[1..], metres)
  if first.metres > metres { return bare }
  rests = choices(paths[1..], metres - first.metres)
  spec bare_count = bare.size
  found = bare + rests.map(rest => [first] + rest)
  prove every wanted: List<Path> {
    if fits(wanted, paths, metres) {
      any choice in found { are_the_same(choice, wanted) }
    }
  } by {
    if wanted.has(first) {
      spec others = wanted.filter(path => path != first)
      prove fits(others, paths[1..], metres - first.metres)
      prove every at, rest in rests {
        if are_the_same(rest, others) { are_the_same(found[bare_count + at], wanted) }
      }
    }
  }

  found
}

spec fn fits(choice: [Path], paths: [Path], metres: Int) -> Bool {
  choice.sum(path => Int(path.metres)) <= metres and every path in choice { paths.has(path) }
}

spec fn are_the_same(these: [Path], others: [Path]) -> Bool {
  every path: Path { these.has(path) == others.has(path) }
}

// Of layouts that tie, this is the first that `choices` gives.
pub fn Situation.best_layout(self) -> Layout {
  claim every other: Layout { @faults(result) <= @faults(other) }

  soft = Path.all.filter(takes_mats)
  found = choices(soft, stock_of_mats)
  layouts = found.map(paths => Layout(paths))
  prove every other: Layout { layouts.has(other) } by {
    prove fits(other.paths, soft, stock_of_mats)
    prove every at, choice in found {
      if are_the_same(choice, other.paths) { layouts[at] == other }
    } by {
      prove are_the_same(layouts[at].paths, choice)
      a_layout_is_its_paths(layouts[at], other)
    }
  }

  layouts.min_by(layout => @faults(layout)) else panic("no mats at all is always a layout")
}

// Once the mats have been moved, no more people are without a working toilet than there were.
pub proof fn the_plan_does_no_harm(situation: Situation, moved: Ground) {
  spec facts = situation.facts
  spec best = situation.best_layout()
  spec as_they_lie = Layout(facts.ground.mats)

  require moved.mats == best.paths
  require every path: Path { moved.mud_on(path) == facts.ground.mud_on(path) }

  claim if situation.faults(best) returns _ and situation.faults(as_they_lie) returns _ {
    people_cut_off(facts, moved.network(:wheelchair))
      <= people_cut_off(facts, facts.ground.network(:wheelchair))
  }

  counts_agree(facts, moved.network(:wheelchair), facts.ground.network_with(best, :wheelchair))
  counts_agree(
    facts,
    facts.ground.network(:wheelchair),
    facts.ground.network_with(as_they_lie, :wheelchair),
  )
}

proof fn counts_agree(facts: Facts, one: Network, other: Network) {
  require every path: Path { one.open.has(path) == other.open.has(path) }
  claim people_cut_off(facts, one) == people_cut_off(facts, other)

  prove every from: Place, to: Place { one.distance(from, to) == other.distance(from, to) } by {
    distances_agree(one, other, from, to)
  }
}
