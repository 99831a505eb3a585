// Finding the best layout of mats for the whole site. There are only about a thousand, so each one
// is tried.
import ./cover { can_be_spared, cover, distance }
import ./ground { Ground, Layout, stock_of_mats, takes_mats }
import ./plan { Area, Path, Place, Unit }
import ./routes { Network, length }
import ./schedule { Facts, due_percent }

// All that the plan can see. `soon` is the ground with each path at its muddiest in the next half
// hour, and `crowds` has the percentage of the crowd that's in each area.
pub data Situation { facts: Facts, soon: Ground, truck_at: Place, crowds: List<Int> }

// What's wrong with a layout. Less is better, and each field only breaks a tie in those above it.
pub data Faults {
  people_cut_off: Int,
  is_truck_cut_off: Bool,
  crowd_cut_off: Int,
  crowd_with_none_near: Int,
  units_left_to_fill: Int,
  crowd_with_no_spare: Int,
  metres_moved: Int,
}

pub Faults is Ordered

// How many of those who are looking for a toilet could reach no working unit by these routes.
pub fn people_cut_off(facts: Facts, network: Network) -> Int {
  facts.seekers.count(
    place => facts.working.all(unit => network.distance(place, unit.place) is none)
  )
}

// The paths of one list that aren't in the other, in the order of the site's plan.
pub fn only_in(these: [Path], others: [Path]) -> List<Path> {
  Path.all.filter(path => these.has(path) and not others.has(path))
}

fn Situation.crowd_where(self, is_counted: fn(Area) -> Bool) -> Int {
  Area.all.sum(area => if is_counted(area) { @crowds[Int(area)] } else { 0 })
}

pub fn Situation.faults(self, layout: Layout) -> Faults {
  (working, laid) = (@facts.working, @facts.ground.mats)
  now = @facts.ground.network_with(layout, :wheelchair)
  soon = @soon.network_with(layout, :wheelchair)
  driving = @soon.network_with(layout, :truck)
  Faults {
    people_cut_off: people_cut_off(@facts, now),
    is_truck_cut_off: driving.distance(@truck_at, :yard) is none,
    crowd_cut_off: @crowd_where(area => cover(now, area, working) == :cut_off),
    crowd_with_none_near: @crowd_where(area => cover(soon, area, working) != :near),
    units_left_to_fill: Unit.all.count(
      unit => @facts.percent(unit) >= due_percent
        and (driving.distance(@truck_at, unit.place) is none
          or not can_be_spared(soon, unit, working))
    ),
    crowd_with_no_spare: @crowd_where(
      area => working.count(unit => distance(soon, area, unit) is not none) < 2
    ),
    metres_moved: length(only_in(layout.paths, laid)) + length(only_in(laid, layout.paths)),
  }
}

// Every set of these paths that this many metres of mats would cover.
fn choices(paths: [Path], metres: Int) -> List<List<Path>> {
  first = paths.first() else return [[]]
  bare = choices(paths[1..], metres)
  if first.metres > metres { return bare }
  bare + choices(paths[1..], metres - first.metres).map(rest => [first] + rest)
}

// Of layouts that tie, this is the first that `choices` gives.
pub fn Situation.best_layout(self) -> Layout {
  layouts = choices(Path.all.filter(takes_mats), stock_of_mats).map(paths => Layout(paths))
  layouts.min_by(layout => @faults(layout)) else panic("no mats at all is always a layout")
}
