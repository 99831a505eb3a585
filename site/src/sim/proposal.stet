// A move of the mats that the coordinator may take or leave, tried out on a copy of the day.
import ../rules/cover { Cover, is_worse }
import ../rules/ground { Layout }
import ../rules/layouts { only_in, people_cut_off }
import ../rules/site { Area, Path, Unit }
import ./festival { Festival }

// What the coordinator should know before taking a move.
pub type Drawback =
  | area_flagged(Area, Cover)
  | truck_cut_off
  | truck_still_cut_off
  | visit_ends(Unit)

pub data Proposal {
  layout: Layout,
  lifted: List<Path>,
  laid: List<Path>,
  drawbacks: List<Drawback>,
  after: Festival,
}

pub fn Proposal.new(before: Festival, layout: Layout) -> Proposal {
  var after = copy before
  after.move_mats(layout)
  Proposal {
    lifted: only_in(before.ground().mats, layout.paths),
    laid: only_in(layout.paths, before.ground().mats),
    drawbacks: drawbacks(before, after),
    layout,
    after,
  }
}

pub fn Proposal.is_a_move(self) -> Bool { not @lifted.is_empty() or not @laid.is_empty() }

pub fn people_with_no_toilet(festival: Festival) -> Int {
  people_cut_off(festival.dispatch.facts, festival.ground().network(:wheelchair))
}

fn drawbacks(before: Festival, after: Festival) -> List<Drawback> {
  var found = List<Drawback>()
  for area in Area.all {
    cover = after.dispatch.cover(area)
    if is_worse(cover, before.dispatch.cover(area)) { found.push(:area_flagged(area, cover)) }
  }

  if not after.truck.can_reach_yard(after.dispatch) {
    had_a_way = before.truck.can_reach_yard(before.dispatch)
    found.push(if had_a_way { :truck_cut_off } else { :truck_still_cut_off })
  }

  if before.dispatch.visit is some(visit) and not keeps_its_visit(after) {
    found.push(:visit_ends(visit.unit))
  }

  found
}

// A visit is called off at once if its unit can't be spared. But the truck only finds that it has
// no way there on the next tick, by when a path may have dried.
fn keeps_its_visit(festival: Festival) -> Bool {
  visit = festival.dispatch.visit else return false
  var facts = copy festival.dispatch.facts
  facts.ground.weather(festival.rain())
  facts.can_drive(festival.truck.place(), visit.unit)
}
