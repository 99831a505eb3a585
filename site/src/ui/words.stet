// Wording that the map and the panels share.
import ../rules/cover { Nearest }
import ../rules/dispatch { Dispatch }
import ../rules/plan { Unit }

pub fn unit_name(unit: Unit) -> Text { "{unit.letter} {unit.label}" }

pub fn nearest_text(nearest: Nearest?) -> Text {
  if nearest is some(found) { "{found.metres} m to {found.unit.letter}" } else { "No toilet" }
}

// A level that's only estimated is marked as that.
pub fn level_text(dispatch: Dispatch, unit: Unit) -> Text {
  percent = dispatch.facts.percent(unit)
  if dispatch.is_pumping(unit) { return "{percent}%" }
  if dispatch.facts.working.has(unit) { "~{percent}%" } else { "Full" }
}
