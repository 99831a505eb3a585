// Wording that the map and the panels share.
import ../rules/cover { Nearest }
import ../rules/dispatch { Dispatch }
import ../rules/facts { Reliance }
import ../rules/ground { Ground }
import ../rules/site { Path, Unit }
import ../sim/trip { Stage }
import ../sim/truck { Activity }

pub fn unit_name(unit: Unit) -> Text { "{unit.label} ({unit.letter})" }

pub fn nearest_text(nearest: Nearest?) -> Text {
  if nearest is some(found) { "{found.metres} m to {found.unit.letter}" } else { "No toilet" }
}

// A level that's only estimated is marked as that.
pub fn level_text(dispatch: Dispatch, unit: Unit) -> Text {
  percent = dispatch.facts.percent(unit)
  if dispatch.is_pumping(unit) { return "{percent}%" }
  if dispatch.facts.working.has(unit) { "~{percent}%" } else { "Full" }
}

// Joins names as a sentence would, as in "Big Top, Woodland and Campsite".
pub fn listed(names: [Text]) -> Text {
  if names.size < 2 { return names.join("") }
  "{names[..names.size - 1].join(", ")} and {names[names.size - 1]}"
}

expect listed(["a"]) == "a" and listed(["a", "b", "c"]) == "a, b and c"

pub fn reliance_text(reliance: Reliance) -> Text {
  match reliance {
    :areas(areas) => listed(areas.map(area => "{area.label}"))
    :people(count) => count.with_noun("person", "people")
  }
}

expect reliance_text(:people(1)) == "1 person"

pub fn stranded_text(count: Int) -> Text {
  "{count.with_noun("person is", "people are")} stranded between areas"
}

expect stranded_text(1) == "1 person is stranded between areas"

pub fn path_names(paths: [Path]) -> Text { listed(paths.map(path => "{path.label}")) }

pub fn activity_text(activity: Activity) -> Text {
  match activity {
    :idle => "Standing by"
    :driving(unit) => "Driving to {unit_name(unit)}"
    :at_the_door(unit) => "Waiting for {unit_name(unit)} to be free"
    :pumping(unit) => "Pumping {unit_name(unit)}"
    :returning => "Driving to the yard to unload"
    :unloading => "Unloading at the yard"
    :stuck => "Full, and cut off from the yard"
  }
}

pub fn path_condition(ground: Ground, path: Path) -> Str {
  if path.surface == :steps { return "Steps" }
  if ground.mats.has(path) { return "Matted" }
  if ground.is_open(path, :wheelchair) { return "Open" }
  if ground.is_open(path, :truck) { "Truck only" } else { "Closed" }
}

pub fn mats_order(ground: Ground, path: Path) -> Text {
  if ground.mats.has(path) { "Lift the mats from {path.label}" } else { "Lay mats on {path.label}" }
}

pub fn outcome_text(stage: Stage) -> Text {
  match stage {
    :stranded => "Still stranded"
    :travelling(unit) => "Going to {unit.letter}"
    :queueing(unit, _) => "Queueing at {unit.letter}"
    :inside(unit, _) | :served(unit) => "Used {unit.letter}"
    :gave_up => "Gave up"
  }
}
