// What the coordinator can ask for, from the map or from a panel. An order that can't be carried
// out is answered with the reason.
import extra/gestures { Taps }
import widgets/dialog
import widgets/toasts
import ../rules/advice { mats_for_truck }
import ../rules/site { Path, Unit }
import ../state
import ./words { path_names, reliance_text, unit_name }

var taps = Taps.new()

pub action send_truck(unit: Unit) {
  skip if running

  if state.festival.is_over() { return }
  if state.festival.dispatch.visit?.unit == unit {
    toasts.show("The truck has {unit_name(unit)} in hand already.")
  } else if state.festival.dispatch.is_cleaning(unit) {
    toasts.show("{unit_name(unit)} is being cleaned.")
  } else if not state.festival.dispatch.facts.can_drive(state.festival.truck.place(), unit) {
    explain_mud(unit)
  } else if not state.send_truck(unit, :routine) and await confirm_emergency(unit) {
    _ = state.send_truck(unit, :emergency)
  }
}

fn explain_mud(unit: Unit) {
  paths = mats_for_truck(state.festival.ground(), state.festival.truck.place(), unit.place)
    else panic("the truck can reach every unit on dry ground")
  toasts.show(
    "Mud keeps the truck from {unit_name(unit)}. Mats on {path_names(paths)} would let it through.",
    kind: :warning,
  )
}

fn confirm_emergency(unit: Unit) -> Bool {
  relying = state.festival.dispatch.facts.anyone_relying_on(unit)
    else panic("a routine visit is only refused if someone relies on the unit")
  state.show_dialog(:emergency)
  is_confirmed = await dialog.confirm(
    "Close {unit_name(unit)} as an emergency?",
    detail: "It's the last unit in reach of {reliance_text(relying)}, so routine servicing leaves it open. Pumping takes up to ten minutes. A tank that fills stays shut until the truck has been.",
    accept: "Close it and pump",
    decline: "Keep it open",
    is_destructive: true,
  )
  state.close_dialog()
  is_confirmed
}

pub fn toggle_mats(path: Path) {
  if state.festival.is_over() { return }
  if state.festival.ground().mats.has(path) {
    state.lift_mats(path)
  } else if state.festival.ground().can_lay_mats(path) {
    state.lay_mats([path])
  } else {
    spare = state.festival.ground().spare_mats()
    toasts.show(
      "{path.label} needs {path.metres} m of mats, and you have {spare} m. Lift some first.",
      kind: :warning,
    )
  }
}

// Whether a click is the rest of a double click, whose first has given the order already. A browser
// may not count a finger's taps.
pub fn is_repeat(click: PointerEvent) -> Bool {
  is_double_tap =
    click.touch and @taps.is_double(PointerEvent { ..click, x: click.client_x, y: click.client_y })
  is_double_tap or click.click_count > 1
}
