// What has happened today, with the latest first.
import ../rules/cover { easy_reach }
import ../sim/clock { time_text }
import ../sim/diary { Event }
import ../state
import ./words { reliance_text, stranded_text, unit_name }

pub view LogPanel() {
  live entries = state.festival.diary.entries

  if @entries.is_empty() {
    <p class="empty">"Flags, full tanks and the truck's visits will be listed here."</p>
  }
  <ol class="log">
    for at, entry in reverse @entries key at {
      <li>
        <time>{time_text(entry.time)}</time>
        <span class={tone(entry.event)}>{event_text(entry.event)}</span>
      </li>
    }
  </ol>
}

fn event_text(event: Event) -> Text {
  match event {
    :cover_changed(area, :near) => "{area.label} has a toilet in reach again."
    :cover_changed(area, :far) => "{area.label}'s nearest toilet is over {easy_reach} m away."
    :cover_changed(area, :cut_off) => "{area.label} has no reachable toilet."
    :filled(unit) => "{unit_name(unit)} is full, and has been locked."
    :dipped(unit, estimated, found) =>
      "Pumping {unit_name(unit)}. Estimated {estimated}%, dipped at {found}%."
    :emptied(unit) => "{unit_name(unit)} is empty and open."
    :clean_began(unit) => "{unit_name(unit)} is empty, and is being cleaned."
    :clean_finished(unit) => "{unit_name(unit)} is clean and open."
    :clean_cut_short(unit) => "Cleaning of {unit_name(unit)} ended early."
    :called_off(unit, relying) =>
      "Visit called off: {unit_name(unit)} is now the last in reach of {reliance_text(relying)}."
    :turned_back(unit) => "Visit called off: mud keeps the truck from {unit_name(unit)}."
    :emergency(unit) => "You called an emergency visit to {unit_name(unit)}."
    :people_stranded(count) => "{stranded_text(count)}."
    :truck_cut_off => "Mud has cut the truck off from the yard."
    :truck_freed => "The truck has a way to the yard again."
  }
}

fn tone(event: Event) -> Literal {
  match event {
    :cover_changed(_, :near) | :truck_freed => "success"
    :cover_changed(_, :cut_off) | :filled(_) | :people_stranded(_) => "danger"
    :cover_changed(_, :far)
      | :called_off(_, _)
      | :turned_back(_)
      | :emergency(_)
      | :truck_cut_off
      | :clean_cut_short(_) => "warning"
    :dipped(_, _, _) | :emptied(_) | :clean_began(_) | :clean_finished(_) => "routine"
  }
}
