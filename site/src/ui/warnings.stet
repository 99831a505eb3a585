// What mud will do in the next half hour, if nothing is done about it.
import icons { Icon }
import ../rules/cover { easy_reach }
import ../sim/clock { time_text }
import ../sim/festival { Festival }

pub view Warnings(festival: Festival) {
  live warnings = festival.warnings()

  if @warnings.is_empty() { return }
  <ul class="warnings" aria-label="Warnings">
    for warning in @warnings {
      <li>
        <Icon name={icons.clock_alert}/>
        "{warning.area.label}: no toilet within {easy_reach} m from {time_text(festival.now + warning.ticks_left)}"
      </li>
    }
  </ul>
}
