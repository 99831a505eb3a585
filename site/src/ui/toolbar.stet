// The bar along the top, with the clock and its controls.
import icons { Icon }
import ../sim/clock { time_text }
import ../state { Speed, skip_minutes }

pub view Toolbar() {
  live is_over = state.festival.is_over()

  <header>
    <h1><span class="logo"><Icon name={icons.accessibility}/></span>"Kept Open"</h1>
    <p class="clock">{time_text(state.festival.now)}</p>
    <Sky/>
    <div class="transport">
      <button class="primary play" disabled={@is_over} on.click={state.toggle_running()}>
        if state.is_running {
          <Icon name={icons.pause}/>"Pause"
        } else {
          <Icon name={icons.play}/>"Play"
        }
      </button>
      <div class="segmented" role="group" aria-label="Speed">
        for speed in Speed.all {
          <button aria-pressed={state.speed == speed} on.click={state.set_speed(speed)}>
            "{speed.minutes_a_second}×"
          </button>
        }
      </div>
      <button disabled={@is_over} on.click={state.skip_ahead()}>"Skip {skip_minutes} min"</button>
    </div>
    <label>
      <input
        type="checkbox"
        role="switch"
        checked={state.pauses_for_flags}
        on.change={state.set_pauses_for_flags(checked)}
      />
      "Pause for flags"
    </label>
    <p class="mats-left">
      <i></i><span><b>"{state.festival.ground().spare_mats()} m"</b>" of mats left"</span>
    </p>
    <div class="extras">
      if @is_over {
        <button on.click={state.show_dialog(:report)}>"Day's report"</button>
      }
      <button class="ghost" on.click={state.show_dialog(:new_day)}>
        <Icon name={icons.rotate_ccw}/><span>"New day"</span>
      </button>
      <button class="ghost" on.click={state.show_dialog(:help)}>
        <Icon name={icons.circle_question_mark}/><span>"Help"</span>
      </button>
    </div>
  </header>
}

view Sky() {
  <p class="sky">
    match state.festival.rain() {
      0 => { <Icon name={icons.cloud_sun}/>"Dry" }
      1..=4 => { <Icon name={icons.cloud_drizzle}/>"Light rain" }
      else => { <Icon name={icons.cloud_rain}/>"Heavy rain" }
    }
  </p>
}
