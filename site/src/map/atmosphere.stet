// The crowd, the dusk and the rain.
import ../sim/clock { at }
import ../state
import ./crowd { colors, crowd_at, dots }

pub view Crowd() {
  live crowd = crowd_at(state.festival.now, state.part_tick)

  for color in 0..colors {
    <path class="crowd color-{color}" d={dots(@crowd, color)}/>
  }
}

// This goes under the paths and the markers, so that they stay as easy to read at night.
pub view Dusk() {
  live darkness = ((state.festival.now - at(19, 30)) * 50 / (at(22, 0) - at(19, 30))).clamp(0, 50)

  <rect class="dusk" x="-1000" y="-1000" width="3000" height="2640" style.opacity="{@darkness}%"/>
}

pub view Rainfall() {
  live rain = state.festival.rain()

  if @rain > 0 {
    <div class="rain" class.is-falling={state.is_running} style.opacity="{20 + 6 * @rain}%"></div>
  }
}
