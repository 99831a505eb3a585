// The crowd, the dusk and the rain.
import ../sim/clock { at }
import ../sim/programme { phase_at }
import ../state
import ./crowd { colors, crowd_at, dots }

pub view Crowd() {
  live crowd = crowd_at(state.festival.now, state.part_tick)

  for color in 0..colors {
    <path class="crowd color-{color}" d={dots(@crowd, color)}/>
  }
}

// The lights come up on whichever show is playing. This goes under the paths and the markers, so
// that they stay as easy to read at night.
pub view Dusk() {
  live darkness = ((state.festival.now - at(19, 30)) * 50 / (at(22, 0) - at(19, 30))).clamp(0, 50)

  <rect class="dusk" x="-1000" y="-1000" width="3000" height="2640" style.opacity="{@darkness}%"/>
  <radialGradient id="glow">
    <stop offset="0" stop-color="#ffdf8a"/>
    <stop offset="1" stop-color="#ffdf8a" stop-opacity="0"/>
  </radialGradient>
  if phase_at(state.festival.now) is :playing(show) {
    <circle
      cx={show.area.place.x}
      cy={show.area.place.y - 25.0}
      r="150"
      fill="url(#glow)"
      style.opacity="{@darkness * 3 / 2}%"
    />
  }
}

pub view Rainfall() {
  live rain = state.festival.rain()

  if @rain > 0 {
    <div class="rain" class.is-falling={state.is_running} style.opacity="{20 + 6 * @rain}%"></div>
  }
}
