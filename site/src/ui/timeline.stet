// The whole day at a glance: the shows, the surges between them, and the forecast.
import icons { Icon }
import ../sim/clock { at, closing_time, time_text }
import ../sim/programme { shows }
import ../state

fn percent_of_day(ticks: Int) -> F64 { F64(ticks) * 100.0 / F64(closing_time) }

pub view Timeline() {
  <section class="timeline" aria-label="Programme and forecast">
    <p class="row-name">"Shows"</p>
    <ol class="lane shows">
      for show in shows {
        <Span from={show.from} to={show.to} class="show" tip="{show.act}, {show.area.label}">
          {show.area.label}
        </Span>
      }
    </ol>
    <p class="row-name">"Rain"</p>
    <ol class="lane">
      for shower in state.festival.forecast.rainfall() key shower.from {
        <Span from={shower.from} to={shower.to} class="shower" tip="Rain">
          <Icon name={icons.cloud_rain}/>
          {if shower.rain > 4 { "Heavy" } else { "Light" }}
        </Span>
      }
    </ol>
    <div class="lane hours" aria-hidden="true">
      for hour in 14..23 {
        <span style.left="{percent_of_day(at(hour, 0))}%">"{hour}:00"</span>
      }
    </div>
    <div class="past"><div style.width="{percent_of_day(state.festival.now)}%"></div></div>
  </section>
}

// A stretch of the day, in a lane that's as wide as all of it.
pub view Span(from: Int, to: Int, tip: Str, children: view() = view() {}, ...li) {
  <li
    style.left="{percent_of_day(from)}%"
    style.width="{percent_of_day(to - from)}%"
    tabindex="0"
    data-tip="{tip}, {time_text(from)} to {time_text(to)}"
    ...
  >
    children()
  </li>
}
