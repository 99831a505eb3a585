// The trip that has been picked in the review, drawn over the map.
import icons { Icon }
import ../sim/clock { time_text, whole_minutes }
import ../sim/trip { Trip }
import ../state
import ../ui/words { outcome_text, path_names }
import ./geometry { outline }

live traced = find_traced()

fn find_traced() -> Trip? {
  id = try state.traced_id
  state.festival.visitors.all().first_where(trip => trip.id == id)
}

pub view TracedRoute() {
  trip = @traced else return

  <g class="trace">
    <path class="edge" d={outline(trip.route)}/>
    <path class="line" d={outline(trip.route)}/>
    <circle cx={trip.area.place.x} cy={trip.area.place.y} r="18"/>
  </g>
}

pub view TraceCaption() {
  trip = @traced else return

  <div class="trace-caption">
    <p>
      <b>
        "{trip.metres()} m, and a wait of {whole_minutes(trip.waited)} min. {outcome_text(trip.stage)}."
      </b>
      <span class="wide-only">
        if trip.route.is_empty() {
          " Had no way out of {trip.area.label} from {time_text(trip.began)}."
        } else {
          " Set out from {trip.area.label} at {time_text(trip.began)}, and took {path_names(trip.route)}."
        }
      </span>
    </p>
    <button
      class="icon ghost small"
      aria-label="Hide the trace"
      on.click={state.toggle_trace(trip.id)}
    >
      <Icon name={icons.x}/>
    </button>
  </div>
}
