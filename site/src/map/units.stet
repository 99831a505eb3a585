// Each toilet, drawn as a cabin that fills up, with its queue beside it.
import icons { Icon }
import ../rules/site { Unit }
import ../rules/schedule { due_percent }
import ../state
import ../ui/orders
import ../ui/words { level_text, unit_name }
import ./frame { keep_zoom }
import ./geometry { moved_to, point_of }

const cabin_height = 38.0

pub view Cabin(unit: Unit) {
  live percent = state.festival.dispatch.facts.percent(unit)
  live depth = cabin_height * F64(@percent) / 100.0
  live queue = state.festival.visitors.queue_length(unit)
  live is_cleaning = state.festival.dispatch.is_cleaning(unit)
  live reading = if @is_cleaning { "Cleaning" } else { level_text(state.festival.dispatch, unit) }
  live tag_width = if @is_cleaning { 72 } else { 46 }

  <g
    class="cabin"
    class.is-due={@percent >= due_percent}
    class.is-full={not state.festival.dispatch.facts.working.has(unit)}
    class.is-cleaning={@is_cleaning}
    data-unit={unit.name}
    data-tip="{unit_name(unit)}. Click to send the truck."
    role="button"
    tabindex="0"
    aria-label="Toilet {unit_name(unit)}, {@reading}. Send the truck"
    on.pointerdown={keep_zoom()}
    on.click={if not orders.is_repeat(event) { orders.send_truck(unit) }}
    on.keydown.enter.prevent={orders.send_truck(unit)}
    on.keydown.space.prevent={orders.send_truck(unit)}
    transform="{moved_to(point_of(unit.place))} translate(0 -10)"
  >
    <rect class="walls" x="-15" y={-cabin_height} width="30" height={cabin_height} rx="2"/>
    <rect class="level" x="-14" y={-@depth} width="28" height={@depth}/>
    <path class="roof" d="M-18-37Q0-54 18-37Z"/>
    <circle class="lamp" class.is-lit={state.festival.visitors.is_occupied(unit)} cy="-41" r="2.5"/>
    <text class="letter" y="-13">{unit.letter}</text>
    <rect class="tag" x={-@tag_width / 2} y="-2" width={@tag_width} height="18" rx="9"/>
    <text class="reading" y="11.5">{@reading}</text>
    if @queue > 0 {
      <g class="queue" transform="translate(19 -32)">
        <rect width={if @queue < 10 { 33 } else { 40 }} height="20" rx="10"/>
        <Icon name={icons.accessibility} x="4" y="3" width="14" height="14"/>
        <text x="19" y="14.5">"{@queue}"</text>
      </g>
    }
  </g>
}
