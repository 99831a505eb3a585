// The truck, and every unit in the order that the truck will get to it.
import icons { Icon }
import ../rules/gauge { percent_of_tank }
import ../rules/schedule { Standing, call_for, due_percent, schedule, standing }
import ../rules/site { Unit }
import ../sim/clock { time_text }
import ../sim/truck { truck_size }
import ../state
import ./orders
import ./words { activity_text, level_text, reliance_text, unit_name }

var shows_true_levels = false

live facts = state.festival.dispatch.facts
live visited = state.festival.dispatch.visit?.unit
live truck_at = state.festival.truck.place()

live up_next = schedule(@facts, @truck_at).map(call => call.unit).filter(unit => @visited != unit)

fn units_that_are(wanted: Standing) -> List<Unit> {
  Unit.all.filter(unit => @visited != unit and standing(@facts, unit, @truck_at) == wanted)
}

pub view ServicePanel() {
  <TruckStatus/>
  <label class="cleaning">
    <input
      type="checkbox"
      role="switch"
      checked={state.festival.cleans_after_pumping}
      on.change={state.set_cleans_after_pumping(checked)}
    />
    "Clean after pumping"
  </label>
  if @visited is some(unit) {
    <Group
      name="current"
      title={
        if state.festival.dispatch.is_emergency() { "Emergency visit" } else { "Current visit" }
      }
      units={[unit]}
    />
  }
  <Group name="next" title="Up next" note="Furthest alternative first" units={@up_next}/>
  <Group
    name="held"
    title="Held open"
    note="Due, but can't be spared"
    units={units_that_are(:held)}
  />
  <Group
    name="unreachable"
    title="Out of the truck's reach"
    note="Due, but needs mats"
    units={units_that_are(:unreachable)}
  />
  <Group
    name="not-due"
    title="Not due"
    note="Under {due_percent}%"
    units={units_that_are(:not_due)}
  />
  <label class="truth">
    <input type="checkbox" role="switch" checked={edit @shows_true_levels}/>
    "Peek at the true levels"
  </label>
}

view TruckStatus() {
  live truck = state.festival.truck

  <div class="truck-status">
    <Icon name={icons.truck}/>
    <div>
      <b class="activity">{activity_text(@truck.activity(state.festival.dispatch))}</b>
      <small class="load">"Carrying {@truck.load / 1000} of {truck_size / 1000} litres"</small>
    </div>
    <button
      class="small"
      disabled={state.festival.is_over() or not state.festival.can_unload_truck()}
      on.click={state.unload_truck()}
    >
      "Unload now"
    </button>
  </div>
}

view Group(name: Literal, title: Str, units: [Unit], note: Str = "") {
  if units.is_empty() { return }
  <section class="group" data-group={name}>
    <h3>{title}<small>{note}</small></h3>
    <ol>
      for unit in units { <UnitRow unit={unit}/> }
    </ol>
  </section>
}

view UnitRow(unit: Unit) {
  live gauge = @facts.gauges[Int(unit)]
  live true_percent = percent_of_tank(state.festival.tanks.level(unit))
  live clean = state.festival.dispatch.cleans.first_where(clean => clean.unit == unit)

  <li
    data-unit={unit.name}
    class.is-due={@gauge.percent() >= due_percent}
    class.is-full={not @facts.working.has(unit)}
    class.is-cleaning={@clean is not none}
  >
    <span class="letter">{unit.letter}</span>
    <div>
      <b class="name">{unit.label}</b>
      <small class="stake">
        if @clean is some(clean) {
          "Cleaning until {time_text(clean.until)}"
        } else {
          <Stake unit={unit}/>
        }
      </small>
    </div>
    <div
      class="gauge"
      tabindex="0"
      data-tip="Last dipped at {percent_of_tank(@gauge.last_dip)}%, plus {(F64(@gauge.per_door) / 1000.0).to_fixed(1)} litres for each door since"
    >
      <b class="level">{level_text(state.festival.dispatch, unit)}</b>
      <small class="basis">{basis_text(unit)}</small>
      <div class="bar">
        <div style.width="{@gauge.percent()}%"></div>
        if @shows_true_levels { <i style.left="{@true_percent}%"></i> }
      </div>
    </div>
    <button
      class="small"
      aria-label="Send the truck to {unit_name(unit)}"
      disabled={state.festival.is_over() or @visited == unit or @clean is not none}
      on.click={orders.send_truck(unit)}
    >
      "Send"
    </button>
  </li>
}

// What stands behind the level that's shown.
fn basis_text(unit: Unit) -> Text {
  if @shows_true_levels {
    return "really {percent_of_tank(state.festival.tanks.level(unit))}%"
  }

  if state.festival.dispatch.is_pumping(unit) { return "pumping" }
  if not @facts.working.has(unit) { return "locked" }
  @facts.gauges[Int(unit)].doors.with_noun("door", "doors")
}

// What it costs people for this unit to be closed.
view Stake(unit: Unit) {
  if @facts.anyone_relying_on(unit) is some(relying) {
    "Last in reach of {reliance_text(relying)}"
  } else {
    match call_for(@facts, unit).fallback {
      none => "Its users have no other toilet"
      some(0) => "{unit.area.label} can't reach it"
      some(metres) => {
        if @facts.working.has(unit) { "If shut, users go " } else { "Its users go " }
        <span class="metres">"{metres} m"</span>
      }
    }
  }
}
