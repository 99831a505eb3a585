// The areas and people with no toilet in reach, and a truck that's cut off, each with what could be
// done about it.
import icons { Icon }
import ../rules/advice { mats_for_area, mats_for_stranded, mats_for_truck, unit_to_reopen }
import ../rules/cover { easy_reach }
import ../rules/site { Area, Path, Place, Unit }
import ../rules/routes { length }
import ../sim/flags { Flag }
import ../state
import ./orders
import ./words { path_names, stranded_text, unit_name }

pub view Flags() {
  live flags = state.festival.flags()
  var flags_seen = 0

  // The newest flag is at the top, but the box or the page may have been scrolled away from that.
  task show_new_flag {
    restart on state.festival.diary.flags_raised

    await next_draw()
    seen = replace(edit @flags_seen, state.festival.diary.flags_raised)
    newest = state.festival.diary.number_of(@flags.first() else return)
    if newest > seen { Window.scroll_into_view("flag-{newest}") }
  }

  <section class="flags" aria-label="Flags" tabindex="-1">
    for flag in @flags key flag {
      <div id="flag-{state.festival.diary.number_of(flag)}">
        match flag {
          :area(area) => <AreaFlag area={area}/>
          :stranded(place) => <StrandedFlag place={place}/>
          :truck_cut_off => <TruckFlag/>
        }
      </div>
    }
    if state.festival.dispatch.flagged().is_empty() {
      <div class="flag is-near">
        <Icon name={icons.circle_check}/>
        <h2 role="status">"Every area has an open toilet within {easy_reach} m"</h2>
      </div>
    }
  </section>
}

// What every flag looks like. Its children are the advice, which is no use once the day is over.
view FlagBox(flag: Flag, icon: icons.Drawing, title: Str, children: view(), ...div) {
  live color = state.festival.color_of(flag)

  <div class="flag" class.is-far={@color == :amber} class.is-cut_off={@color == :red} ...>
    <Icon name={icon}/>
    <div role="alert"><h2>{title}</h2></div>
    if not state.festival.is_over() { children() }
  </div>
}

view AreaFlag(area: Area) {
  live title = if state.festival.dispatch.nearest(area) is some(found) {
    "{area.label}: the nearest toilet is {found.metres} m away"
  } else {
    "{area.label} has no reachable toilet"
  }

  <FlagBox flag={:area(area)} icon={icons.flag} title={@title} data-area={area.name}>
    if mats_for_area(state.festival.dispatch, area) is some(paths) { <LayMats paths={paths}/> }
    if unit_to_reopen(state.festival.dispatch, area) is some(unit) { <Reopen unit={unit}/> }
  </FlagBox>
}

view StrandedFlag(place: Place) {
  live title = stranded_text(state.festival.visitors.stranded_at(place))

  <FlagBox flag={:stranded(place)} icon={icons.accessibility} title={@title} class="stranded-flag">
    if mats_for_stranded(state.festival.dispatch, place) is some(paths) { <LayMats paths={paths}/> }
  </FlagBox>
}

view TruckFlag() {
  live title = if state.festival.truck.has_room() {
    "Mud has cut the truck off from the yard"
  } else {
    "The truck can't get to the yard to unload"
  }

  <FlagBox flag={:truck_cut_off} icon={icons.truck} title={@title} class="truck-flag">
    if mats_for_truck(state.festival.ground(), state.festival.truck.place(), :yard) is some(paths) {
      <LayMats paths={paths}/>
    }
  </FlagBox>
}

view LayMats(paths: [Path]) {
  live shortfall = length(paths) - state.festival.ground().spare_mats()

  <p class="remedy">
    if @shortfall > 0 {
      "Mats on {path_names(paths)} would help. Lift {@shortfall} m from somewhere else first."
    } else {
      <span>"Mats on {path_names(paths)} would help."</span>
      <button
        class="small"
        aria-label="Lay {length(paths)} m on {path_names(paths)}"
        on.click={state.lay_mats(paths)}
      >
        "Lay {length(paths)} m"
      </button>
    }
  </p>
}

view Reopen(unit: Unit) {
  <p class="remedy">
    if state.festival.dispatch.is_pumping(unit) {
      "{unit_name(unit)} will open when it's been pumped."
    } else if state.festival.dispatch.visit?.unit == unit {
      "{unit_name(unit)} is full, and is the truck's next visit."
    } else {
      <span>"{unit_name(unit)} is full."</span>
      <button
        class="small"
        aria-label="Send truck to empty {unit_name(unit)}"
        on.click={orders.send_truck(unit)}
      >
        "Send truck"
      </button>
    }
  </p>
}
