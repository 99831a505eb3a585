// The wheelchair users who are out and about, and the truck.
import icons { Icon }
import ../rules/site { Place }
import ../sim/trip { wheelchair_speed }
import ../sim/truck { truck_size, truck_speed }
import ../state
import ./geometry { Point, moved_to, outline, point_of, position }

pub view Wheelchairs() {
  live ahead = state.part_tick * F64(wheelchair_speed)

  for trip in state.festival.visitors.active {
    if trip.stage is :travelling(_) {
      <g class="wheelchair" transform={moved_to(position(trip.traveller, @ahead))}>
        <circle r="8.5"/>
        <Icon name={icons.accessibility} x="-6" y="-6" width="12" height="12"/>
      </g>
    }
  }
}

// The count goes below where the truck would stand.
pub view Stranded(place: Place) {
  live count = state.festival.visitors.stranded_at(place)

  if @count > 0 {
    <g class="stranded" transform={moved_to(point_of(place) + Point { y: 39.0 })}>
      <rect x="-42" y="-11" width="84" height="22" rx="11"/>
      <text y="4.5">"{@count} stranded"</text>
    </g>
  }
}

pub view TruckRoute() {
  goal = state.festival.truck.goal(state.festival.dispatch) else return
  route =
    state.festival.ground().network(:truck).route(state.festival.truck.place(), goal) else return

  <path class="truck-route" d={outline(route)}/>
}

pub view PumpTruck() {
  live traveller = state.festival.truck.traveller
  live at = position(@traveller, state.part_tick * F64(truck_speed))
  live faces_left =
    @traveller.leg is some(leg) and @traveller.place.x < leg.path.beyond(@traveller.place).x
  live load_width = 24 * state.festival.truck.load / truck_size

  // It drives beside the path, so that it doesn't hide the reading of the unit that it's at.
  <g
    class="truck"
    transform="{moved_to(@at + Point { y: 14.0 })} scale({if @faces_left { -1 } else { 1 }} 1)"
  >
    if state.festival.truck.activity(state.festival.dispatch) is :pumping(_) {
      <path class="hose" d="M-18-2C-40-4-38-34-15-34"/>
    }
    <rect class="tank" x="-21" y="-9" width="28" height="15" rx="6"/>
    <rect class="load" x="-19" y="-4" width={@load_width} height="5" rx="2"/>
    <path class="cab" d="M8 6V-8H16L22-1V6Z"/>
    <path class="window" d="M11-5H15L18-1H11Z"/>
    <circle cx="-12" cy="8" r="4"/>
    <circle cx="14" cy="8" r="4"/>
  </g>
}
