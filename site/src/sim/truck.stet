// The pump truck, which carries out the visits that it's given, and unloads at the yard.
import ../rules/dispatch { Dispatch }
import ../rules/gauge { tank_size }
import ../rules/schedule { schedule }
import ../rules/site { Place, Unit }
import ../rules/traveller { Traveller }
import ./tanks { Tanks }
import ./visitors { Visitors }

pub const truck_speed = 25  // In metres a tick.

// These are in millilitres, and the rates are for one tick.
pub const truck_size = 750_000
const pump_rate = 4000
const unload_rate = 30_000

pub type Truck {
  pub readonly traveller: Traveller = Traveller(:yard),
  pub readonly load: Int = 0,
  is_bound_for_yard: Bool = false,
}

pub type Activity =
  | idle
  | driving(Unit)
  | at_the_door(Unit)
  | pumping(Unit)
  | returning
  | unloading
  | stuck

pub fn Truck.new() -> Truck { Truck {} }

pub fn Truck.place(self) -> Place { @traveller.place }

pub fn Truck.has_room(self) -> Bool { @load + tank_size <= truck_size }

pub fn Truck.can_reach_yard(self, dispatch: Dispatch) -> Bool {
  dispatch.facts.ground.network(:truck).distance(@place(), :yard) is not none
}

pub fn Truck.send_to_yard(edit self) { @is_bound_for_yard = true }

// The truck will still go to the yard first if it has no room for another tank.
pub fn Truck.turn_back(edit self) { @is_bound_for_yard = false }

pub fn Truck.activity(self, dispatch: Dispatch) -> Activity {
  if dispatch.visit is some(visit) and visit.is_pumping { return :pumping(visit.unit) }
  if not @has_room() and not @can_reach_yard(dispatch) { return :stuck }
  if not @has_room() or (@is_bound_for_yard and @can_reach_yard(dispatch)) {
    return if @traveller.is_at(:yard) { :unloading } else { :returning }
  }

  unit = dispatch.visit?.unit else return :idle
  if @traveller.is_at(unit.place) { :at_the_door(unit) } else { :driving(unit) }
}

// Where the truck is making for, if it's on the move.
pub fn Truck.goal(self, dispatch: Dispatch) -> Place? {
  match @activity(dispatch) {
    :driving(unit) => unit.place
    :returning => Place.yard
    else => none
  }
}

// A unit is open exactly when its tank really has room and it isn't being serviced. One that's
// being pumped has just been dipped.
pub spec fn knows_the_tanks(dispatch: Dispatch, tanks: Tanks) -> Bool {
  every unit: Unit {
    if dispatch.is_pumping(unit) {
      dispatch.facts.gauges[Int(unit)].estimate() == tanks.levels[Int(unit)]
        and (tanks.levels[Int(unit)] < tank_size or not dispatch.facts.working.has(unit))
    } else {
      dispatch.facts.working.has(unit) == (tanks.levels[Int(unit)] < tank_size)
    }
  }
}

pub spec fn shuts_nobody_in(dispatch: Dispatch, visitors: Visitors) -> Bool {
  every unit: Unit {
    if visitors.is_occupied(unit) {
      dispatch.facts.working.has(unit)
        and not dispatch.is_pumping(unit)
        and not dispatch.is_cleaning(unit)
    }
  }
}

pub spec fn Truck.is_where_it_pumps(self, dispatch: Dispatch) -> Bool {
  every unit: Unit {
    if dispatch.is_pumping(unit) { @traveller.leg is none and @traveller.place == unit.place }
  }
}

// Does one tick's work.
pub fn Truck.work(edit self, edit dispatch: Dispatch, edit tanks: Tanks, visitors: Visitors) {
  claim if knows_the_tanks(old dispatch, old tanks) { knows_the_tanks(dispatch, tanks) }
  claim if shuts_nobody_in(old dispatch, visitors) { shuts_nobody_in(dispatch, visitors) }
  claim identical(dispatch.facts.ground, old dispatch.facts.ground)
  claim if dispatch.is_emergency() { old dispatch.is_emergency() }
  claim dispatch.cleans.size <= old dispatch.cleans.size
  claim every clean in dispatch.cleans { old dispatch.cleans.has(clean) }
  claim dispatch.facts.seekers == old dispatch.facts.seekers
  claim not @traveller.is_straying(dispatch.facts.ground.network(:truck).open)
  claim if old @is_where_it_pumps(dispatch) { @is_where_it_pumps(dispatch) }

  // It leaves a unit as soon as that's empty.
  claim every unit: Unit {
    if old @is_where_it_pumps(dispatch)
        and old dispatch.is_pumping(unit)
        and tanks.levels[Int(unit)] == 0 {
      dispatch.visit is none and dispatch.facts.gauges[Int(unit)].is_at_zero()
    }
  }

  // An idle truck takes the first call that it can get to from where it stands.
  claim if old @activity(dispatch) == :idle {
    dispatch.visit?.unit == old schedule(dispatch.facts, @traveller.place).first()?.unit
  }

  // The truck keeps to a visit until the tank is empty, unless mud closes its way.
  claim if old dispatch.visit is some(given) and dispatch.visit?.unit != given.unit {
    tanks.levels[Int(given.unit)] == 0
      or dispatch.facts.ground.network(:truck).distance(old @traveller.place, given.unit.place)
        is none
  }

  @traveller.roll(truck_speed)
  if dispatch.visit is some(visit) and not dispatch.facts.can_drive(@place(), visit.unit) {
    dispatch.end_visit()
  }

  if @activity(dispatch) == :idle {
    @is_bound_for_yard = false
    dispatch.take_next_call(@place())
  }

  match @activity(dispatch) {
    :at_the_door(unit) if not visitors.is_occupied(unit) =>
      dispatch.report_pumping(tanks.level(unit))
    :pumping(unit) => @pump(unit, edit dispatch, edit tanks)
    :unloading => @unload()
    else => if @goal(dispatch) is some(goal) {
      _ = @traveller.set_out(dispatch.facts.ground.network(:truck), goal)
    }
  }
}

fn Truck.pump(edit self, unit: Unit, edit dispatch: Dispatch, edit tanks: Tanks) {
  @load += tanks.drain(unit, pump_rate)
  dispatch.report_pumping(tanks.level(unit))
  if tanks.level(unit) == 0 { dispatch.end_visit() }
}

fn Truck.unload(edit self) {
  @load = max(0, @load - unload_rate)
  @is_bound_for_yard = @load > 0
}
