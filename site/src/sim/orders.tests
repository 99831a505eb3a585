// What the coordinator's orders for the truck and the mats do to a day.
import ../rules/ground { Layout }
import ../rules/site { Path }
import ../rules/traveller { Leg }
import ./clock { at }
import ./diary { Event }
import ./festival { Festival, times_of }
import ./trip { Trip }

test "the truck drives to a unit, empties it, and opens it again" {
  var festival = Festival(:fair, 1)
  expect festival.send_truck(:market, :routine)

  // Market Road is 105 m, so the truck sets out on the first tick and arrives on the sixth.
  festival.run_until(5)
  expect festival.truck.activity(festival.dispatch) == :driving(:market)
  level = festival.tanks.level(:market)
  festival.tick()
  expect not festival.dispatch.open_units().has(:market)
  festival.run_until(6 + level.ceil_div(4000))
  expect festival.tanks.level(:market) == 0 and festival.truck.load == level
  expect festival.dispatch.open_units().has(:market)
    and festival.dispatch.facts.percent(:market) == 0
}

test "a truck that's sent to the yard unloads, and then goes back to work" {
  var festival = Festival(:fair, 1)
  festival.run_until(at(15, 0))
  festival.unload_truck()
  expect festival.truck.activity(festival.dispatch) == :returning
  while festival.truck.load > 0 { festival.tick() }
  expect festival.truck.traveller.is_at(:yard)
  festival.run_until(at(16, 0))
  expect festival.truck.load > 0
}

test "a truck that's on its way to unload early can be sent to a unit instead" {
  var festival = Festival(:fair, 1)
  festival.run_until(at(14, 20))
  festival.unload_truck()
  expect festival.truck.activity(festival.dispatch) == :returning
  expect festival.send_truck(:glade, :routine)
  expect festival.truck.activity(festival.dispatch) == :driving(:glade)
}

test "an order isn't logged as mud's doing, though mud was about to turn the truck back" {
  var festival = Festival(:washout, 1)
  festival.lay_mats([:badger_ride])
  festival.run_until(at(17, 45))
  expect festival.send_truck(:glade, :emergency)
  festival.lift_mats(:badger_ride)

  var left_alone = copy festival
  left_alone.tick()
  expect times_of(left_alone, :turned_back(:glade)) == [at(17, 45) + 1]
  expect festival.send_truck(:market, :routine)
  expect times_of(festival, :turned_back(:glade)).is_empty()
}

test "someone who has just started along a matted path finishes it, though the mats are lifted" {
  var festival = Festival(:washout, 1)
  festival.lay_mats([:lantern_trail])
  festival.run_until(at(16, 10))
  while not festival.visitors.active.any(has_just_left_woodland) { festival.tick() }
  id = festival.visitors.active.first_where(has_just_left_woodland)?.id
  festival.lift_mats(:lantern_trail)
  expect festival.dispatch.cover(:woodland) == :cut_off
  festival.run_until(festival.now + 6)
  expect festival.visitors.all().any(trip => id == trip.id and trip.traveller.is_at(:glade))
}

fn has_just_left_woodland(trip: Trip) -> Bool {
  trip.traveller.place == :glade and trip.traveller.leg == Leg { path: :lantern_trail }
}

test "a move is judged only when it's done, where lifting by hand would flag and call off" {
  var festival = Festival(:showers, 1)
  festival.lay_mats([:left_field, :hedge_side])
  festival.run_until(at(15, 15))
  expect festival.dispatch.is_pumping(:stage_left)
  (logged, raised) = (festival.diary.entries.size, festival.diary.flags_raised)

  var by_hand = copy festival
  for path in [Path.hedge_side, :left_field] { by_hand.lift_mats(path) }
  expect by_hand.dispatch.visit is none and by_hand.flags().has(:truck_cut_off)
  expect by_hand.dispatch.flagged().has(:main_stage)

  festival.move_mats(Layout([:mill_meadow, :pine_trail, :right_field]))
  expect festival.dispatch.is_pumping(:stage_left) and festival.diary.flags_raised == raised
  expect festival.diary.entries[logged..].map(entry => entry.event)
    == [Event.cover_changed(:big_top, :near), :cover_changed(:woodland, :near)]
}
