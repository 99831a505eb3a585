// When a day's cleans start and end.
import ../rules/dispatch { Reason }
import ../rules/site { Unit }
import ./clock { at }
import ./festival { Festival, times_of }
import ./forecast { Forecast }

fn day_with_cleaning(forecast: Forecast) -> Festival {
  var festival = Festival(forecast, 1)
  festival.set_cleans_after_pumping(true)
  festival
}

fn Festival.empty(edit self, unit: Unit, reason: Reason = :routine) {
  expect @send_truck(unit, reason)
  while @dispatch.visit?.unit == unit { @tick() }
  expect @tanks.level(unit) == 0
}

test "an emptied unit is shut for just five more minutes, and the truck doesn't stay" {
  var festival = day_with_cleaning(:fair)
  festival.empty(:market)
  emptied_at = festival.now
  for _ in 0..20 {
    expect not festival.dispatch.open_units().has(:market)
    expect not festival.send_truck(:market, :emergency)
    festival.tick()
    expect festival.dispatch.visit is not none
  }

  expect festival.dispatch.open_units().has(:market)
  expect times_of(festival, :clean_began(:market)) == [emptied_at]
  expect times_of(festival, :clean_finished(:market)) == [emptied_at + 20]
  expect times_of(festival, :emptied(:market)).is_empty()
}

test "turning the switch off ends a clean on its last tick, and it isn't made up" {
  var festival = day_with_cleaning(:fair)
  festival.empty(:market)
  stopped_at = festival.now + 19
  festival.run_until(stopped_at)
  for is_on in [false, true] { festival.set_cleans_after_pumping(is_on) }
  expect festival.dispatch.open_units().has(:market)
  festival.run_until(stopped_at + 5)
  expect times_of(festival, :clean_cut_short(:market)) == [stopped_at]
  expect times_of(festival, :clean_finished(:market)).is_empty()
}

test "an area's last unit opens as soon as an emergency has emptied it" {
  var festival = Festival(:showers, 1)
  festival.run_until(at(15, 15))
  festival.set_cleans_after_pumping(true)
  festival.empty(:camp_west, reason: :emergency)
  expect festival.dispatch.cleans.is_empty() and festival.dispatch.cover(:campsite) == :near
  expect times_of(festival, :emptied(:camp_west)).last() == festival.now
}

test "a visit to a tank that was empty already brings a clean only if the truck sees it through" {
  var festival = Festival(:fair, 1)
  festival.empty(:market)
  festival.set_cleans_after_pumping(true)
  expect festival.send_truck(:market, :routine)
  festival.tick()
  expect festival.dispatch.is_pumping(:market) and festival.tanks.level(:market) == 0
  is_called_away = each(false, true)
  if is_called_away { expect festival.send_truck(:glade, :routine) }
  festival.tick()
  expect festival.dispatch.is_cleaning(:market) == not is_called_away
}
