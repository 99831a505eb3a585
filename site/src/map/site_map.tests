import test_tabs { css, open_tab }
import ../helpers { first_day_at, skip, text_of }
import ../sim/clock { at }
import ./geometry { outline }

with test_tabs

test "each area shows the way to its nearest toilet, and how far that is" {
  tab = open_tab("/")
  expect tab.texts(css(".area .nearest"))
    == ["65 m to A", "65 m to C", "65 m to D", "60 m to E", "60 m to G", "55 m to K"]
  expect tab.attribute(css(".way-to-toilet[data-area=campsite]"), "d") == outline([:tent_row])

  // By 14:45, mud has closed Tent Row, and both of the Woodland's trails.
  skip(tab, 3)
  expect text_of(tab, ".area[data-area=campsite] .nearest") == "75 m to J"
  expect tab.attribute(css(".way-to-toilet[data-area=campsite]"), "d") == outline([:camp_green])
  expect text_of(tab, ".area.is-cut_off text") == "Woodland | No toilet"
  expect tab.count(css(".way-to-toilet[data-area=woodland]")) == 0
}

test "a cabin shows what its door count implies, and not what's really in the tank" {
  tab = open_tab("/")
  skip(tab, 3)
  festival = first_day_at(at(14, 45))
  gauge = festival.dispatch.facts.gauges[Int(Unit.cider_bar)]
  litres = gauge.last_dip / 1000 + 4 * gauge.doors
  expect litres != festival.tanks.level(:cider_bar) / 1000
  expect text_of(tab, ".cabin[data-unit=cider_bar] .reading")
    == "~{(gauge.last_dip + 4000 * gauge.doors) / 1500}%"
}

test "the map shows the queues, the people on their way, and the truck's route" {
  tab = open_tab("/")
  skip(tab, 3)
  trips = first_day_at(at(14, 45)).visitors.active
  expect trips.count(trip => trip.stage is :queueing(:hilltop, _)) == 3
  expect text_of(tab, ".cabin[data-unit=hilltop] .queue") == "3"
  expect tab.count(css(".wheelchair")) == trips.count(trip => trip.stage is :travelling(_))
  expect tab.attribute(css(".truck-route"), "d") == outline([:right_field])
}

test "a cabin is filled to its estimate" {
  tab = open_tab("/")
  expect text_of(tab, ".cabin[data-unit=welfare] .reading") == "~60%"
  expect tab.attribute(css(".cabin[data-unit=welfare] .level"), "height") == "22.8"  // Of 38.
}
