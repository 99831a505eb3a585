import test_tabs { BrowserTab, css, wait }
import ../helpers { first_day_at, open_day, skip, skip_to_flag_at, text_of }
import ../rules/ground { takes_mats }
import ../rules/site { Path }
import ../sim/clock { at }
import ./geometry { outline }

with test_tabs

test "each area shows the way to its nearest toilet, and how far that is" {
  tab = open_day()
  expect tab.texts(css(".area .nearest"))
    == ["65 m to A", "65 m to C", "65 m to D", "60 m to E", "60 m to G", "55 m to K"]
  expect tab.attribute(css(".way-to-toilet[data-area=campsite]"), "d") == outline([:tent_row])

  // By 14:45, mud has closed Tent Row, and both of the Woodland's trails.
  skip(tab, 3)
  expect text_of(tab, ".area[data-area=campsite] .nearest") == "75 m to J"
  expect tab.attribute(css(".way-to-toilet[data-area=campsite]"), "d") == outline([:camp_green])
  expect text_of(tab, ".area.is-cut_off text") == "Woodland | No toilet"
  expect tab.count(css(".way-to-toilet[data-area=woodland]")) == 0
}

test "a cabin shows what its door count implies, and not what's really in the tank" {
  tab = open_day()
  skip(tab, 3)
  festival = first_day_at(at(14, 45))
  gauge = festival.dispatch.facts.gauges[Int(Unit.cider_bar)]
  litres = gauge.last_dip / 1000 + 4 * gauge.doors
  expect litres != festival.tanks.level(:cider_bar) / 1000
  expect text_of(tab, ".cabin[data-unit=cider_bar] .reading")
    == "~{(gauge.last_dip + 4000 * gauge.doors) / 1500}%"
}

test "the map shows the queues, the people on their way, and the truck's route" {
  tab = open_day()
  skip(tab, 3)
  trips = first_day_at(at(14, 45)).visitors.active
  expect trips.count(trip => trip.stage is :queueing(:hilltop, _)) == 3
  expect text_of(tab, ".cabin[data-unit=hilltop] .queue") == "3"
  expect tab.count(css(".wheelchair")) == trips.count(trip => trip.stage is :travelling(_))
  expect tab.attribute(css(".truck-route"), "d") == outline([:right_field])
}

test "a cabin is filled to its estimate" {
  tab = open_day()
  expect text_of(tab, ".cabin[data-unit=welfare] .reading") == "~60%"
  expect tab.attribute(css(".cabin[data-unit=welfare] .level"), "height") == "22.8"  // Of 38.
}

// What the page says of the orders that it has been given.
fn orders_shown(tab: BrowserTab) -> Text {
  text_of(tab, ".activity, .mats-left, .flags h2, dialog[open] h2")
}

// Every button that the page draws for itself.
fn map_buttons(tab: BrowserTab) -> List<Text> {
  buttons = Unit.all.map(unit => css(".cabin[data-unit={unit.name}]"))
    + Path.all.filter(takes_mats).map(path => css("[data-path={path.name}] .handle"))
  expect tab.count(css("[role=button]")) == buttons.size
  buttons
}

test "on every button that the page draws for itself, Enter and Space do just what a click does" {
  set_time_limit(120s)
  key = each("enter", "space")
  (clicked, keyed) = (open_day(), open_day(browser: "keyboard"))
  skip(clicked, 5)
  skip(keyed, 5)

  var questions = 0
  for button in map_buttons(clicked) {
    clicked.click(button)
    keyed.press_in(button, key)
    expect orders_shown(keyed) == orders_shown(clicked)
    if clicked.is_visible("Keep it open") { questions += 1 }
    back_out(clicked)
    back_out(keyed)
  }

  expect questions > 0
}

// Declines any question and lifts any mats, so that the next button has its full effect.
fn back_out(tab: BrowserTab) {
  lift = css(".handle[aria-label^=Lift]")
  if tab.is_visible("Keep it open") { tab.click("Keep it open") }
  if tab.count(lift) > 0 { tab.press_in(lift, "space") }

  // A tooltip or a toast could cover the next button.
  tab.press("escape")
  wait(10s)
}

fn site() -> Text { css("[aria-label='The festival site']") }

fn is_zoomed(tab: BrowserTab) -> Bool { tab.is_enabled("Zoom out") }

test "a double click on a soft path or a toilet is one order, and only zooms elsewhere" {
  tab = open_day()
  skip_to_flag_at(tab, "14:44")
  tab.double_click(css("[data-path=lantern_trail] .handle"))
  wait(1s)
  expect text_of(tab, ".mats-left") == "175 m of mats left" and not is_zoomed(tab)
  expect tab.count(css("[data-path=lantern_trail] .mats")) == 1
  expect tab.count(css(".flag[data-area=woodland]")) == 0

  before = orders_shown(tab)
  tab.double_click(css(".cabin[data-unit=camp_west]"))
  wait(1s)
  expect tab.is_visible("Close Camp West (J) as an emergency?")
  tab.click("Keep it open")
  expect not is_zoomed(tab)

  wait(1s)
  tab.point_at(site(), 620.0, 420.0)
  tab.double_click(site())
  wait(1s)
  expect is_zoomed(tab) and orders_shown(tab) == before
}

test "a double click on a matted path lifts the mats, and doesn't lay them again" {
  tab = open_day()
  skip_to_flag_at(tab, "14:44")
  tab.click("Lay mats on Tent Row, 55 m")
  tab.click("Send the truck to Camp West (J)")
  wait(1s)
  tab.double_click(css("[data-path=tent_row] .handle"))
  expect text_of(tab, ".activity") == "Standing by" and tab.count(css(".mats")) == 0
}

test "on every button of the map, a double click or tap does just what a click does" {
  set_time_limit(240s)
  by_finger = each(false, true)
  (once, twice) = (open_day(), open_day(browser: "double"))
  skip(once, 5)
  skip(twice, 5)
  for button in map_buttons(once) {
    once.click(button)
    if by_finger {
      twice.tap(button)

      // A question covers the map, so a second tap would land on that.
      if not twice.is_visible("Keep it open") { twice.tap(button) }
    } else {
      twice.double_click(button)
    }

    expect orders_shown(twice) == orders_shown(once)
    expect text_of(twice, ".toasts") == text_of(once, ".toasts")
    back_out(once)
    back_out(twice)
    expect not is_zoomed(twice)
  }
}

test "a zoomed map stays put for a double click on a path, and can still be dragged by one" {
  tab = open_day()
  path = css("[data-path=mill_trail] .handle")
  for _ in 0..each(1, 2) { tab.click("Zoom in") }
  wait(1s)
  before = tab.bounding_box(site())
  tab.double_click(path)
  wait(1s)
  expect tab.bounding_box(site()) == before and tab.count(css(".mats")) == 1
  tab.drag(path, "Zoom in")
  wait(1s)
  expect tab.bounding_box(site()).x > before.x + 100.0 and tab.count(css(".mats")) == 1
}

test "the truck stands clear of the count of people who are stranded where it pumps" {
  set_time_limit(120s)
  tab = open_day(crowd: 29)
  tab.set_frame_rate(4)
  skip_to_flag_at(tab, "15:02")
  for step in ["Send the truck to Stage Left (A)", "Close it and pump", "Play"] { tab.click(step) }
  wait(10s)
  expect text_of(tab, ".activity") == "Pumping Stage Left (A)"
  truck = tab.bounding_box(css(".truck"))
  expect truck.y + truck.height < tab.bounding_box(css(".stranded", text: "12 stranded")).y
}
