import test_tabs { BrowserTab, css, wait }
import ../helpers { open_day, skip, text_of }

with test_tabs

fn row(tab: BrowserTab, name: Str) -> Text {
  tab.texts(css("tbody tr")).first_where(text => text.starts_with(name)) else ""
}

test "the table gives each soft path's mud, and who can use it" {
  tab = open_day()
  tab.click("Mats")
  skip(tab, 3)

  // There have been 140 ticks of rain at 6, which is 8.4% for each point of softness.
  expect row(tab, "Brook Side") == "Brook Side 42% Open Lay 65 m"
  expect row(tab, "Badger Ride") == "Badger Ride 58% Truck only Lay 95 m"
  expect row(tab, "Lantern Trail") == "Lantern Trail 50% Closed Lay 65 m"
  expect row(tab, "Fern Steps") == ""
}

test "mats reconnect an area, until they're lifted" {
  tab = open_day()
  skip(tab, 3)
  tab.click("Mats")
  tab.click("Lay mats on Lantern Trail")
  expect text_of(tab, ".area[data-area=woodland] .nearest") == "65 m to D"
  expect text_of(tab, ".stock") == "175 m of 240 m left to lay"
  expect tab.count(css("[data-path=lantern_trail] .mats")) == 1
  expect tab.count(css("[data-path=lantern_trail] .barred")) == 0
  tab.click("Lift the mats from Lantern Trail")
  expect text_of(tab, ".area[data-area=woodland] .nearest") == "No toilet"
  expect text_of(tab, ".stock") == "240 m of 240 m left to lay"
}

test "mats can be laid from the map, by pointer or by key, until they run out" {
  tab = open_day()
  tab.click("Lay mats on Pine Trail, 100 m")
  tab.press_in("Lay mats on Mill Trail, 95 m", "space")
  tab.click("Lay mats on Tent Row, 55 m")
  expect tab.is_visible("Tent Row needs 55 m of mats, and you have 45 m. Lift some first.")
  expect tab.count(css(".mats")) == 2
}

test "a double click in the table lays or lifts mats just once" {
  tab = open_day()
  tab.click("Mats")
  tab.double_click("Lay mats on Lantern Trail")
  expect text_of(tab, ".stock") == "175 m of 240 m left to lay"
  wait(1s)
  tab.double_click("Lift the mats from Lantern Trail")
  expect text_of(tab, ".stock") == "240 m of 240 m left to lay"
}

test "the mud figure stands clear of the badge, and nothing is cut short, even on a phone" {
  tab = open_day()
  tab.resize(each(1280, 390), 800)
  skip(tab, 3)
  tab.click("Mats")
  expect row(tab, "Badger Ride") == "Badger Ride 58% Truck only Lay 95 m"
  badger_ride = "tr:has([aria-label='Lay mats on Badger Ride'])"
  mud = tab.bounding_box(css("{badger_ride} .mud"))
  expect tab.bounding_box(css("{badger_ride} .badge")).x - (mud.x + mud.width) >= 10.0
  for column in 2..=4 {
    expect not tab.overflows_horizontally(css("{badger_ride} > :nth-child({column})"))
  }
}
