import test_tabs { css, open_tab, wait }
import ../helpers { skip, text_of }

with test_tabs

const all_clear = "Every area has an open toilet within 150 m"

test "the clock stops on the tick that an area is cut off, and the advice mends it" {
  tab = open_tab("/")
  expect text_of(tab, ".flags h2") == all_clear
  tab.set_frame_rate(10)
  tab.click("12×")
  tab.click("Play")
  wait(6s)

  // Lantern Trail gains 36 a tick from 14:10, so it reaches 5000 after 139 ticks, at 14:44¾.
  expect text_of(tab, ".clock") == "14:44" and tab.is_visible("Play")
  expect text_of(tab, ".flags h2") == "Woodland has no reachable toilet"
  tab.click("Lay 65 m on Lantern Trail")
  expect text_of(tab, ".flags h2") == all_clear
  expect text_of(tab, ".mats-left") == "175 m of mats left"
}

test "a skip stops at a new flag, but not at one that's already up" {
  tab = open_tab("/")
  for _ in 0..3 { tab.click("Skip 15 min") }
  expect text_of(tab, ".clock") == "14:44"
  tab.click("Skip 15 min")
  expect text_of(tab, ".clock") == "14:59"
}

test "lifting mats flags an area at once, with the clock stopped" {
  tab = open_tab("/")
  tab.click("Lay mats on Lantern Trail, 65 m")
  skip(tab, 3)
  expect text_of(tab, ".flags h2") == all_clear
  tab.click("Lift the mats from Lantern Trail, 65 m")
  expect text_of(tab, ".flags h2") == "Woodland has no reachable toilet"
}

test "lifting mats stops a running clock if that flags an area, unless it's told not to pause" {
  pauses = each(true, false)
  tab = open_tab("/")
  tab.click("Lay mats on Lantern Trail, 65 m")
  tab.click("Lay mats on Stall Row, 75 m")
  skip(tab, 3)
  if pauses { tab.click("Pause for flags") }
  wait(1s)  // The map would take a quick second click on a path as a double click, and zoom.
  tab.click("Play")
  tab.click("Lift the mats from Stall Row, 75 m")
  expect tab.is_visible("Pause")
  tab.click("Lift the mats from Lantern Trail, 65 m")
  expect text_of(tab, ".flags h2") == "Woodland has no reachable toilet"
  expect tab.is_visible("Play") == pauses
}

test "every flagged area is listed, and the advice says when the mats won't stretch" {
  tab = open_tab("/")
  tab.click("Lay mats on Mill Trail, 95 m")
  tab.click("Lay mats on Badger Ride, 95 m")
  skip(tab, 5)
  expect tab.texts(css(".flag.is-cut_off h2")) == [
    "Main Stage has no reachable toilet",
    "Big Top has no reachable toilet",
    "Woodland has no reachable toilet",
  ]
  expect text_of(tab, ".flag[data-area=big_top] .remedy")
    == "Mats on Mill Meadow would help. Lift 10 m from somewhere else first."
}

test "an area whose last unit has filled is flagged, and the truck can be sent from the flag" {
  tab = open_tab("/")
  skip(tab, 7)
  expect text_of(tab, "li[data-unit=stage_left] :is(.level, .basis)") == "Full | locked"
  expect tab.is_visible("Stage Left (A) is full, and is the truck's next visit.")
  tab.click("Send the truck to Market (F)")
  tab.click("Send truck to empty Stage Left (A)")
  expect text_of(tab, "[data-group=current] .name") == "Stage Left"
}

test "people whom mud has caught between areas are flagged too" {
  tab = open_tab("/")
  tab.click("New day")
  tab.click("Washout")
  tab.click("Open the gates")
  skip(tab, 12)

  // They were queueing at Stage Left when it filled, and both of its paths are closed.
  expect text_of(tab, ".island h2") == "4 people are stranded between areas"
  expect tab.texts(css(".stranded")).has("4 stranded")
  tab.click(css(".island button"))
  expect tab.count(css(".island")) == 0
}
