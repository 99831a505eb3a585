import test_tabs { css }
import ../helpers { open_day, skip, text_of }

with test_tabs

const woodland = "Woodland: no toilet within 150 m from 14:44"

test "an area is warned until it's flagged" {
  tab = open_day()
  expect text_of(tab, ".warnings li") == ""
  skip(tab, 1)
  expect text_of(tab, ".warnings li") == woodland
  skip(tab, 2)
  expect text_of(tab, ".flags h2") == "Woodland has no reachable toilet"
  expect tab.texts(css(".warnings li")) == [
    "Main Stage: no toilet within 150 m from 15:02",
    "Big Top: no toilet within 150 m from 15:02",
  ]
}

test "a warning doesn't stop the clock, and its flag does" {
  tab = open_day()
  for time in ["14:15", "14:30"] {
    tab.click("Skip 15 min")
    expect text_of(tab, ".clock") == time and text_of(tab, ".warnings li") == woodland
  }

  tab.click("Skip 15 min")
  expect text_of(tab, ".clock") == "14:44"
}

test "mats take a warning down, and lifting them brings it back with the clock still running" {
  tab = open_day()
  for step in ["Skip 15 min", "Lay mats on Lantern Trail, 65 m"] { tab.click(step) }
  expect text_of(tab, ".warnings li") == ""
  for step in ["Play", "Lift the mats from Lantern Trail, 65 m"] { tab.click(step) }
  expect text_of(tab, ".warnings li") == woodland and tab.is_visible("Pause")
}
