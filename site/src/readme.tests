// The example in README.md, under "Coordinate a day". If either changes, change the other.
import test_tabs { css }
import ./helpers { all_clear, open_day, text_of }

with test_tabs

test "README.md's example runs as it's shown" {
  set_time_limit(120s)
  tab = open_day()
  expect text_of(tab, ".clock") == "14:00" and tab.is_visible("Play")

  tab.click("Skip 15 min")
  expect text_of(tab, ".warnings li") == "Woodland: no toilet within 150 m from 14:44"

  for _ in 0..2 { tab.click("Skip 15 min") }
  expect text_of(tab, ".clock") == "14:44"
  expect text_of(tab, ".flag.is-cut_off :is(h2, .remedy span, button)")
    == "Woodland has no reachable toilet | Mats on Lantern Trail would help. | Lay 65 m"

  tab.click(css(".flag button"))
  expect text_of(tab, ".flags h2") == all_clear
  expect text_of(tab, ".mats-left") == "175 m of mats left"

  tab.click("Plan the mats")
  expect text_of(tab, ".order")
    == "Lift Lantern Trail (65 m) | Lay Right Field, Mill Meadow and Pine Trail (230 m)"
  tab.click("Move the mats")
  expect text_of(tab, ".mats-left") == "10 m of mats left"

  tab.click(css(".cabin[data-unit=cider_bar]"))
  expect text_of(tab, ".activity") == "Driving to Cider Bar (H)"

  tab.click("Pause for flags")
  while text_of(tab, ".clock") < "23:00" { tab.click("Skip 15 min") }
  expect text_of(tab, "#report-title") == "Nobody had to give up"
  expect tab.texts(css(".report .theirs"))[0] == "70 if left alone"
}
