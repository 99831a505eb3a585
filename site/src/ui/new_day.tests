import test_tabs { css, wait }
import ../helpers { open_day, skip, text_of }

with test_tabs

test "a new day has the chosen forecast, and the same crowd unless another is asked for" {
  tab = open_day()
  first_levels = text_of(tab, ".cabin .reading")
  skip(tab, 1)
  tab.click("New day")
  expect tab.is_visible("This ends the day that you're playing.")
  tab.click("Fair")
  tab.click("Open the gates")
  expect text_of(tab, ".shower") == "Light" and text_of(tab, ".cabin .reading") == first_levels

  tab.click("New day")
  expect tab.is_checked("Fair")
  tab.click("Bring a different crowd")
  tab.click("Open the gates")
  expect text_of(tab, ".cabin .reading") != first_levels
}

test "the day waits behind the dialog, and goes on if that's cancelled" {
  tab = open_day()
  tab.set_frame_rate(10)
  tab.click("Play")
  tab.click("New day")
  tab.click("Washout")
  wait(3s)
  tab.press("escape")
  wait(1500ms)
  expect text_of(tab, ".clock") == "14:01" and text_of(tab, ".shower") == "Heavy | Heavy | Heavy"
}

test "a new day forgets the trace from the last" {
  tab = open_day()
  skip(tab, 1)
  tab.click("Review")
  tab.click(css("[data-hardship=journey] tr[aria-rowindex='2'] button"))
  expect tab.count(css(".trace")) == 1
  tab.click("New day")
  tab.click("Open the gates")
  skip(tab, 1)
  expect tab.count(css(".trace")) == 0
}

test "the browser asks before a day that's under way is lost, and only then" {
  set_time_limit(120s)
  (quarters, questions) = each((0, 0), (1, 1), (36, 0))
  tab = open_day()
  skip(tab, quarters)
  tab.reload()
  expect tab.browser_messages().count(message => message == "Leave site?") == questions
}
