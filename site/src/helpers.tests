import test_tabs { BrowserTab, css }
import ./sim/festival { Festival }

// Skips ahead by this many quarters of an hour, without stopping for flags.
pub fn skip(tab: BrowserTab, quarters: Int) {
  if tab.is_checked("Pause for flags") { tab.click("Pause for flags") }
  for _ in 0..quarters { tab.click("Skip 15 min") }
}

// The day that the page opens with, at this time, if the coordinator has done nothing.
pub fn first_day_at(time: Int) -> Festival {
  var festival = Festival(:showers, 1)
  festival.run_until(time)
  festival
}

pub fn text_of(tab: BrowserTab, selector: Str) -> Text { tab.texts(css(selector)).join(" | ") }
