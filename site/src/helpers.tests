// What the page's tests share.
import test_tabs { BrowserTab, becomes_true, css, open_blank_tab }
import ./rules/site { Path }
import ./sim/festival { Festival }
import ./sim/forecast { Forecast }

pub const all_clear = "Every area has an open toilet within 150 m"

pub type Pointer = mouse | touch

pub data Screen { width: Int, height: Int, pointer: Pointer }

// Opens the page at 14:00 on this day, with these paths matted. With no arguments, nothing is
// pressed, so that's the day that the page opens with.
pub fn open_day(
  forecast: Forecast = :showers,
  crowd: Int = 1,
  mats: List<Path> = [],
  screen: Screen? = none,
  browser: Str = "tab",
) -> BrowserTab {
  tab = open_blank_tab(browser: browser)
  if screen is some(device) {
    if device.pointer == :touch { tab.add_touch_screen() }
    tab.resize(device.width, device.height)
  }

  tab.visit("/")

  // Each different crowd is the next after the last.
  for _ in 1..crowd {
    for step in ["New day", "Bring a different crowd", "Open the gates"] { tab.click(step) }
  }

  if forecast != :showers {
    for step in ["New day", forecast.label, "Open the gates"] { tab.click(step) }
  }

  for path in mats {
    tab.press_in("Lay mats on {path.label}, {path.metres} m", "space")
  }

  tab
}

// These lead from each of the three stages to its nearest toilet.
pub const stage_paths: List<Path> = [:circus_walk, :lantern_trail, :left_field]

// The day that the page opens with, at this time, if the coordinator has done nothing.
pub fn first_day_at(time: Int) -> Festival {
  var festival = Festival(:showers, 1)
  festival.run_until(time)
  festival
}

// Skips ahead by this many quarters of an hour, without stopping for flags.
pub fn skip(tab: BrowserTab, quarters: Int) {
  if tab.is_checked("Pause for flags") { tab.click("Pause for flags") }
  for _ in 0..quarters { tab.click("Skip 15 min") }
}

// Skips ahead until a flag stops the clock at this time.
pub fn skip_to_flag_at(tab: BrowserTab, time: Str) {
  while text_of(tab, ".clock") < time { tab.click("Skip 15 min") }
  expect text_of(tab, ".clock") == time
}

// Plays at the slowest speed, through any flags, and stops as the clock turns to this time. Every
// frame has to run, so a test that plays for long should lower the frame rate first.
pub fn play_until(tab: BrowserTab, time: Str) {
  if tab.is_checked("Pause for flags") { tab.click("Pause for flags") }
  tab.click("Play")
  expect becomes_true(20s, () => text_of(tab, ".clock") == time)
  tab.click("Pause")
}

// Opens the plan, and takes its move if it offers one.
pub fn follow_the_plan(tab: BrowserTab) {
  tab.click("Plan the mats")
  has_no_move = tab.is_visible("The mats are where they should be")
  tab.click(if has_no_move { "Leave them" } else { "Move the mats" })
}

pub fn text_of(tab: BrowserTab, selector: Str) -> Text { tab.texts(css(selector)).join(" | ") }

// The log's lines with their times, latest first. This goes back to the panel that was showing.
pub fn log_lines(tab: BrowserTab) -> List<Text> {
  panel = text_of(tab, "[role=tab][aria-selected=true]")
  tab.click("Log")
  (times, lines) = (tab.texts(css(".log time")), tab.texts(css(".log span")))
  tab.click(panel)
  List.filled_by(lines.size, at => "{times[at]} {lines[at]}")
}

// Nothing in a table is cut short or has to be scrolled to, and the page doesn't scroll sideways.
pub fn expect_whole_tables(tab: BrowserTab) {
  expect tab.count(css("td")) > 0
  expect not tab.overflows_horizontally(css("th, td, th *, td *"))
  expect not tab.overflows_horizontally(css("html, dialog, [role=tabpanel], :has(> table)"))
}
