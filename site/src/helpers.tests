import test_tabs { BrowserTab, becomes_true, css, open_blank_tab, open_tab }
import ./rules/plan { Path }
import ./sim/festival { Festival }

// Skips ahead by this many quarters of an hour, without stopping for flags.
pub fn skip(tab: BrowserTab, quarters: Int) {
  if tab.is_checked("Pause for flags") { tab.click("Pause for flags") }
  for _ in 0..quarters { tab.click("Skip 15 min") }
}

// The day that the page opens with, at this time, if the coordinator has done nothing.
pub fn first_day_at(time: Int) -> Festival {
  var festival = Festival(:showers, 1)
  festival.run_until(time)
  festival
}

pub fn text_of(tab: BrowserTab, selector: Str) -> Text { tab.texts(css(selector)).join(" | ") }

// Goes from the first crowd to this one. Each new crowd is the next after the last.
pub fn bring_crowd(tab: BrowserTab, crowd: Int) {
  for _ in 1..crowd {
    for step in ["New day", "Bring a different crowd", "Open the gates"] { tab.click(step) }
  }
}

// Opens the page on a day of showers with this crowd.
pub fn open_showers(crowd: Int) -> BrowserTab {
  tab = open_tab("/")
  tab.set_frame_rate(4)
  bring_crowd(tab, crowd)
  tab
}

// Plays at the slowest speed, through any flags, and stops as the clock turns to this time.
pub fn play_until(tab: BrowserTab, time: Str) {
  if tab.is_checked("Pause for flags") { tab.click("Pause for flags") }
  tab.click("Play")
  expect becomes_true(20s, () => text_of(tab, ".clock") == time)
  tab.click("Pause")
}

// Skips ahead until a flag stops the clock at this time.
pub fn skip_to_flag_at(tab: BrowserTab, time: Str) {
  while text_of(tab, ".clock") < time { tab.click("Skip 15 min") }
  expect text_of(tab, ".clock") == time
}

// A washout at 17:00, with three paths matted since the gates opened.
pub fn washout_at_five() -> BrowserTab {
  tab = open_tab("/")
  for step in [
    "New day", "Washout", "Open the gates", "Lay mats on Circus Walk, 65 m",
    "Lay mats on Lantern Trail, 65 m", "Lay mats on Left Field, 65 m",
  ] {
    tab.click(step)
  }

  skip(tab, 12)
  tab
}

pub type Pointer = mouse | touch

pub fn open_on_screen(width: Int, height: Int, pointer: Pointer) -> BrowserTab {
  tab = open_blank_tab()
  if pointer == :touch { tab.add_touch_screen() }
  tab.resize(width, height)
  tab.visit("/")
  tab
}

// Starts a washout, and mats these paths as the gates open.
pub fn start_washout(tab: BrowserTab, mats: [Path]) {
  for step in ["New day", "Washout", "Open the gates"] { tab.click(step) }
  for path in mats {
    tab.press_in("Lay mats on {path.label}, {path.metres} m", "space")
  }
}

// Nothing in a table is cut short or has to be scrolled to, and the page doesn't scroll sideways.
pub fn expect_whole_tables(tab: BrowserTab) {
  expect tab.count(css("td")) > 0
  expect not tab.overflows_horizontally(css("th, td, th *, td *"))
  expect not tab.overflows_horizontally(css("html, dialog, [role=tabpanel], :has(> table)"))
}
