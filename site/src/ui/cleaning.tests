// The "Clean after pumping" switch, and what the page shows of a clean.
import test_tabs { BrowserTab, css }
import ../helpers { all_clear, log_lines, open_day, play_until, skip, text_of }

with test_tabs

const cleaning = "Clean after pumping"

fn nearest_to(tab: BrowserTab, area: Str) -> Text {
  text_of(tab, ".area[data-area={area}] .nearest")
}

// The log's lines that have these words, other than the dips.
fn lines_with(tab: BrowserTab, words: Str) -> List<Text> {
  log_lines(tab).filter(line => line.contains(words) and not line.contains("dipped"))
}

// The opening day at 14:30, with the switch turned on while the Kitchens were being pumped.
fn cleaning_the_hilltop() -> BrowserTab {
  tab = open_day()
  skip(tab, 1)
  expect text_of(tab, ".activity") == "Pumping Kitchens (G)"
  tab.click(cleaning)
  skip(tab, 1)
  tab
}

test "with the switch on, an emptied unit is cleaned while the truck drives on" {
  set_time_limit(120s)
  tab = open_day()
  tab.set_frame_rate(4)
  expect not tab.is_checked(cleaning)
  tab.click(cleaning)
  play_until(tab, "14:10")
  expect text_of(tab, "li[data-unit=welfare] .stake") == "Cleaning until 14:13"
  expect text_of(tab, ".cabin[data-unit=welfare] .reading") == "Cleaning"
  expect nearest_to(tab, "front_gate") == "65 m to F"
  expect text_of(tab, ".activity") == "Driving to Kitchens (G)"
  play_until(tab, "14:15")
  expect nearest_to(tab, "front_gate") == "60 m to E"
  expect text_of(tab, ".cabin[data-unit=welfare] .reading") == "~0%"
  expect lines_with(tab, "(E)")
    == ["14:13 Welfare (E) is clean and open.", "14:08 Welfare (E) is empty, and is being cleaned."]
}

test "the switch counts from when it's turned on, and the truck can't be sent to a clean" {
  tab = cleaning_the_hilltop()
  expect lines_with(tab, "(E)") == ["14:08 Welfare (E) is empty and open."]
  expect lines_with(tab, "(G)") == [
    "14:24 Kitchens (G) is clean and open.",
    "14:19 Kitchens (G) is empty, and is being cleaned.",
  ]
  expect text_of(tab, "li[data-unit=hilltop] .stake") == "Cleaning until 14:34"
  expect nearest_to(tab, "big_top") == "120 m to B"
  expect text_of(tab, ".flags h2") == all_clear
  expect tab.is_disabled("Send the truck to Hilltop (C)")
  tab.click(css(".cabin[data-unit=hilltop]"))
  expect tab.is_visible("Hilltop (C) is being cleaned.")
  expect text_of(tab, ".activity") == "Driving to Market (F)"
}

test "a unit that's being cleaned counts as working for the warnings and the plan" {
  tab = cleaning_the_hilltop()
  expect text_of(tab, ".warnings li") == "Woodland: no toilet within 150 m from 14:44"
  tab.click("Plan the mats")
  expect text_of(tab, ".order") == "Lift nothing | Lay Right Field and Pine Trail (170 m)"
  expect tab.texts(css(".mat-plan tbody tr")).has("Big Top 120 m to B 120 m to B")
  tab.click("Move the mats")
  expect text_of(tab, "li[data-unit=hilltop] .stake") == "Cleaning until 14:34"
}

test "turning the switch off ends a clean at once, and it's never made up" {
  tab = cleaning_the_hilltop()
  tab.click(cleaning)
  expect nearest_to(tab, "big_top") == "65 m to C"
  logged = lines_with(tab, "(C)")
  expect logged[0] == "14:30 Cleaning of Hilltop (C) ended early."
  tab.click(cleaning)
  expect nearest_to(tab, "big_top") == "65 m to C"
  skip(tab, 1)
  expect text_of(tab, "li[data-unit=market] .stake") == "Cleaning until 14:47"
  expect lines_with(tab, "(C)") == logged
}

test "a visit that ends before the tank is empty brings no clean" {
  tab = open_day()
  tab.click(cleaning)
  skip(tab, 1)
  expect text_of(tab, ".activity, [data-group=current] .level") == "Pumping Kitchens (G) | 41%"
  tab.click("Send the truck to Market (F)")
  expect nearest_to(tab, "food_village") == "60 m to G"
  expect lines_with(tab, "(G)").is_empty()
}

test "a new day leaves the switch as it is" {
  set_time_limit(120s)
  tab = open_day()
  skip(tab, 35)
  tab.click(cleaning)
  skip(tab, 1)
  expect tab.has_text(css(".report"), "its toilets were used 682 times")
  expect tab.texts(css(".report :is(.ours, .theirs)"))[..2] == ["70", "70 if left alone"]
  for step in ["Play another day", "Open the gates"] { tab.click(step) }
  expect tab.is_checked(cleaning)
  skip(tab, 1)
  expect lines_with(tab, "(E)")[0] == "14:13 Welfare (E) is clean and open."
  for step in [cleaning, "New day", "Open the gates"] { tab.click(step) }
  expect not tab.is_checked(cleaning)
}

test "the help explains the switch" {
  tab = open_day()
  tab.click("Help")
  expect tab.has_text(
    css(".help"),
    "With Clean after pumping on, each unit that's emptied stays shut for 5 more minutes.",
  )
}

test "an area's last unit gets no clean, and nor does the report's day left alone" {
  set_time_limit(120s)
  tab = open_day()
  tab.click(cleaning)
  skip(tab, 8)
  expect lines_with(tab, "15:55")
    == ["15:55 Main Stage has a toilet in reach again.", "15:55 Stage Left (A) is empty and open."]
  skip(tab, 28)
  expect tab.texts(css(".report :is(.ours, .theirs)"))[..2] == ["74", "70 if left alone"]
}
