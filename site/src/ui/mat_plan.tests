import test_tabs { BrowserTab, css, wait }
import ../helpers {
  all_clear, follow_the_plan, open_day, skip, skip_to_flag_at, stage_paths, text_of,
}
import ../map/geometry { outline }

with test_tabs

fn orders(tab: BrowserTab) -> Text { text_of(tab, ".order") }

fn distances(tab: BrowserTab) -> List<Text> { tab.texts(css(".mat-plan tbody tr")) }

fn expect_no_move(tab: BrowserTab) {
  tab.click("Plan the mats")
  expect text_of(tab, "#plan-title") == "The mats are where they should be"
  expect not tab.is_visible("Move the mats")
  tab.click("Leave them")
}

// Everything that an order could change.
fn site_shown(tab: BrowserTab) -> Text {
  text_of(tab, ".clock, .mats-left, .activity, .flags h2, .side .warnings li, .area .nearest")
}

test "on dry ground with no mud on its way, there's no move to offer" { expect_no_move(open_day()) }

test "the plan lays mats ahead of the mud, can be left or taken, and moves with the crowd" {
  set_time_limit(120s)
  tab = open_day()
  skip(tab, 1)
  expect text_of(tab, ".activity") == "Pumping Kitchens (G)"
  before = site_shown(tab)
  tab.click("Plan the mats")
  expect orders(tab) == "Lift nothing | Lay Right Field, Mill Meadow and Lantern Trail (195 m)"
  expect distances(tab) == [
    "Main Stage 65 m to A 65 m to A",
    "Big Top 65 m to C 65 m to C",
    "Woodland 65 m to D 65 m to D",
    "Front Gate 60 m to E 60 m to E",
    "Food Village 60 m to H 60 m to H",
    "Campsite 55 m to K 55 m to K",
  ]
  expect tab.is_visible("No warning would remain") and text_of(tab, ".mat-plan .warnings li") == ""
  if each(true, false) { tab.click("Leave them") } else { tab.press("escape") }
  expect tab.count(css(".mat-plan")) == 0 and site_shown(tab) == before
  expect text_of(tab, ".mats-left") == "240 m of mats left"
  expect text_of(tab, ".warnings li") == "Woodland: no toilet within 150 m from 14:44"

  for step in ["Plan the mats", "Move the mats"] { tab.click(step) }
  expect text_of(tab, ".mats-left") == "45 m of mats left" and text_of(tab, ".warnings li") == ""
  expect_no_move(tab)

  skip(tab, 2)
  expect text_of(tab, ".flags h2") == all_clear
  tab.click("Plan the mats")
  expect orders(tab) == "Lift Lantern Trail (65 m) | Lay Pine Trail (100 m)"
  expect distances(tab).has("Woodland 65 m to D 100 m to C")
}

test "one move takes down three flags" {
  tab = open_day()
  skip_to_flag_at(tab, "15:02")
  tab.click("Plan the mats")
  expect orders(tab) == "Lift nothing | Lay Right Field, Mill Meadow and Pine Trail (230 m)"
  expect distances(tab)[..3] == [
    "Main Stage No toilet 70 m to B",
    "Big Top No toilet 120 m to B",
    "Woodland No toilet 100 m to C",
  ]
  expect text_of(tab, ".people b") == "3 now, 0 after" and text_of(tab, ".drawback") == ""
  tab.click("Move the mats")
  expect text_of(tab, ".mats-left") == "10 m of mats left"
    and text_of(tab, ".flags h2") == all_clear
}

test "nothing is flagged, logged or called off halfway through a move" {
  tab = open_day()
  for step in ["Lay mats on Left Field, 65 m", "Lay mats on Hedge Side, 75 m"] { tab.click(step) }
  skip(tab, 5)
  expect text_of(tab, ".activity, [data-group=current] .level") == "Pumping Stage Left (A) | 65%"
  tab.click("Log")
  logged = tab.texts(css(".log span"))
  for step in ["Pause for flags", "Play", "Plan the mats"] { tab.click(step) }
  expect orders(tab)
    == "Lift Hedge Side and Left Field (140 m) | Lay Right Field, Mill Meadow and Pine Trail (230 m)"
  expect distances(tab)[0] == "Main Stage 140 m to E 70 m to B" and text_of(tab, ".drawback") == ""
  tab.click("Move the mats")
  expect tab.is_visible("Pause")
  expect tab.texts(css(".log span"))
    == ["Woodland has a toilet in reach again.", "Big Top has a toilet in reach again."] + logged
  tab.click("Servicing")
  expect text_of(tab, ".activity") == "Pumping Stage Left (A)"
}

test "the plan says that a visit would end, and the log then says that it has" {
  tab = open_day()
  tab.click("Lay mats on Tent Row, 55 m")
  skip(tab, 14)
  expect text_of(tab, ".activity") == "Driving to Camp West (J)"
  tab.click("Plan the mats")
  expect orders(tab) == "Lift Tent Row (55 m) | Lay Right Field, Mill Meadow and Pine Trail (230 m)"
  expect text_of(tab, ".drawback") == "The truck's visit to Camp West (J) would end."
  expect distances(tab).has("Campsite 55 m to K 75 m to J")
  for step in ["Move the mats", "Log"] { tab.click(step) }
  expect tab.is_visible("Visit called off: Camp West (J) is now the last in reach of Campsite.")
}

test "the plan says that an area would lose its last toilet, and that flag stops the clock" {
  set_time_limit(120s)
  pauses = each(true, false)
  tab = open_day(:washout, mats: stage_paths)
  skip(tab, 12)
  expect text_of(tab, ".cabin[data-unit=stage_left] .reading") == "Full"
  if pauses { tab.click("Pause for flags") }
  for step in ["Play", "Plan the mats"] { tab.click(step) }
  expect text_of(tab, ".clock") == "17:00"
  expect orders(tab) == "Lift Circus Walk (65 m) | Lay Hedge Side (75 m)"
  expect text_of(tab, ".people b") == "6 now, 0 after"
  expect distances(tab)[0] == "Main Stage No toilet 140 m to E"
  expect text_of(tab, ".drawback") == "Big Top would lose its last toilet."
  expect text_of(tab, ".mat-plan h3, .mat-plan .warnings li")
    == "Warnings that would remain | Campsite: no toilet within 150 m from 17:12"
  tab.click("Move the mats")
  expect text_of(tab, ".mats-left") == "35 m of mats left"
  expect tab.count(css(".flag.is-cut_off[data-area=big_top]")) == 1
  expect tab.is_visible("Play") == pauses
}

test "the plan's map marks the paths to lift and to lay, and the mats that stay" {
  tab = open_day(:washout, mats: stage_paths)
  skip(tab, 12)
  tab.click("Plan the mats")
  expect tab.count(css(".move-map .mark")) == 2
  expect tab.attribute(css(".mark.is-lift > path"), "d") == outline([:circus_walk])
  expect tab.attribute(css(".mark.is-lay > path"), "d") == outline([:hedge_side])
  expect tab.attribute(css(".move-map .kept"), "d") == outline([:left_field, :lantern_trail])
  expect text_of(tab, ".move-map .is-full") == "A"
}

test "the plan fits a phone" {
  tab = open_day(:washout, mats: stage_paths)
  skip(tab, 12)
  tab.resize(390, 800)
  tab.click("Plan the mats")
  box = tab.bounding_box(css(".mat-plan"))
  expect box.x >= 0.0 and box.x + box.width <= 390.0
  expect not tab.overflows_horizontally(css(".mat-plan"))
  tab.click("Move the mats")
  expect text_of(tab, ".mats-left") == "35 m of mats left"
}

test "while the plan is open, the clock waits and no key gives an order" {
  tab = open_day()
  tab.set_frame_rate(10)
  skip(tab, 1)
  for step in ["Play", "Plan the mats"] { tab.click(step) }
  before = site_shown(tab)
  tab.click(css(".people"))
  for key in ["s", "p", "?", "enter"] { tab.press(key) }
  wait(5s)
  expect site_shown(tab) == before and tab.count(css(".mat-plan:modal")) == 1
  tab.click("Leave them")
  wait(2500ms)
  expect text_of(tab, ".clock") == "14:17"
}

test "a double click opens the plan, and another moves the mats and gives no other order" {
  tab = open_day()
  skip(tab, 1)
  tab.double_click("Plan the mats")
  wait(1s)
  tab.double_click("Move the mats")
  expect text_of(tab, ".mats-left") == "45 m of mats left" and tab.count(css("dialog[open]")) == 0
}

test "with the plan taken every quarter of an hour, nobody gives up" {
  set_time_limit(240s)
  tab = open_day()
  for _ in 0..36 {
    follow_the_plan(tab)
    skip(tab, 1)
  }

  expect text_of(tab, "#report-title") == "Nobody had to give up"
  expect tab.has_text(css(".report"), "its toilets were used 756 times")
  figures = tab.texts(css(".report .ours"))
  expect figures[0] == "0" and figures[1] == "0 min" and figures[3] == "370 m"
  expect tab.texts(css(".report .theirs"))[0] == "70 if left alone"
  tab.click("Look over the site")
  expect tab.is_disabled("Plan the mats")
}

test "the truck's drawbacks, and an amber flag, are put plainly" {
  expect [Drawback.truck_cut_off, :truck_still_cut_off, :area_flagged(:campsite, :far)].map(
    drawback_text
  )
    == [
      "The truck would be cut off from the yard.",
      "The truck would still be cut off from the yard.",
      "Campsite would have no toilet within 150 m.",
    ]
}

test "the help explains the plan" {
  tab = open_day()
  tab.click("Help")
  expect tab.count(css(".about-the-plan li")) == 7
  expect tab.has_text(css(".about-the-plan"), "passable now and stays so for 30 minutes")
}
