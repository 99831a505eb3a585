import test_tabs { BrowserTab, becomes_true, css, wait }
import ../helpers {
  Pointer, Screen, all_clear, follow_the_plan, log_lines, open_day, play_until, skip,
  skip_to_flag_at, stage_paths, text_of,
}
import ../sim/clock { at }
import ../sim/festival { Festival }

with test_tabs

const truck_cut_off = "Mud has cut the truck off from the yard"

test "the clock stops on the tick that an area is cut off, and the advice mends it" {
  tab = open_day()
  expect text_of(tab, ".flags h2") == all_clear
  tab.set_frame_rate(10)
  tab.click("12×")
  tab.click("Play")
  wait(6s)

  // Lantern Trail gains 36 a tick from 14:10, so it reaches 5000 after 139 ticks, at 14:44¾.
  expect text_of(tab, ".clock") == "14:44" and tab.is_visible("Play")
  expect text_of(tab, ".flags h2") == "Woodland has no reachable toilet"
  tab.click("Lay 65 m on Lantern Trail")
  expect text_of(tab, ".flags h2") == all_clear
  expect text_of(tab, ".mats-left") == "175 m of mats left"
}

test "a skip stops at a new flag, but not at one that's already up" {
  tab = open_day()
  for _ in 0..3 { tab.click("Skip 15 min") }
  expect text_of(tab, ".clock") == "14:44"
  tab.click("Skip 15 min")
  expect text_of(tab, ".clock") == "14:59"
}

test "lifting mats flags an area at once, with the clock stopped" {
  tab = open_day()
  tab.click("Lay mats on Lantern Trail, 65 m")
  skip(tab, 3)
  expect text_of(tab, ".flags h2") == all_clear
  tab.click("Lift the mats from Lantern Trail, 65 m")
  expect text_of(tab, ".flags h2") == "Woodland has no reachable toilet"
}

test "lifting mats stops a running clock if that flags an area, unless it's told not to pause" {
  pauses = each(true, false)
  tab = open_day()
  tab.click("Lay mats on Lantern Trail, 65 m")
  tab.click("Lay mats on Stall Row, 75 m")
  skip(tab, 3)
  if pauses { tab.click("Pause for flags") }
  tab.click("Play")
  tab.click("Lift the mats from Stall Row, 75 m")
  expect tab.is_visible("Pause")
  tab.click("Lift the mats from Lantern Trail, 65 m")
  expect text_of(tab, ".flags h2") == "Woodland has no reachable toilet"
  expect tab.is_visible("Play") == pauses
}

test "every flagged area is listed, and the advice says when the mats won't stretch" {
  tab = open_day()
  tab.click("Lay mats on Mill Trail, 95 m")
  tab.click("Lay mats on Badger Ride, 95 m")
  skip(tab, 5)
  expect tab.texts(css(".flag.is-cut_off h2")) == [
    "Big Top has no reachable toilet",
    "Main Stage has no reachable toilet",
    "Woodland has no reachable toilet",
  ]
  expect text_of(tab, ".flag[data-area=big_top] .remedy")
    == "Mats on Mill Meadow would help. Lift 10 m from somewhere else first."
}

test "an area whose last unit has filled is flagged, and the truck can be sent from the flag" {
  tab = open_day()
  skip(tab, 7)
  expect text_of(tab, "li[data-unit=stage_left] :is(.level, .basis)") == "Full | locked"
  expect tab.is_visible("Stage Left (A) is full, and is the truck's next visit.")
  tab.click("Send the truck to Market (F)")
  tab.click("Send truck to empty Stage Left (A)")
  expect text_of(tab, "[data-group=current] .name") == "Stage Left"
}

test "an amber flag alone is enough to take down the all-clear" {
  tab = open_day()
  for order in ["Lantern Trail, 65 m", "Mill Meadow, 60 m", "Right Field, 70 m"] {
    tab.click("Lay mats on {order}")
  }

  skip(tab, 5)
  expect text_of(tab, ".flags h2") == all_clear
  tab.click("Send the truck to Camp West (J)")
  tab.click("Close it and pump")
  tab.click("Play")
  expect becomes_true(20s, () => text_of(tab, ".activity") == "Pumping Camp West (J)")
  expect text_of(tab, ".flags h2") == "Campsite: the nearest toilet is 255 m away"
}

test "a full truck that mud has cut off from the yard is flagged, and has nothing up next" {
  tab = open_day()
  skip(tab, 13)
  tab.click("Send the truck to Glade (D)")
  skip(tab, 3)
  expect text_of(tab, ".activity") == "Full, and cut off from the yard"
  expect tab.is_visible("The truck can't get to the yard to unload")
  expect text_of(tab, "[data-group=next] .name") == ""

  // It's at Camp North, so even the Cider Bar, which is on a hard track, is out of its reach.
  expect text_of(tab, "[data-group=unreachable] .name") == "Stage Left | Cider Bar"
  tab.click(css(".truck-flag button"))
  expect text_of(tab, ".activity") == "Driving to the yard to unload"
  expect not tab.is_visible("The truck can't get to the yard to unload")
}

test "all through a washout, the flags and the map show what the rules have worked out" {
  set_time_limit(120s)
  tab = open_day(:washout)
  var festival = Festival(:washout, 1)
  for hour in 15..=22 {
    skip(tab, 4)
    festival.run_until(at(hour, 0))
    flagged = festival.dispatch.flagged()
    expect tab.count(css(".flag[data-area]")) == flagged.size
    expect tab.is_visible(all_clear) == flagged.is_empty()
    for area in Area.all {
      cover = festival.dispatch.cover(area).name
      expect tab.count(css(".area.is-{cover}[data-area={area.name}]")) == 1
      expect tab.count(css(".flag.is-{cover}[data-area={area.name}]"))
        == (if flagged.has(area) { 1 } else { 0 })
    }
  }
}

test "people whom mud has caught between areas are flagged too" {
  tab = open_day(:washout)
  skip(tab, 12)

  // They were queueing at Stage Left when it filled, and both of its paths are closed.
  expect text_of(tab, ".stranded-flag h2") == "4 people are stranded between areas"
  expect tab.texts(css(".stranded")).has("4 stranded")
  tab.click(css(".stranded-flag button"))
  expect tab.count(css(".stranded-flag")) == 0
}

test "even the Front Gate, which mud never cuts off, is flagged when its units have filled" {
  set_time_limit(120s)
  tab = open_day(:washout)

  // After this start, the truck's round leaves the gate's units to fill by 19:45.
  tab.click("Send the truck to Stage Left (A)")
  skip(tab, 23)
  expect tab.count(css(".cabin.is-full:is([data-unit=welfare], [data-unit=market])")) == 2

  // To Kitchens: 60 + 110 + 85.
  expect text_of(tab, ".flag[data-area=front_gate] h2")
    == "Front Gate: the nearest toilet is 255 m away"
}

test "a truck that's cut off with room to spare is flagged, and stops the clock just once" {
  set_time_limit(120s)
  tab = open_day(crowd: 29)
  var stops = List<Text>()
  for _ in 0..6 {
    tab.click("Skip 15 min")
    stops.push("{text_of(tab, ".clock")} {text_of(tab, ".flags h2")}")
  }

  woodland = "Woodland has no reachable toilet"
  stages = "Big Top has no reachable toilet | Main Stage has no reachable toilet"
  expect stops[2..] == [
    "14:44 {woodland}",
    "14:58 {truck_cut_off} | {woodland}",
    "15:02 {stages} | {truck_cut_off} | {woodland}",
    "15:17 {stages} | {truck_cut_off} | {woodland}",
  ]
}

test "people who are stranded between areas stop the clock just once" {
  set_time_limit(120s)
  tab = open_day(crowd: 29)
  tab.set_frame_rate(4)
  skip_to_flag_at(tab, "15:02")
  for step in ["Send the truck to Stage Left (A)", "Close it and pump", "Play"] { tab.click(step) }
  wait(10s)
  expect text_of(tab, ".clock") == "15:05" and tab.is_visible("Play")
  expect text_of(tab, ".stranded-flag h2") == "12 people are stranded between areas"
  tab.click("Play")
  expect becomes_true(10s, () => text_of(tab, ".activity") != "Pumping Stage Left (A)")
  expect text_of(tab, ".clock") == "15:10" and tab.is_visible("Pause")
}

test "the advised mats take the truck's flag down, and lifting them stops a running clock" {
  set_time_limit(120s)
  tab = open_day(crowd: 29)
  skip_to_flag_at(tab, "14:58")
  expect text_of(tab, ".truck-flag h2") == truck_cut_off
  tab.click("Lay 70 m on Right Field")
  expect tab.count(css(".truck-flag")) == 0
  tab.click("Play")
  tab.click("Lift the mats from Right Field, 70 m")
  expect text_of(tab, ".flags h2") == "{truck_cut_off} | Woodland has no reachable toilet"
  expect tab.is_visible("Play")
}

test "when it's told not to pause, the same flags go up at the same times, and the clock runs on" {
  set_time_limit(120s)
  tab = open_day(crowd: 29)
  tab.set_frame_rate(4)
  skip(tab, 2)
  tab.click("Play")
  for (flag, time) in [
    ("[data-area=woodland]", "14:44"),
    (".truck-flag", "14:58"),
    ("[data-area=main_stage]", "15:02"),
    ("[data-area=big_top]", "15:02"),
  ] {
    expect becomes_true(20s, () => tab.count(css(".flag{flag}")) == 1)
    expect text_of(tab, ".clock") == time and tab.is_visible("Pause")
  }
}

// Whether a flag that matches is whole within the box of flags, and within a window this high.
fn is_on_screen(tab: BrowserTab, flag: Str, height: Int) -> Bool {
  list = tab.bounding_box(css(".flags"))
  (top, bottom) = (max(0.0, list.y), min(F64(height), list.y + list.height))

  // Scrolling goes by whole pixels.
  tab.bounding_boxes(css(".flag{flag}"))
    .any(box => box.y > top - 1.0 and box.y + box.height < bottom + 1.0)
}

test "a fifth flag that stops the clock is on screen, and the skip keeps the focus" {
  set_time_limit(120s)
  (width, height, pointer) = each((1366, 650, Pointer.mouse), (390, 800, Pointer.touch))
  tab = open_day(:washout, mats: [:left_field, :stall_row], screen: Screen {
    width,
    height,
    pointer,
  })

  skip_to_flag_at(tab, "19:23")
  expect tab.count(css(".flag[data-area]")) == 4
  expect text_of(tab, ".truck-flag :is(h2, button)")
    == "The truck can't get to the yard to unload | Lay 70 m"
  expect is_on_screen(tab, ".truck-flag", height)
  expect tab.is_focused("Skip 15 min")
  expect tab.bounding_box(css("header")).y == 0.0
}

// Each flag that's up, by its selector and what tells it from others like it. A red flag stands on
// top of an amber one, so turning amber raises nothing.
fn flags_up(festival: Festival) -> List<(Text, Text)> {
  var up = List<(Text, Text)>()
  for flag in festival.flags() {
    match flag {
      :area(area) => {
        up.push(("[data-area={area.name}]", "amber"))
        if festival.dispatch.cover(area) == :cut_off { up.push(("[data-area={area.name}]", "red")) }
      }
      :stranded(place) => up.push((".stranded-flag", place.name))
      :truck_cut_off => up.push((".truck-flag", ""))
    }
  }

  up
}

// Skips, and returns the selectors of the flags that went up on the way and are still up.
fn skip_for_flags(edit festival: Festival) -> List<Text> {
  var throughout = flags_up(festival)
  for _ in 0..60 {
    festival.tick()
    latest = flags_up(festival)
    throughout.retain(flag => latest.has(flag))
  }

  flags_up(festival).filter(flag => not throughout.has(flag)).map(((selector, _)) => selector)
}

test "on any screen, however it's scrolled, a skip shows a flag that it raised and keeps the focus" {
  set_time_limit(120s)
  (width, height, pointer) = each(
    (1366, 650, Pointer.mouse),
    (1024, 520, Pointer.touch),
    (360, 640, Pointer.touch),
    (667, 320, Pointer.touch),
  )

  // With the first crowd, amber flags turn red. With the other, a flag comes down and goes up again
  // within one skip.
  crowd = each(1, 3)
  mats: List<Path> = [:the_dip, :camp_green, :lantern_trail]
  tab = open_day(:washout, crowd: crowd, mats: mats, screen: Screen { width, height, pointer })
  tab.click("Pause for flags")
  var festival = Festival(:washout, crowd), shown = 0
  festival.lay_mats(mats)
  for quarter in 0..35 {
    tab.focus("Skip 15 min")
    if quarter % 3 > 0 {
      tab.scroll_by(css(".flags"), 0.0, if quarter % 3 == 1 { 2000.0 } else { -2000.0 })
    }

    tab.press("s")
    raised = skip_for_flags(edit festival)
    expect tab.is_focused("Skip 15 min")
    if raised.is_empty() { continue }
    expect raised.any(flag => is_on_screen(tab, flag, height))
    shown += 1
  }

  expect shown >= 5
}

test "a flag that turns red goes to the top, and its button keeps the focus" {
  set_time_limit(120s)
  screen = Screen { width: 1366, height: 650, pointer: :mouse }
  tab = open_day(:washout, mats: [:the_dip, :camp_green, :lantern_trail], screen: screen)
  skip(tab, 22)
  expect tab.texts(css(".flags h2"))[2] == "Campsite: the nearest toilet is 275 m away"
  tab.focus("Send truck to empty Camp West (J)")
  tab.press("s")
  expect tab.texts(css(".flags h2"))[0] == "Campsite has no reachable toilet"
  expect tab.is_focused("Send truck to empty Camp West (J)")
}

test "a flag that an order raises is brought on screen too, but one that comes down moves nothing" {
  tab = open_day(mats: [:lantern_trail], screen: Screen {
    width: 667,
    height: 320,
    pointer: :touch,
  })

  skip(tab, 5)
  tab.focus("Lay mats on Right Field, 70 m")
  map = tab.bounding_box(css("#field"))
  tab.press("space")
  expect tab.count(css("[data-area=main_stage].flag")) == 0
  expect tab.bounding_box(css("#field")) == map
  tab.press("space")
  expect is_on_screen(tab, "[data-area=main_stage]", 320)
  expect tab.is_focused("Lay mats on Right Field, 70 m")
}

test "a flag that the plan's move raises is on screen once the plan has closed" {
  set_time_limit(120s)
  tab = open_day(:washout, mats: stage_paths)
  skip(tab, 12)
  tab.resize(667, 320)
  for step in ["Plan the mats", "Move the mats"] { tab.click(step) }
  expect is_on_screen(tab, "[data-area=big_top]", 320) and tab.is_focused("Plan the mats")
}

test "a new day has none of the last one's flags, and its first is brought on screen" {
  set_time_limit(120s)
  tab = open_day(:washout, screen: Screen { width: 667, height: 320, pointer: :touch })
  skip(tab, 12)
  expect tab.count(css(".flag:not(.is-near)")) == 4
  for step in ["New day", "Showers", "Open the gates", "Pause for flags"] { tab.click(step) }
  expect text_of(tab, ".flags h2") == all_clear
  skip_to_flag_at(tab, "14:44")
  expect text_of(tab, ".flag :is(h2, button)") == "Woodland has no reachable toilet | Lay 65 m"
  expect is_on_screen(tab, "[data-area=woodland]", 320) and tab.is_focused("Skip 15 min")
}

fn advice_for(tab: BrowserTab, area: Str) -> Text {
  text_of(tab, ".flag[data-area={area}] .remedy")
}

const circus_walk = "Mats on Circus Walk would help. Lay 65 m"

test "a flag advises mats that lead to a unit that's being cleaned, and they end the clean" {
  tab = open_day(:washout, mats: [:hedge_side, :badger_ride])
  tab.click("Clean after pumping")
  skip(tab, 13)
  expect tab.count(css("li.is-cleaning[data-unit=hilltop]")) == 1
  expect text_of(tab, ".mats-left") == "70 m of mats left"
  expect advice_for(tab, "big_top") == circus_walk
  for step in ["Lay 65 m on Circus Walk", "Log"] { tab.click(step) }
  expect tab.count(css(".flag[data-area=big_top]")) == 0
  expect tab.is_visible("Cleaning of Hilltop (C) ended early.")
}

test "a flag advises mats that lead to a routine visit's unit, and they call the visit off" {
  tab = open_day(:washout, mats: [:right_field, :lantern_trail])
  skip(tab, 13)
  expect text_of(tab, ".activity") == "Pumping Hilltop (C)"
  expect advice_for(tab, "big_top") == circus_walk
  for step in ["Lay 65 m on Circus Walk", "Log"] { tab.click(step) }
  expect tab.count(css(".flag[data-area=big_top]")) == 0
  expect tab.is_visible("Visit called off: Hilltop (C) is now the last in reach of Big Top.")
}

test "a flag doesn't advise mats that lead only to a unit that's being pumped as an emergency" {
  set_time_limit(120s)
  tab = open_day(:washout, mats: [:right_field, :lantern_trail])
  tab.set_frame_rate(4)
  skip(tab, 8)
  for step in ["Send the truck to Stage Right (B)", "Close it and pump"] { tab.click(step) }
  play_until(tab, "16:05")
  expect text_of(tab, ".activity") == "Pumping Stage Right (B)"
  expect advice_for(tab, "big_top") == circus_walk
}

// Turns cleaning on, and follows the plan at each quarter of an hour, the last time at 19:30.
fn follow_the_plan_until_half_past_seven(tab: BrowserTab) {
  tab.click("Clean after pumping")
  follow_the_plan(tab)
  for _ in 0..22 {
    skip(tab, 1)
    follow_the_plan(tab)
  }
}

test "an amber flag keeps its advice while the unit that it leads to is pumped and cleaned" {
  set_time_limit(120s)
  tab = open_day(:washout, crowd: 8)
  tab.set_frame_rate(4)
  follow_the_plan_until_half_past_seven(tab)
  advice = "Mats on Left Field and Hedge Side would help. Lift 115 m from somewhere else first."
  play_until(tab, "19:31")
  expect text_of(tab, ".activity") == "Pumping Welfare (E)"
  expect advice_for(tab, "main_stage") == advice
  play_until(tab, "19:39")
  expect tab.count(css("li.is-cleaning[data-unit=welfare]")) == 1
  expect advice_for(tab, "main_stage") == advice
}

test "people who are stranded in two places have a flag, advice and a line in the log for each" {
  set_time_limit(120s)
  tab = open_day(:washout, crowd: 8)
  tab.set_frame_rate(4)
  follow_the_plan_until_half_past_seven(tab)
  play_until(tab, "19:39")
  expect tab.count(css(".flag")) == 6 and tab.count(css(".flag[data-area]")) == 4
  expect tab.texts(css(".flag :is(h2, .remedy)"))[..4] == [
    "4 people are stranded between areas",
    "Mats on Brook Side would help. Lift 40 m from somewhere else first.",
    "2 people are stranded between areas",
    "Mats on Right Field would help. Lift 45 m from somewhere else first.",
  ]

  // The oldest of these is for a flag that has since come down.
  expect log_lines(tab).filter(line => line.contains("stranded")) == [
    "19:31 4 people are stranded between areas.",
    "19:30 2 people are stranded between areas.",
    "17:16 3 people are stranded between areas.",
  ]
}
