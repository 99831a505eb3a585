import test_tabs { css }
import ../helpers { first_day_at, log_lines, open_day, skip, skip_to_flag_at, text_of }

with test_tabs

test "the log lists flags as they're raised and cleared, with the latest first" {
  tab = open_day()
  tab.click("Log")
  expect tab.is_visible("Flags, full tanks and the truck's visits will be listed here.")
  skip(tab, 3)
  tab.click("Lay 65 m on Lantern Trail")
  expect tab.texts(css(".log time"))[..2] == ["14:45", "14:44"]
  lines = tab.texts(css(".log span"))
  expect lines[..2]
    == ["Woodland has a toilet in reach again.", "Woodland has no reachable toilet."]
  expect lines[lines.size - 2] == "Welfare (E) is empty and open."
}

test "the log sets the console's estimate beside what the dip found" {
  tab = open_day()
  skip(tab, 3)
  tab.click("Log")

  // The Hilltop is the busiest unit so far, so its estimate has had time to drift.
  var festival = first_day_at(0)
  first_dip = festival.tanks.level(:hilltop)
  while not festival.dispatch.is_pumping(:hilltop) { festival.tick() }

  // The last of these came out as the truck was waiting.
  doors = festival.visitors.finished.count(trip => trip.stage == :served(:hilltop))
  estimated = (first_dip + 4000 * doors) / 1500
  found = festival.tanks.level(:hilltop) / 1500
  expect found != estimated
  expect tab.is_visible("Pumping Hilltop (C). Estimated {estimated}%, dipped at {found}%.")
}

test "taking the truck from a unit that had filled doesn't log that a rule called the visit off" {
  set_time_limit(120s)
  tab = open_day()
  skip(tab, 20)
  expect text_of(tab, ".activity") == "Pumping Stage Left (A)"
  tab.click("Log")
  logged = tab.texts(css(".log span"))
  for step in ["Servicing", each("Unload now", "Send the truck to Market (F)")] { tab.click(step) }
  expect text_of(tab, "li[data-unit=stage_left] .level") == "~62%"
  tab.click("Log")
  expect tab.texts(css(".log span")) == ["Main Stage has a toilet in reach again."] + logged
}

test "the log has the truck's flag as it goes up and comes down, whatever the truck's load" {
  set_time_limit(120s)
  tab = open_day(:washout, mats: [:left_field, :stall_row])
  skip_to_flag_at(tab, "19:23")
  expect text_of(tab, ".truck-flag h2") == "The truck can't get to the yard to unload"
  tab.click("Log")
  logged = log_lines(tab)
  cut_off = "19:23 Mud has cut the truck off from the yard."
  expect logged[0] == cut_off
  tab.click(css(".truck-flag button"))
  expect log_lines(tab)
    == [
      "19:23 The truck has a way to the yard again.",
      "19:23 Main Stage has a toilet in reach again.",
    ] + logged
  tab.press_in("Lift the mats from Right Field, 70 m", "space")
  expect log_lines(tab)[0] == cut_off
  tab.click("Servicing")
  expect text_of(tab, ".activity") == "Pumping Stage Left (A)"
}

test "the log has a flag for stranded people once, as it was when it went up" {
  set_time_limit(120s)
  tab = open_day(:washout)
  skip(tab, 12)
  expect text_of(tab, ".stranded-flag h2") == "4 people are stranded between areas"
  skip(tab, 24)
  expect text_of(tab, "#report-title") == "383 people gave up waiting"
  expect tab.has_text(css(".report"), "its toilets were used 346 times.")
  tab.click("Look over the site")
  expect log_lines(tab).filter(line => line.contains("stranded"))
    == ["16:53 5 people are stranded between areas."]
}

test "an emergency is logged with the flag that it raises, and the gauge learns from its dip" {
  tab = open_day()
  skip(tab, 5)
  for step in ["Send the truck to Camp West (J)", "Close it and pump"] { tab.click(step) }
  skip(tab, 1)
  lines = log_lines(tab).reversed()
  called = lines.find("15:15 You called an emergency visit to Camp West (J).")
    else panic("the emergency wasn't logged")
  expect lines[called + 1..called + 5] == [
    "15:18 Pumping Camp West (J). Estimated 40%, dipped at 45%.",
    "15:18 Campsite's nearest toilet is over 150 m away.",
    "15:23 Camp West (J) is empty and open.",
    "15:23 Campsite has a toilet in reach again.",
  ]
  expect tab.attribute(css("li[data-unit=camp_west] .gauge"), "data-tip")
    == "Last dipped at 0%, plus 4.5 litres for each door since"
}

test "when mud turns the truck back from a full unit, the log, the list and the flag all say so" {
  tab = open_day(:washout, mats: [:left_field])
  skip(tab, 11)
  expect log_lines(tab)[..3].reversed() == [
    "16:43 Stage Left (A) is full, and has been locked.",
    "16:43 Main Stage has no reachable toilet.",
    "16:45 Visit called off: mud keeps the truck from Stage Left (A).",
  ]
  expect text_of(tab, ".activity") == "Standing by"
  expect tab.has_text(css("[data-group=unreachable] h3"), "Out of the truck's reach")
  expect text_of(tab, "[data-group=unreachable] [data-unit=stage_left] .stake")
    == "Its users have no other toilet"
  expect text_of(tab, ".flag[data-area=main_stage] .remedy span")
    == "Mats on Right Field would help. | Stage Left (A) is full."
}
