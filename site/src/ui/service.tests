import test_tabs { becomes_true, css, wait }
import ../helpers {
  first_day_at, open_day, play_until, skip, skip_to_flag_at, stage_paths, text_of,
}
import ../sim/clock { at }

with test_tabs

test "the due units are listed by how far their users would have to go, and visited in that order" {
  tab = open_day()

  // Welfare is the emptiest of the three, but the Front Gate's other unit is 5 m further off.
  expect text_of(tab, "[data-group=next] .name") == "Welfare | Market | Kitchens"
  expect text_of(tab, "[data-group=next] .level") == "~60% | ~63% | ~63%"
  expect text_of(tab, "[data-group=next] .stake")
    == "If shut, users go 65 m | If shut, users go 60 m | If shut, users go 60 m"
  expect tab.count(css("[data-group=not-due] li")) == 7
  tab.click("Play")
  wait(500ms)
  expect text_of(tab, ".activity") == "Driving to Welfare (E)"
  expect text_of(tab, "[data-group=next] .name") == "Market | Kitchens"
}

test "the truck can be redirected from the list, or from the map" {
  tab = open_day()
  tab.click("Send the truck to Glade (D)")
  expect text_of(tab, ".activity") == "Driving to Glade (D)"
  expect tab.is_disabled("Send the truck to Glade (D)")
  tab.click(css(".cabin[data-unit=hilltop]"))
  expect text_of(tab, "[data-group=current] .name") == "Hilltop"
  tab.click(css(".cabin[data-unit=hilltop]"))
  expect tab.is_visible("The truck has Hilltop (C) in hand already.")
}

test "closing an area's last unit takes a confirmed emergency, and the clock waits for the answer" {
  tab = open_day()
  skip(tab, 5)
  expect text_of(tab, "li[data-unit=camp_west] .stake") == "Last in reach of Campsite"
  tab.click("Play")
  tab.click("Send the truck to Camp West (J)")
  wait(5s)
  expect text_of(tab, ".clock") == "15:15"
  tab.click("Keep it open")
  expect text_of(tab, ".activity") == "Standing by"

  tab.click("Send the truck to Camp West (J)")
  tab.click("Close it and pump")
  expect text_of(tab, "[data-group=current] h3") == "Emergency visit"
  wait(5s)
  expect text_of(tab, ".activity") == "Pumping Camp West (J)"
  expect text_of(tab, ".flag.is-far h2") == "Campsite: the nearest toilet is 255 m away"
  expect tab.is_visible("Camp West (J) will open when it's been pumped.")
  expect text_of(tab, ".area.is-far text") == "Campsite | 255 m to G"
}

test "no key moves the clock behind the emergency's question, and Escape is a no" {
  tab = open_day()
  skip(tab, 5)
  tab.click("Send the truck to Camp West (J)")
  expect tab.is_visible("Close Camp West (J) as an emergency?")
  for key in ["s", "?", "p"] { tab.press(key) }
  wait(2s)
  expect text_of(tab, ".clock") == "15:15"
  tab.press("escape")
  expect text_of(tab, ".activity") == "Standing by"
  tab.click("Play")
  wait(1100ms)
  expect text_of(tab, ".clock") == "15:16"
}

test "the truck isn't sent where mud keeps it from" {
  tab = open_day()
  skip(tab, 5)

  // Mud has shut its queue in as well, so it's held.
  expect text_of(tab, "[data-group=held] .name") == "Stage Left"
  tab.click("Send the truck to Stage Left (A)")
  expect tab.is_visible(
    "Mud keeps the truck from Stage Left (A). Mats on Right Field would let it through."
  )
  expect text_of(tab, ".activity") == "Standing by"
}

test "the truck can be unloaded early, if it's carrying anything" {
  tab = open_day()
  expect tab.is_disabled("Unload now")
  skip(tab, 5)
  litres = first_day_at(at(15, 15)).truck.load / 1000
  expect text_of(tab, ".truck-status .load") == "Carrying {litres} of 750 litres"
  tab.click("Unload now")
  expect text_of(tab, ".activity") == "Driving to the yard to unload"
    and tab.is_disabled("Unload now")
  skip(tab, 1)
  expect text_of(tab, ".truck-status .load") == "Carrying 0 of 750 litres"
}

test "the truck says when it's waiting at a door, and when it's unloading" {
  set_time_limit(120s)
  tab = open_day()
  tab.set_frame_rate(4)
  skip(tab, 1)
  play_until(tab, "14:22")
  tab.click("Play")
  expect becomes_true(1s, () => text_of(tab, ".activity") == "Waiting for Hilltop (C) to be free")
  expect text_of(tab, ".clock") == "14:22"
  expect becomes_true(1s, () => text_of(tab, ".clock") == "14:23")
  expect text_of(tab, ".activity") == "Pumping Hilltop (C)"
  tab.click("Pause")

  // At this frame rate each frame is one tick, so the clock stops on the very start of a minute.
  play_until(tab, "14:30")
  skip(tab, 6)
  expect text_of(tab, ".clock, .activity, .truck-status .load")
    == "16:00 | Unloading at the yard | Carrying 553 of 750 litres"
  expect tab.is_disabled("Unload now")
}

test "a peek shows the true level beside the estimate" {
  tab = open_day()
  skip(tab, 5)

  // It was dipped at 51%, and nine doors of four litres add 24%.
  expect text_of(tab, "li[data-unit=stage_left] .gauge > :not(div)") == "~75% | 9 doors"
  tab.click("Peek at the true levels")
  true_percent = first_day_at(at(15, 15)).tanks.level(:stage_left) / 1500
  expect true_percent != 75
  expect text_of(tab, "li[data-unit=stage_left] .gauge > :not(div)")
    == "~75% | really {true_percent}%"
}

test "an area's last unit is held open though it's due, until mats give the area another" {
  tab = open_day()
  skip(tab, 6)
  expect text_of(tab, "[data-group=held] :is(.name, .stake)")
    == "Stage Left | Last in reach of Main Stage"
  expect tab.count(css("[data-group=next] [data-unit=stage_left]")) == 0
  tab.click("Lay mats on Right Field, 70 m")
  expect tab.count(css("[data-group=held]")) == 0
  expect text_of(tab, "[data-group=next] [data-unit=stage_left] .stake") == "If shut, users go 70 m"

  // Lifting them again calls off the visit, though the coordinator asked for it.
  tab.click("Send the truck to Stage Left (A)")
  expect text_of(tab, ".activity") == "Driving to Stage Left (A)"
  tab.click("Lift the mats from Right Field, 70 m")
  expect text_of(tab, ".activity") == "Standing by"
  tab.click("Log")
  expect tab.texts(css(".log span"))[0]
    == "Visit called off: Stage Left (A) is now the last in reach of Main Stage."
}

test "Enter on an area's last unit asks about an emergency, and doesn't answer too" {
  tab = open_day()
  skip(tab, 5)
  tab.press_in(css(".cabin[data-unit=camp_west]"), "enter")
  expect tab.is_visible("Close Camp West (J) as an emergency?")
}

test "a unit that mud has cut off from every area is held open for its queue" {
  set_time_limit(120s)
  tab = open_day(crowd: 29)
  tab.set_frame_rate(4)
  skip(tab, 4)
  play_until(tab, "15:09")
  expect text_of(tab, ".activity") == "Standing by" and tab.count(css(".stranded-flag")) == 0
  expect text_of(tab, "[data-group=held] [data-unit=stage_left] :is(.stake, .level)")
    == "Last in reach of 10 people | ~61%"
  expect text_of(tab, ".cabin[data-unit=stage_left] .queue") == "10"
  expect tab.count(css(".cabin[data-unit=stage_left] .is-lit")) == 1

  // Left Field has dried, and an area is named in place of the people.
  play_until(tab, "15:24")
  expect text_of(tab, "[data-group=held] [data-unit=stage_left] .stake")
    == "Last in reach of Main Stage"
}

test "closing the last unit of people between areas takes a confirmed emergency" {
  set_time_limit(120s)
  tab = open_day(crowd: 29)
  skip_to_flag_at(tab, "15:02")
  before = text_of(tab, ".side")
  tab.click("Send the truck to Stage Left (A)")
  expect tab.is_visible("Close Stage Left (A) as an emergency?")
  expect tab.has_text(css("dialog"), "It's the last unit in reach of 12 people,")
  tab.click("Keep it open")
  expect text_of(tab, ".side") == before

  // Mats give the queue a way to Welfare, so the visit is routine until they're lifted.
  tab.click("Lay mats on Hedge Side, 75 m")
  expect tab.count(css(".truck-flag")) == 0
  tab.click("Send the truck to Stage Left (A)")
  expect text_of(tab, "[data-group=current] :is(h3, .name)") == "Current visit | Stage Left"
  tab.click("Lift the mats from Hedge Side, 75 m")
  expect text_of(tab, ".activity") == "Standing by" and tab.count(css(".truck-flag")) == 1
  tab.click("Log")
  expect tab.texts(css(".log span"))[..2] == [
    "Mud has cut the truck off from the yard.",
    "Visit called off: Stage Left (A) is now the last in reach of 12 people.",
  ]
}

test "on a phone, a distance keeps to one line" {
  tab = open_day()
  tab.resize(390, 800)
  skip(tab, 3)
  expect text_of(tab, "li[data-unit=market] .stake") == "If shut, users go 60 m"
  height = tab.bounding_box(css("li[data-unit=market] .metres")).height
  expect height < 0.6 * tab.bounding_box(css("li[data-unit=market] .stake")).height
}

test "a unit that mud has cut off names the area that can't reach it" {
  tab = open_day()
  skip(tab, 3)
  expect text_of(tab, "li[data-unit=stage_right] .stake") == "Main Stage can't reach it"
  expect text_of(tab, "li[data-unit=glade] .stake") == "Woodland can't reach it"
}

test "a full unit is shut already, so its row says how far its users go" {
  set_time_limit(120s)
  tab = open_day(:washout, mats: stage_paths)
  skip(tab, 12)
  for step in ["Plan the mats", "Move the mats"] { tab.click(step) }
  expect text_of(tab, "li[data-unit=stage_left] :is(.stake, .level)") == "Its users go 140 m | Full"
  expect text_of(tab, "li[data-unit=stage_right] .stake") == "If shut, users go 140 m"
}
