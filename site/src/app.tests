import test_tabs { css, wait }
import ./helpers { Pointer, Screen, expect_whole_tables, open_day, skip, text_of }

with test_tabs

test "the clock runs only while it's playing, at the chosen speed" {
  tab = open_day()
  wait(2s)
  expect tab.texts(css(".clock")) == ["14:00"]
  tab.click("Play")
  wait(3100ms)
  expect tab.texts(css(".clock")) == ["14:03"]
  tab.click("4×")
  wait(1s)
  tab.click("Pause")
  wait(2s)
  expect tab.texts(css(".clock")) == ["14:07"]
}

test "rain puts signs on the paths that it closes" {
  tab = open_day()
  expect tab.is_visible("Dry") and tab.count(css(".barred")) == 0

  // Rain starts at 14:10, and closes the two softest paths to wheelchairs after 21 minutes.
  for _ in 0..2 { tab.click("Skip 15 min") }
  expect tab.is_visible("Heavy rain") and tab.count(css(".barred")) == 0
  tab.click("Play")
  wait(1500ms)
  expect tab.count(css(".barred")) == 2 and tab.count(css("[data-path=the_dip] .barred")) == 1
}

test "the timeline gives the times of the shows and the rain" {
  tab = open_day()
  expect tab.count(css(".show")) == 8
  expect tab.attribute(css(".show:nth-child(3)"), "data-tip")
    == "Moss Choir, Woodland, 16:10 to 17:00"
  expect tab.attribute(css(".shower:first-child"), "data-tip") == "Rain, 14:10 to 15:10"
}

test "the keys that the help lists work, but not behind a dialog" {
  tab = open_day()
  tab.set_frame_rate(10)
  expect tab.is_visible("You're today's coordinator")
  tab.press("?")
  tab.press("s")
  expect tab.is_visible("Skip 15 minutes") and tab.texts(css(".clock")) == ["14:00"]
  tab.click("Got it")
  tab.press("s")
  expect tab.texts(css(".clock")) == ["14:15"] and not tab.is_visible("You're today's coordinator")
  tab.press("3")
  tab.press("p")
  expect tab.attribute("12×", "aria-pressed") == "true" and tab.is_visible("Pause")
}

test "every panel fits a phone" {
  tab = open_day()
  tab.resize(390, 800)
  skip(tab, 5)
  for panel in ["Servicing", "Mats", "Review", "Log"] {
    tab.click(panel)
    expect not tab.overflows_horizontally(css("html"))
  }
}

test "on a touch screen, the review's times, the plan's toilets and the mats' buttons are whole" {
  set_time_limit(120s)
  (width, height) = each((360, 800), (390, 800), (1180, 820))
  tab = open_day(screen: Screen { width, height, pointer: :touch })
  skip(tab, 12)
  tab.click("Review")
  expect text_of(tab, "[data-hardship=journey] td:nth-child(1)")
    == "16:20 | 15:53 | 15:56 | 15:54 | 15:57"
  expect text_of(tab, "[data-hardship=journey] td:nth-child(2)")
    == "Campsite | Main Stage | Main Stage | Main Stage | Main Stage"
  expect text_of(tab, "[data-hardship=wait] td:nth-child(1)")
    == "14:54 | 14:55 | 14:58 | 15:04 | 15:07"
  expect_whole_tables(tab)
  tab.click("Mats")
  expect tab.texts("Lay mats on Pine Trail") == ["Lay 100 m"]
  expect_whole_tables(tab)
  tab.click("Plan the mats")
  expect tab.texts(css(".mat-plan tbody tr")).has("Woodland 100 m to C 100 m to C")
  expect_whole_tables(tab)
}

test "every table is whole at every width, with touch or a mouse, and with its longest words" {
  set_time_limit(120s)
  screen = Screen { width: 360, height: 800, pointer: each(Pointer.mouse, :touch) }
  tab = open_day(:washout, mats: [:pine_trail], screen: screen)
  var cells = List<Text>()
  for quarters in [8, 1, 15] {
    skip(tab, quarters)
    for (step, rows) in [("Review", 10), ("Mats", 20), ("Plan the mats", 20 + 6)] {
      tab.click(step)

      // The layout changes at 640, 768 and 992 px, and is tightest just above each.
      for width in [360, 390, 640, 768, 992, 1366] {
        tab.resize(width, 800)
        expect tab.count(css("tbody tr")) == rows
        expect_whole_tables(tab)
      }

      cells.append(tab.texts(css("td")))
    }

    tab.click("Leave them")
  }

  for longest in [
    "Food Village", "Still stranded", "Water Meadow", "100%", "Truck only", "Lift 100 m",
  ] {
    expect cells.has(longest)
  }

  expect cells.any(cell => cell.starts_with("Queueing at"))
}

test "nothing that's clicked or typed breaks the page" {
  set_time_limit(120s)
  tab = open_day()
  tab.set_frame_rate(4)
  skip(tab, 6)
  tab.run_random_steps(60)
}

test "dragging a zoomed map by a path doesn't lay mats on it" {
  tab = open_day()
  tab.click("Zoom in")
  wait(1s)
  tab.drag("Lay mats on Mill Trail, 95 m", css(".cabin[data-unit=cider_bar]"))
  expect tab.count(css(".mats")) == 0 and tab.texts(css(".activity")) == ["Standing by"]
}

test "the timeline draws each shower, and the present, to scale" {
  tab = open_day()
  skip(tab, 6)
  day = tab.bounding_box(css(".shows"))
  shower = tab.bounding_box(css(".shower:nth-child(2)"))
  minute = day.width / 540.0
  expect (shower.x - day.x - 190.0 * minute).abs() < 1.0
    and (shower.width - 50.0 * minute).abs() < 1.0
  expect (tab.bounding_box(css(".past div")).width - 90.0 * minute).abs() < 1.0
}

test "the keyboard can find out when the rain will stop" {
  tab = open_day()
  tab.focus("Zoom in")
  for _ in 0..15 {
    if not tab.is_focused(css(".shower:first-child")) { tab.press("tab") }
  }

  wait(1s)
  expect tab.texts(css("[role=tooltip]")) == ["Rain, 14:10 to 15:10"]
}

test "on every screen, whatever has a tooltip is a stop for Tab" {
  set_time_limit(120s)
  mouse_only = css("[data-tip]:not(button:enabled, [tabindex='0']), [aria-hidden=true] [data-tip]")
  tab = open_day()
  expect tab.count(mouse_only) == 0
  skip(tab, 36)
  for next in [
    "Look over the site", "Mats", "Review", "Log", "Help", "Got it", "New day", "Cancel",
  ] {
    expect tab.count(mouse_only) == 0
    tab.click(next)
  }
}
