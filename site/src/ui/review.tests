import test_tabs { css }
import ../helpers { Screen, first_day_at, open_day, skip, text_of }
import ../map/geometry { outline }
import ../sim/clock { at }

with test_tabs

test "before anyone has set out, the review says so" {
  tab = open_day()
  tab.click("Review")
  expect tab.is_visible("Nobody has set out yet.") and tab.is_visible("Nobody has had to wait yet.")
  expect text_of(tab, ".stats dd") == "0 | 0 | 0 min"
}

test "the review's figures agree with the day's trips" {
  tab = open_day()
  skip(tab, 7)
  tab.click("Review")
  visitors = first_day_at(at(15, 45)).visitors
  trips = visitors.finished + visitors.active
  gave_up = trips.count(trip => trip.waited == 160)
  expect gave_up > 0
  expect tab.texts(css(".stats dd"))[..2] == ["{visitors.finished.size - gave_up}", "{gave_up}"]
  average_minutes = trips.sum(trip => trip.waited).ceil_div(4 * trips.size)
  expect tab.texts(css(".stats dd"))[2] == "{average_minutes} min"

  distances = trips.map(trip => trip.route.sum(path => Int(path.metres))).sorted().reversed()
  expect tab.texts(css("[data-hardship=journey] td:nth-child(4)"))
    == distances[..5].map(it => "{it} m")
  waits = trips.map(trip => (trip.waited + 3) / 4).sorted().reversed()
  expect tab.texts(css("[data-hardship=wait] td:nth-child(4)")) == waits[..5].map(it => "{it} min")
}

test "a journey can be traced on the map, and hidden again" {
  tab = open_day()
  skip(tab, 7)
  tab.click("Review")
  trip = first_day_at(at(15, 45)).visitors.all().max_by(trip => (trip.metres(), -trip.id))
    else panic("no trips")
  button = "Trace {trip.metres()} m from {trip.area.label} at {time_text(trip.began)}"
  tab.click(button)
  expect tab.attribute(css(".trace .line"), "d") == outline(trip.route)
  expect text_of(tab, ".trace-caption b").starts_with("{trip.metres()} m, ")
  tab.click("Hide the trace")
  expect tab.count(css(".trace")) == 0 and tab.attribute(button, "aria-pressed") == "false"
}

test "a trace's caption tells of the wait or the way, and a second trace replaces the first" {
  tab = open_day(screen: Screen { width: 1366, height: 800, pointer: :mouse })
  skip(tab, 12)
  tab.click("Review")
  tab.click(css("[data-hardship=wait] tr[aria-rowindex='2'] button"))
  expect text_of(tab, ".trace-caption p")
    == "0 m, and a wait of 40 min. Gave up. Had no way out of Woodland from 14:54."
  tab.click(css("[data-hardship=journey] tr[aria-rowindex='2'] button"))
  expect tab.count(css(".trace")) == 1
  expect text_of(tab, ".trace-caption p")
    == "375 m, and a wait of 0 min. Used H. Set out from Campsite at 16:20, and took Camp Green, "
      + "Camp Road, Yard Road, High Street and Cider Street."
}
