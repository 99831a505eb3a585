import test_tabs { css }
import ../helpers { first_day_at, log_lines, open_day, skip, text_of }

with test_tabs

// Counts the ticks for which an area is flagged by watching, and not from the diary.
fn watch_day(edit festival: Festival, area: Area) -> Int {
  var ticks = 0
  while not festival.is_over() {
    if festival.dispatch.flagged().has(area) { ticks += 1 }
    festival.tick()
  }

  ticks
}

fn gave_up(festival: Festival) -> Int {
  festival.visitors.finished.count(trip => trip.waited == 160)
}

test "the day ends with a report that compares it with one left alone" {
  set_time_limit(120s)
  tab = open_day()
  tab.click("Lay mats on Right Field, 70 m")
  skip(tab, 36)

  var ours = first_day_at(0), theirs = first_day_at(0)
  ours.lay_mats([:right_field])
  minutes = [watch_day(edit ours, :main_stage), watch_day(edit theirs, :main_stage)].map(
    ticks => (ticks + 3) / 4
  )
  expect 0 < gave_up(ours) < gave_up(theirs) and minutes[0] < minutes[1]
  expect text_of(tab, "#report-title") == "{gave_up(ours)} people gave up waiting"
  expect text_of(tab, ".report .stats > :first-child dd")
    == "{gave_up(ours)} | {gave_up(theirs)} if left alone"
  expect text_of(tab, ".strip[data-area=main_stage] small") == "{minutes[0]} min | {minutes[1]} min"
  expect tab.texts(css(".report .ours"))[3]
    == "{ours.visitors.all().map(trip => trip.metres()).max() else 0} m"
  longest_wait = ours.visitors.all().map(trip => trip.waited).max() else 0
  expect tab.texts(css(".report .ours"))[2] == "{(longest_wait + 3) / 4} min"

  // The first six strips are the coordinator's, and they add up to the figure above them.
  strips = tab.texts(css(".strip small")).filter_map(text => text.cut(' ').0.to_int())
  expect tab.texts(css(".report .ours"))[1] == "{strips[..6].sum()} min"
  expect tab.texts(css(".report .theirs"))[1] == "{strips[6..].sum()} min if left alone"

  // Nothing can be changed once the day is over, but the report can be opened again.
  tab.click("Look over the site")
  expect text_of(tab, ".clock") == "23:00"
    and tab.is_disabled("Play")
    and tab.is_disabled("Skip 15 min")
  tab.click("Lift the mats from Right Field, 70 m")
  expect tab.count(css(".mats")) == 1
  tab.click("Day's report")
  tab.click("Play another day")
  tab.click("Open the gates")
  expect text_of(tab, ".clock") == "14:00" and tab.count(css(".mats")) == 0
}

test "on a fair day left alone, the rain is light, one flag goes up, and nobody gives up" {
  set_time_limit(120s)
  tab = open_day(:fair)
  skip(tab, 6)
  expect text_of(tab, ".clock, .sky") == "15:30 | Light rain"
  skip(tab, 30)
  expect text_of(tab, "#report-title") == "Nobody had to give up"
  expect tab.has_text(css(".report"), "its toilets were used 757 times.")
  figures: List<Text> = ["0", "22 min", "27 min", "285 m"]
  expect tab.texts(css(".report .ours")) == figures
  expect tab.texts(css(".report .theirs")) == figures.map(figure => "{figure} if left alone")

  tab.click("Look over the site")
  about_flags = log_lines(tab)
    .filter(line => ["toilet", "stranded", "the yard"].any(words => line.contains(words)))
  expect about_flags
    == ["16:33 Woodland has a toilet in reach again.", "16:12 Woodland has no reachable toilet."]
}
