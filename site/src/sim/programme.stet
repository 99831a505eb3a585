// What's on, where that draws the crowd, and how many people need a toilet as a result.
import ../rules/site { Area }
import ./clock { at, ticks_per_minute }

pub data Show { key act: Text, area: Area, from: Int, to: Int }

pub const shows: List<Show> = [
  Show { act: "Marsh Wrens", area: :big_top, from: at(14, 0), to: at(14, 40) },
  Show { act: "Tin Harbour", area: :main_stage, from: at(15, 0), to: at(15, 50) },
  Show { act: "Moss Choir", area: :woodland, from: at(16, 10), to: at(17, 0) },
  Show { act: "Circo Lumen", area: :big_top, from: at(17, 20), to: at(18, 10) },
  Show { act: "Long Supper", area: :food_village, from: at(18, 30), to: at(19, 15) },
  Show { act: "The Nightjars", area: :woodland, from: at(19, 35), to: at(20, 25) },
  Show { act: "Ada & the Lanterns", area: :main_stage, from: at(20, 45), to: at(22, 0) },
  Show { act: "Campfire", area: :campsite, from: at(22, 20), to: at(23, 0) },
]

// The crowd is at a show, or on its way from one to the next.
pub type Phase = playing(Show) | interval(last: Show, next: Show)

pub fn phase_at(tick: Int) -> Phase {
  latest = shows.find_last_where(show => show.from <= tick) else 0
  if tick >= shows[latest].to and shows.get(latest + 1) is some(next) {
    return :interval(shows[latest], next)
  }

  :playing(shows[latest])
}

// The show that has drawn the crowd. They count as having moved on halfway through an interval.
fn draw_at(tick: Int) -> Show {
  match phase_at(tick) {
    :playing(show) => show
    :interval(last, next) => if tick < (last.to + next.from) / 2 { last } else { next }
  }
}

// The part of the crowd that stays in an area all day. The rest is at the show.
pub table usual_percent(area: Area) -> Int {
  :woodland     => 6
  :food_village => 14
  else          => 10
}

pub const percent_at_show = 40

// An area's share of the crowd, as a whole number so that equal crowds tie exactly.
pub fn crowd_percent(area: Area, tick: Int) -> Int {
  usual_percent(area) + (if area == draw_at(tick).area { percent_at_show } else { 0 })
}

// These are for the whole site, and count only people who need an accessible toilet.
const calls_a_minute_in_shows = 0.95
const calls_a_minute_between = 2.6

// The chance that someone in this area sets out for a toilet during this tick.
pub fn demand(area: Area, tick: Int) -> F64 {
  calls_a_minute = match phase_at(tick) {
    :playing(_) => calls_a_minute_in_shows
    :interval(_, _) => calls_a_minute_between
  }

  share = F64(crowd_percent(area, tick)) / 100.0
  calls_a_minute * share / F64(ticks_per_minute)
}
