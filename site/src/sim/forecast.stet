// The kinds of day that can be played. The forecast is always right.
import ../rules/ground { Rain }
import ./clock { at, closing_time, minutes }

// How far ahead the warnings and the plan for the mats look.
pub const minutes_ahead = 30

pub table Forecast | label: Str | outlook: Str {
  fair             | "Fair"     | "One light shower. A day to learn the ropes."
  showers          | "Showers"  | "Three downpours, with time to dry between them."
  washout          | "Washout"  | "Rain nearly all day, and too few mats to go round."
}

pub data Shower { from: Int, to: Int, rain: Rain }

pub fn Forecast.rainfall(self) -> List<Shower> {
  match self {
    :fair => [Shower { from: at(15, 20), to: at(16, 20), rain: 4 }]
    :showers => [
      Shower { from: at(14, 10), to: at(15, 10), rain: 6 },
      Shower { from: at(17, 10), to: at(18, 0), rain: 7 },
      Shower { from: at(20, 10), to: at(21, 20), rain: 5 },
    ]
    :washout => [
      Shower { from: at(14, 5), to: at(16, 0), rain: 3 },
      Shower { from: at(16, 40), to: at(18, 20), rain: 8 },
      Shower { from: at(19, 20), to: at(22, 30), rain: 5 },
    ]
  }
}

pub fn Forecast.rain_at(self, tick: Int) -> Rain {
  @rainfall().first_where(shower => shower.from <= tick < shower.to)?.rain else 0
}

// The rain for each tick that's soon to come.
pub fn Forecast.rain_ahead(self, now: Int) -> List<Rain> {
  claim result.size == max(0, min(minutes(30), at(23, 0) - now))
  claim every ticks, rain in result { rain == @rain_at(now + ticks) }

  var rains = List<Rain>()
  for tick in now..min(now + minutes(minutes_ahead), closing_time) { rains.push(@rain_at(tick)) }
  rains
}

expect Forecast.fair.rain_at(at(15, 20) - 1) == 0 and Forecast.fair.rain_at(at(15, 20)) == 4
expect Forecast.fair.rain_at(at(16, 20)) == 0
