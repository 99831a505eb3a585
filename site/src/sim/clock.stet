// The festival's clock. Times and lengths of time are counted in ticks, from when the gates open.

pub const ticks_per_minute = 4
const opening_hour = 14

pub const closing_time = at(23, 0)

pub fn minutes(count: Int) -> Int { count * ticks_per_minute }

pub fn at(hour: Int, minute: Int) -> Int { minutes((hour - opening_hour) * 60 + minute) }

// A time of day, such as "16:05".
pub fn time_text(tick: Int) -> Text {
  minute = tick / ticks_per_minute
  "{opening_hour + minute / 60}:{(minute % 60).zero_pad(2)}"
}

// This rounds up, so that no wait is reported as shorter than it was.
pub fn whole_minutes(ticks: Int) -> Int { ticks.ceil_div(ticks_per_minute) }

expect time_text(0) == "14:00" and time_text(at(16, 5) + 3) == "16:05"
expect whole_minutes(0) == 0 and whole_minutes(4) == 1 and whole_minutes(5) == 2
