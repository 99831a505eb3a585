// Estimating a tank's level. Tanks have no sensor, so all that's known is how often the door has
// opened since someone last measured the level with a dipstick.

// Volumes are in millilitres.
pub const tank_size = 150_000
pub type Level = Int where 0 <= it <= tank_size

pub const usual_per_door = 4000

// With fewer doors than this between two dips, chance would swamp what could be learned.
const doors_to_learn_from = 8

pub type Gauge {
  pub readonly last_dip: Level,
  pub readonly doors: Size = 0,
  pub readonly per_door: Level = usual_per_door,
}

pub fn Gauge.new(last_dip: Level) -> Gauge { Gauge { last_dip } }

pub fn Gauge.estimate(self) -> Level {
  claim result == min(150_000, @last_dip + @doors * @per_door)

  min(tank_size, @last_dip + @doors * @per_door)
}

pub fn percent_of_tank(level: Level) -> Int { level * 100 / tank_size }

pub fn Gauge.percent(self) -> Int { percent_of_tank(@estimate()) }

pub spec fn Gauge.is_at_zero(self) -> Bool { @last_dip == 0 and @doors == 0 }

pub fn Gauge.count_door(edit self) {
  claim @doors == old @doors + 1 and @estimate() >= old @estimate()
  claim @last_dip == old @last_dip and @per_door == old @per_door

  @doors += 1
}

// Starts again from a measured level, and moves the rate halfway to the one that it shows.
pub fn Gauge.dip(edit self, level: Level) {
  claim @estimate() == level

  if @doors >= doors_to_learn_from and level > @last_dip {
    @per_door = (@per_door + (level - @last_dip) / @doors) / 2
  }

  @last_dip = level
  @doors = 0
}
