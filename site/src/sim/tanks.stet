// What's really in the tanks. The console only learns this from a dip, or when a tank is full.
import random { Rng }
import ../rules/gauge { Level, tank_size, usual_per_door }
import ../rules/site { Unit }

// Some units get more for each door than others, which is the main reason that estimates drift.
pub type Tanks { pub readonly levels: [Level; Unit.all.size], per_door: [F64; Unit.all.size] }

// The campers have been up for hours, so no tank starts empty.
pub fn Tanks.new(edit rng: Rng) -> Tanks {
  var tanks = Tanks { levels: [0; Unit.all.size], per_door: [0.0; Unit.all.size] }
  for unit in Unit.all {
    tanks.levels[Int(unit)] = tank_size * rng.between(15, 66) / 100
    tanks.per_door[Int(unit)] = F64(usual_per_door) * (0.8 + 0.55 * rng.float())
  }

  tanks
}

pub fn Tanks.level(self, unit: Unit) -> Level { @levels[Int(unit)] }

pub fn Tanks.fill(edit self, unit: Unit, use: F64) {
  added = (use * @per_door[Int(unit)]).to_int_clamped(0, tank_size)
  @levels[Int(unit)] = min(tank_size, @level(unit) + added)
}

// Takes out up to `most`, and returns how much that was.
pub fn Tanks.drain(edit self, unit: Unit, most: Level) -> Level {
  claim @level(unit) + result == old @level(unit)

  taken = min(most, @level(unit))
  @levels[Int(unit)] -= taken
  taken
}
