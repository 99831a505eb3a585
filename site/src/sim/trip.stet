// One wheelchair user's trip to a toilet.
import ../rules/site { Area, Path, Unit }
import ../rules/routes { Network, length }
import ../rules/traveller { Traveller }
import ./clock { minutes }

pub const wheelchair_speed = 12  // In metres a tick.
pub const patience = minutes(40)

// People will go this many metres further to have one person fewer ahead of them.
const metres_per_person_ahead = 45
const worth_moving_for = 3 * metres_per_person_ahead

pub type Stage =
  | stranded
  | travelling(Unit)
  | queueing(unit: Unit, since: Int)
  | inside(unit: Unit, until: Int)
  | served(Unit)
  | gave_up

// `stay` is how many ticks the person takes, and `use` is how much they add to a tank compared with
// the average. `waited` counts the ticks spent in a queue, or with nowhere to go.
pub data Trip {
  key id: Int,
  area: Area,
  began: Int,
  stay: Int,
  use: F64,
  traveller: Traveller,
  stage: Stage = :stranded,
  route: List<Path> = [],
  waited: Int = 0,
}

// What someone looking for a toilet can find out. `ahead` counts the people bound for each unit.
pub data Choices { network: read Network, open: [Unit], ahead: [Int] }

pub fn Trip.metres(self) -> Int { length(@route) }

pub fn Trip.unit(self) -> Unit? {
  match @stage {
    :travelling(unit) | :queueing(unit, _) | :inside(unit, _) | :served(unit) => unit
    :stranded | :gave_up => none
  }
}

pub fn Trip.is_inside(self, unit: Unit) -> Bool { @stage is :inside(used, _) and used == unit }

pub fn Trip.is_seeking(self) -> Bool { @stage is :stranded | :travelling(_) | :queueing(_, _) }

pub fn Trip.is_over(self) -> Bool { @stage is :served(_) | :gave_up }

// Only someone who's travelling is on a path, and nobody waits past their patience.
pub spec fn Trip.fits_its_stage(self) -> Bool {
  (@traveller.leg is none or @stage is :travelling(_))
    and (@waited < patience or @stage == :gave_up)
}

// Spends one tick moving or waiting. Going in and coming out are visitors.stet's business.
pub fn Trip.advance(edit self, now: Int, choices: Choices) {
  claim every unit: Unit { @is_inside(unit) == old @is_inside(unit) }
  claim if old @fits_its_stage() {
    @fits_its_stage() and not @traveller.is_straying(choices.network.open)
  }

  match @stage {
    :travelling(_) => @traveller.roll(wheelchair_speed)
    :stranded | :queueing(_, _) => @waited += 1
    else => return
  }

  if @waited >= patience { @stage = :gave_up } else { @steer(now, choices) }
}

// People stick with their unit for as long as it's open and they can get to it.
pub fn Trip.steer(edit self, now: Int, choices: Choices) {
  if @traveller.leg is not none { return }
  if @stage is :queueing(unit, _) and choices.open.has(unit) { return }
  goal = @choose(choices) else {
    @stage = :stranded
    return
  }

  @head_for(goal, now, choices.network)
}

// Leaves the back of a queue, if another unit is clearly the better bet. `turn` is 1 for someone
// who could go straight in.
pub fn Trip.reconsider_queue(edit self, now: Int, turn: Int, choices: Choices) {
  claim every unit: Unit { @is_inside(unit) == old @is_inside(unit) }

  :queueing(unit, _) = @stage else return
  (other, effort) = @efforts(choices).min_by(((_, effort)) => effort) else return
  if effort + worth_moving_for < metres_per_person_ahead * turn {
    @head_for(other, now, choices.network)
  }
}

fn Trip.head_for(edit self, goal: Unit, now: Int, network: Network) {
  if @traveller.set_out(network, goal.place) is some(path) {
    @route.push(path)
    @stage = :travelling(goal)
  } else {
    @stage = :queueing(goal, now)
  }
}

fn Trip.choose(self, choices: Choices) -> Unit? {
  efforts = @efforts(choices)
  if efforts.any(((unit, _)) => @unit() == unit) { return @unit() }
  efforts.min_by(((_, effort)) => effort).map(((unit, _)) => unit)
}

// Each open unit that can be reached, with its distance and its queue added up as metres.
fn Trip.efforts(self, choices: Choices) -> List<(Unit, Int)> {
  choices.open.filter_map(unit => {
    metres = try choices.network.distance(@traveller.place, unit.place)
    some((unit, metres + metres_per_person_ahead * choices.ahead[Int(unit)]))
  })
}
