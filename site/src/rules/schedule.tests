import ./facts { Reliance }
import ./gauge { Gauge }
import ./ground { Ground, soaked }

// Facts in which the units that are listed are this full, and the rest are empty.
pub fn facts_with(take ground: Ground, percents: [(Unit, Int)]) -> Facts {
  var facts = Facts { ground, gauges: [Gauge(0); Unit.all.size], working: Unit.all }
  for (unit, percent) in percents {
    facts.gauges[Int(unit)] = Gauge(percent * 1500)
    if percent == 100 { facts.working = without(facts.working, unit) }
  }

  facts
}

fn order(facts: Facts) -> List<(Unit, Int?)> {
  schedule(facts, :yard).map(call => (call.unit, call.fallback))
}

test "the longest fallback goes first, even ahead of a fuller tank" {
  facts =
    facts_with(Ground.dry(), [(Unit.market, 95), (:hilltop, 60), (:glade, 70), (:welfare, 59)])
  expect order(facts) == [(Unit.hilltop, some(120)), (:glade, some(100)), (:market, some(60))]
}

test "the fuller tank breaks a tie" {
  facts = facts_with(Ground.dry(), [(Unit.kitchens, 70), (:cider_bar, 80)])
  expect order(facts) == [(Unit.cider_bar, some(60)), (:kitchens, some(60))]
}

test "an area's last unit is held, and the full ones that would relieve it are scheduled" {
  facts = facts_with(Ground.dry(), [
    (Unit.welfare, 100),
    (:kitchens, 100),
    (:stage_left, 100),
    (:market, 90),
  ])
  expect standing(facts, :market, :yard) == :held
  expect schedule(facts, :yard).map(call => call.unit) == [Unit.stage_left, :welfare, :kitchens]
}

test "a full unit whose users have nowhere to go comes before all others" {
  // The mats let wheelchairs from the Main Stage reach Stage Right, and nothing else.
  var facts = facts_with(soaked(200), [(Unit.market, 99), (:stage_right, 100)])
  facts.ground.lay_mats(:right_field)
  expect order(facts) == [(Unit.stage_right, none), (:market, some(60))]
}

test "a unit that the truck can't get to isn't scheduled" {
  facts = facts_with(soaked(300), [(Unit.glade, 80)])
  expect standing(facts, :glade, :yard) == :unreachable and order(facts).is_empty()
  expect call_for(facts, :glade).fallback == 0
}

test "a unit is held for those who can reach no other, however far off the other would be" {
  var facts = facts_with(soaked(200), [(Unit.glade, 80), (:camp_north, 100)])
  facts.seekers = [Place.glade, :camp_north, :camp_north, :woodland, :market]
  facts.ground.lay_mats(:brook_side)
  expect standing(facts, :glade, :glade) == :held
    and facts.anyone_relying_on(:glade) == Reliance.people(3)

  // From the Glade to the Cider Bar is 175 m.
  facts.ground.lay_mats(:badger_ride)
  expect standing(facts, :glade, :glade) == :scheduled and facts.anyone_relying_on(:glade) is none
}
