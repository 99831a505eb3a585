import random
import ../rules/ground { Ground, dry_network, soaked }

// A truck, the console and the tanks, with no visitors and no weather unless a test brings some.
data Round { truck: Truck, dispatch: Dispatch, tanks: Tanks }

fn Round.new(take ground: Ground) -> Round {
  var rng = random.new(1), tanks = Tanks(edit rng)
  for unit in Unit.all { tanks.fill(unit, 99.0) }
  Round { truck: Truck(), dispatch: Dispatch(ground, tanks.levels), tanks }
}

fn Round.work(edit self) { @truck.work(edit @dispatch, edit @tanks, Visitors()) }

fn Round.activity(self) -> Activity { @truck.activity(@dispatch) }

test "the truck unloads when it has no room for another tank, and then finishes its round" {
  var round = Round(Ground.dry())
  while round.activity() != :returning { round.work() }
  expect round.truck.load == 750_000 and round.tanks.levels.count(level => level == 0) == 5
  for _ in 0..500 { round.work() }
  expect round.tanks.levels.all(level => level == 0)
}

test "the truck gives up a visit when mud closes the way" {
  // Tent Row is the last way to the Glade, and closes to the truck on the 117th tick of this rain.
  var round = Round(soaked(116))
  expect round.dispatch.redirect(:glade, :emergency)
  round.work()
  expect round.activity() == :driving(:glade)
  round.dispatch.weather(10)
  round.work()
  expect round.dispatch.visit?.unit != :glade
}

test "a full truck that's cut off from the yard is stuck until there are mats" {
  var round = Round(soaked(300))
  round.truck = Truck { traveller: Traveller(:glade), load: truck_size }
  round.work()
  expect round.activity() == :stuck
  round.dispatch.lay_mats([:badger_ride])
  expect round.activity() == :returning
}

test "the truck waits for whoever is inside" {
  var round = Round(Ground.dry()), visitors = Visitors()
  network = dry_network()
  visitors.add(:front_gate, 99, 1.0, 0, network, [Unit.market])
  for now in 1..=6 { visitors.advance(now, network, [Unit.market]) }
  visitors.let_in(6, [Unit.market])
  expect round.dispatch.redirect(:market, :routine)
  for _ in 0..20 {
    round.truck.work(edit round.dispatch, edit round.tanks, visitors)
  }

  expect round.activity() == :at_the_door(:market)
}

test "a truck that mud has cut off from the yard takes the calls that it can still get to" {
  var round = Round(soaked(300))
  round.truck = Truck { traveller: Traveller(:glade) }
  round.work()
  expect round.activity() == :pumping(:glade)
}
