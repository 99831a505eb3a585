import ../rules/ground { dry_network }
import ../rules/site { Path }

// People set out from these areas at tick 0, and each takes ten ticks inside.
fn setting_out(areas: [Area], network: Network, open: [Unit]) -> Visitors {
  var visitors = Visitors()
  for area in areas { visitors.add(area, 10, 1.0, 0, network, open) }
  visitors
}

fn run(edit visitors: Visitors, from: Int, to: Int, network: Network, open: [Unit]) {
  for now in from..=to {
    _ = visitors.let_out(now)
    visitors.advance(now, network, open)
    visitors.let_in(now, open)
  }
}

test "people at one unit take turns, and only their time in the queue is a wait" {
  open = [Unit.hilltop]
  var visitors = setting_out([Area.big_top, :big_top, :woodland], dry_network(), open)
  run(edit visitors, 1, 10, dry_network(), open)
  expect visitors.is_occupied(:hilltop) and visitors.queue_length(:hilltop) == 2
  run(edit visitors, 11, 40, dry_network(), open)

  // Two arrive at tick 6 and one at tick 9, and they go in at ticks 6, 16 and 26.
  expect visitors.finished.map(trip => (trip.metres(), trip.waited))
    == [(65, 0), (65, 10), (100, 17)]
}

test "a crowd spreads to a unit that's further off" {
  visitors = setting_out([Area.big_top, :big_top, :big_top], dry_network(), Unit.all)
  expect visitors.active.filter_map(trip => trip.unit()) == [Unit.hilltop, :hilltop, :stage_right]
}

test "someone whose unit closes goes on to another, and the whole way counts" {
  var visitors = setting_out([Area.big_top], dry_network(), Unit.all)
  run(edit visitors, 1, 40, dry_network(), [Unit.cider_bar])
  expect visitors.finished[0].route == [Path.circus_walk, :hill_ride, :wood_road]
  expect visitors.finished[0].stage == :served(:cider_bar)
}

test "someone with no route waits, and sets out when there is one" {
  var visitors = setting_out([Area.woodland], Network([]), Unit.all)
  run(edit visitors, 1, 19, Network([]), Unit.all)
  expect visitors.active[0].stage == :stranded
  run(edit visitors, 20, 60, dry_network(), Unit.all)
  expect visitors.finished[0].waited == 20 and visitors.finished[0].stage == :served(:glade)
}

test "someone gives up after waiting for forty minutes" {
  var visitors = setting_out([Area.woodland], dry_network(), [])
  run(edit visitors, 1, 159, dry_network(), [])
  expect visitors.finished.is_empty()
  run(edit visitors, 160, 160, dry_network(), [])
  expect visitors.finished[0].stage == :gave_up and visitors.active.is_empty()
}

test "the back of a long queue moves to a unit that has just opened" {
  var visitors = setting_out([Area.front_gate; 9], dry_network(), [Unit.welfare])
  run(edit visitors, 1, 6, dry_network(), [Unit.welfare])
  expect visitors.queue_length(:welfare) == 8

  // The Market is 125 m away. With nine at Welfare, that saves 280 m, then 190 m, and then too
  // little.
  run(edit visitors, 7, 12, dry_network(), [Unit.welfare, :market])
  expect visitors.active.filter(trip => trip.unit() == :market).map(trip => trip.id) == [7, 8]
}

test "the first to reach a free unit goes in, however many are coming behind" {
  var visitors = setting_out([Area.front_gate], dry_network(), [Unit.welfare])
  for _ in 0..6 {
    visitors.add(:main_stage, 10, 1.0, 0, dry_network(), [Unit.welfare])
  }

  run(edit visitors, 1, 5, dry_network(), [Unit.welfare, :market])
  expect visitors.active[0].is_inside(:welfare)
}

type Few = Int where 0 <= it <= 15

test "nobody leaves an open unit, unless those who are really ahead outweigh the way to another" (
  groups: [(Area, Few); 3],
  first: Unit,
  others_open_at: Few,
) {
  network = dry_network()
  areas = groups.flat_map(((area, size)) => List.filled(size, area))
  var visitors = setting_out(areas, network, [first])
  for now in 1..=60 {
    before = copy visitors.active
    open = Unit.all.filter(unit => unit == first or now >= others_open_at)
    run(edit visitors, now, now, network, open)
    for was in before {
      left = was.unit() else continue
      next = visitors.active.first_where(trip => trip.id == was.id)?.unit() else continue
      if next == left { continue }
      ahead =
        visitors.active.count(trip => trip.unit() == left and trip.traveller.is_at(left.place))
      expect network.distance(left.place, next.place) is some(metres) and metres < 45 * ahead
    }
  }
}

test "someone who has just come out is ahead of nobody" {
  var visitors = setting_out([Area.front_gate], dry_network(), [Unit.welfare])
  run(edit visitors, 1, 14, dry_network(), [Unit.welfare])
  visitors.add(:front_gate, 10, 1.0, 14, Network([]), Unit.all)
  run(edit visitors, 15, 15, dry_network(), Unit.all)
  expect visitors.active.map(trip => trip.unit()) == [some(Unit.welfare)]
}
