// Everyone who has set out for a toilet today, and the queues that they make.
import ../rules/site { Area, Path, Place, Unit }
import ../rules/routes { Network }
import ../rules/traveller { Traveller }
import ./trip { Choices, Trip }

pub type Visitors { pub readonly active: List<Trip> = [], pub readonly finished: List<Trip> = [] }
  // A unit takes one person at a time.
  claim every unit: Unit { @active.count(trip => trip.is_inside(unit)) <= 1 }
  claim every trip in @active { trip.fits_its_stage() }

pub fn Visitors.new() -> Visitors { Visitors {} }

pub fn Visitors.all(self) -> List<Trip> { @finished + @active }

pub fn Visitors.is_occupied(self, unit: Unit) -> Bool { @active.any(trip => trip.is_inside(unit)) }

// Whether everyone who has just started on a path has taken one of these.
pub spec fn Visitors.keep_to(self, open: [Path]) -> Bool {
  every trip in @active { not trip.traveller.is_straying(open) }
}

pub fn Visitors.queue_length(self, unit: Unit) -> Int { @queue_at(unit).size }

pub fn Visitors.stranded_at(self, place: Place) -> Int {
  @active.count(trip => trip.stage == :stranded and trip.traveller.place == place)
}

// Where each person is who's looking for a toilet. On a path, that's the end they're heading for.
pub fn Visitors.seekers(self) -> List<Place> {
  claim every place: Place {
    result.has(place) == any trip in @active {
      trip.stage is :travelling(_) | :queueing(_, _) | :stranded and trip.traveller.place == place
    }
  }

  @active.filter(trip => trip.is_seeking()).map(trip => trip.traveller.place)
}

fn Visitors.bound_for_each_unit(self) -> List<Int> {
  var counts = List.filled(Unit.all.size, 0)
  for trip in @active {
    if not trip.is_over() and trip.unit() is some(unit) { counts[Int(unit)] += 1 }
  }

  counts
}

pub fn Visitors.add(
  edit self,
  area: Area,
  stay: Int,
  use: F64,
  now: Int,
  network: Network,
  open: [Unit],
) {
  claim every unit: Unit { @is_occupied(unit) == old @is_occupied(unit) }
  claim if old @keep_to(network.open) { @keep_to(network.open) }

  id = @active.size + @finished.size
  var trip = Trip { id, area, began: now, stay, use, traveller: Traveller(area.place) }
  ahead = @bound_for_each_unit()
  trip.steer(now, Choices { network, open, ahead })
  @active.push(trip)
}

// Returns each unit that someone has just left, with how much they used it.
pub fn Visitors.let_out(edit self, now: Int) -> List<(Unit, F64)> {
  claim every unit: Unit {
    if @is_occupied(unit) { old @is_occupied(unit) }
  }

  claim every left in result { old @is_occupied(left.0) and not @is_occupied(left.0) }
  claim @seekers() == old @seekers()

  var uses = List<(Unit, F64)>()
  for edit trip in @active {
    if trip.stage is :inside(unit, until) and now >= until {
      uses.push((unit, trip.use))
      trip.stage = :served(unit)
    }
  }

  uses
}

pub fn Visitors.advance(edit self, now: Int, network: Network, open: [Unit]) {
  claim every unit: Unit { @is_occupied(unit) == old @is_occupied(unit) }
  claim @keep_to(network.open)

  ahead = @bound_for_each_unit()
  for at, edit trip in @active {
    invariant every other in @active { other.fits_its_stage() }
    invariant every unit: Unit { @is_occupied(unit) == old @is_occupied(unit) }
    invariant every moved in @active[..at] { not moved.traveller.is_straying(network.open) }

    trip.advance(now, Choices { network, open, ahead })
  }

  for unit in open {
    invariant every trip in @active { trip.fits_its_stage() }
    invariant every other: Unit { @is_occupied(other) == old @is_occupied(other) }
    invariant @keep_to(network.open)

    // People who are still on their way will join behind, so they don't count.
    turn = @queue_length(unit) + (if @is_occupied(unit) { 1 } else { 0 })
    edit last = @active[@queue_at(unit).last() else continue]
    last.reconsider_queue(now, turn, Choices { network, open, ahead })
  }

  @finished.append(@active.filter(trip => trip.is_over()))
  @active.retain(trip => not trip.is_over())
}

// Each open unit that's free takes whoever has been in its queue longest.
pub fn Visitors.let_in(edit self, now: Int, open: [Unit]) {
  claim every unit: Unit {
    if @is_occupied(unit) { old @is_occupied(unit) or open.has(unit) }
  }

  claim @active.map(trip => trip.traveller) == old @active.map(trip => trip.traveller)

  for unit in open {
    if @is_occupied(unit) { continue }
    edit trip = @active[@queue_at(unit).first() else continue]
    trip.stage = :inside(unit, now + trip.stay)
  }
}

// The positions in `active` of those who are queueing at a unit, from the front to the back.
fn Visitors.queue_at(self, unit: Unit) -> List<Int> {
  var queue = List<(Int, Int)>()
  for at, trip in @active {
    if trip.stage is :queueing(wanted, since) and wanted == unit { queue.push((since, at)) }
  }

  queue.sorted().map(((_, at)) => at)
}
