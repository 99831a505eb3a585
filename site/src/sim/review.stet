// Finding the people who've had the worst of the day.
import ./trip { Trip }

pub type Hardship = journey | wait

// That's in metres for a journey, and in ticks for a wait.
pub fn Hardship.of(self, trip: Trip) -> Int {
  match self {
    :journey => trip.metres()
    :wait => trip.waited
  }
}

// The worst few trips, with the worst first. Those that aren't over count too, so that someone
// who's still waiting isn't missed.
pub fn worst(trips: [Trip], hardship: Hardship, count: Size) -> List<Trip> {
  ranked =
    trips.filter(trip => hardship.of(trip) > 0).sorted_by(trip => (-hardship.of(trip), trip.id))
  ranked[..min(count, ranked.size)]
}

pub data Tally {
  served: Int,
  gave_up: Int,
  longest_journey: Int,
  longest_wait: Int,
  average_wait: Int,
}

// The average is in ticks, and is over everyone who has set out.
pub fn tally(trips: [Trip]) -> Tally {
  Tally {
    served: trips.count(trip => trip.stage is :served(_)),
    gave_up: trips.count(trip => trip.stage == :gave_up),
    longest_journey: trips.map(trip => trip.metres()).max() else 0,
    longest_wait: trips.map(trip => trip.waited).max() else 0,
    average_wait: trips.sum(trip => trip.waited).ceil_div(max(1, trips.size)),
  }
}
