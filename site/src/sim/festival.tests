// How the parts of a day fit together. Orders, cleans, meddling and the audit have their own files.
import ../rules/facts { Reliance }
import ../rules/gauge { Level }
import ../rules/ground { dry_network, soaked }
import ../rules/schedule { standing }
import ./clock { at }
import ./diary { Event }
import ./review { tally }

// Each tick on which the log has this.
pub fn times_of(festival: Festival, event: Event) -> List<Int> {
  festival.diary.entries.filter(entry => entry.event == event).map(entry => entry.time)
}

test "on the opening day left alone, 682 are served, 70 give up, and the longest journey is 560 m" {
  var festival = Festival(:showers, 1)
  festival.run_until(closing_time)
  totals = tally(festival.visitors.all())
  expect (totals.served, totals.gave_up, totals.longest_journey) == (682, 70, 560)
}

test "the coordinator's choices don't change who comes, or when" {
  var left_alone = Festival(:washout, 5), managed = Festival(:washout, 5)
  managed.lay_mats([:pine_trail])
  _ = managed.send_truck(:glade, :routine)
  left_alone.run_until(at(17, 0))
  managed.run_until(at(17, 0))
  expect callers(left_alone) == callers(managed)
}

fn callers(festival: Festival) -> List<(Int, Area, Int)> {
  festival.visitors.all().sorted_by(trip => trip.id).map(trip => (trip.began, trip.area, trip.stay))
}

// A dry spell in which only the Glade is due. Mud has cut it off from every area and every other
// unit, but not from the truck. These people have just got there, and the first has gone in.
fn cut_off_at_the_glade(stays: [Int]) -> Festival {
  var festival = Festival(:fair, 1), dips: [Level; Unit.all.size] = [0; Unit.all.size]
  dry = dry_network()
  for stay in stays {
    festival.visitors.add(:woodland, stay, 1.0, 0, dry, [Unit.glade])
  }

  for _ in 0..6 { festival.visitors.advance(0, dry, [Unit.glade]) }
  festival.visitors.let_in(0, [Unit.glade])
  dips[Int(Unit.glade)] = 90_000
  festival.dispatch = Dispatch(soaked(116), dips)
  festival.dispatch.report_seekers(festival.visitors.seekers())
  festival.diary = Diary(festival.dispatch)
  festival
}

test "a unit is held for its last person until they've gone in, and is shut when they come out" {
  var festival = cut_off_at_the_glade([10, 20])
  festival.run_until(9)
  expect standing(festival.dispatch.facts, :glade, :yard) == :held
    and festival.dispatch.visit is none
  expect festival.dispatch.facts.anyone_relying_on(:glade) == Reliance.people(1)
  festival.tick()
  expect standing(festival.dispatch.facts, :glade, :yard) == :scheduled
  festival.run_until(29)
  expect festival.truck.activity(festival.dispatch) == :at_the_door(:glade)
  festival.tick()
  expect festival.dispatch.is_pumping(:glade)
}

test "a visit that's called off for someone is logged, though they go in on the same tick" {
  // Brook Side is the last way out of the Glade, and the washout's first rain closes it.
  var festival = cut_off_at_the_glade([at(14, 5) + 1, 20])
  festival.forecast = :washout
  festival.now = at(14, 5)
  var ground = soaked(99)
  ground.weather(9)
  festival.dispatch = Dispatch(ground, [0; Unit.all.size])
  festival.dispatch.report_seekers(festival.visitors.seekers())
  expect festival.send_truck(:glade, :routine)
  logged = festival.diary.entries.size
  festival.tick()
  expect festival.visitors.queue_length(:glade) == 0
  expect festival.diary.entries[logged].event == :called_off(:glade, :people(1))
}
