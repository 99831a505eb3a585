// Which areas the coming rain will leave with no toilet within easy reach, and when.
import ./cover { cover }
import ./ground { Ground, Rain }
import ./plan { Area, Unit }

pub data Warning { key area: Area, ticks_left: Int }

fn is_covered(ground: Ground, area: Area, working: [Unit]) -> Bool {
  cover(ground.network(:wheelchair), area, working) == :near
}

// `rains` has the rain for each tick to come. The soonest warning is first.
pub fn warnings(ground: Ground, working: [Unit], rains: [Rain]) -> List<Warning> {
  var ahead = copy ground, found = List<Warning>()
  var covered = Area.all.filter(area => is_covered(ground, area, working))
  for at, rain in rains {
    ahead.weather(rain)
    lost = covered.filter(area => not is_covered(ahead, area, working))
    found.append(lost.map(area => Warning { area, ticks_left: at + 1 }))
    covered.retain(area => not lost.has(area))
  }

  found
}
