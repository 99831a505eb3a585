// Which areas the coming rain will leave with no toilet within easy reach, and when.
import ./cover { cover, has_one_near }
import ./dispatch { Dispatch, servicing_strands_no_area }
import ./ground { Ground, Rain }
import ./site { Area, Place, Unit }
import ./routes { distances_agree }

pub data Warning { key area: Area, ticks_left: Int }

fn is_covered(ground: Ground, area: Area, working: [Unit]) -> Bool {
  claim result == has_one_near(ground.network(:wheelchair), area, working)

  cover(ground.network(:wheelchair), area, working) == :near
}

// Whether an area will have a working unit within 150 m after this rain, or else won't.
spec fn will_be_covered(
  answer: Bool,
  ground: Ground,
  rains: [Rain],
  area: Area,
  working: [Unit],
) -> Bool {
  every later: Ground {
    if later.follows(ground, rains) {
      has_one_near(later.network(:wheelchair), area, working) == answer
    }
  }
}

proof fn one_future_tells_all(
  ahead: Ground,
  ground: Ground,
  rains: [Rain],
  area: Area,
  working: [Unit],
) {
  require ahead.follows(ground, rains)

  spec answer = has_one_near(ahead.network(:wheelchair), area, working)
  claim will_be_covered(answer, ground, rains, area, working)

  prove every later: Ground {
    if later.follows(ground, rains) {
      has_one_near(later.network(:wheelchair), area, working) == answer
    }
  } by {
    prove every to: Place {
      later.network(:wheelchair).distance(area.place, to)
        == ahead.network(:wheelchair).distance(area.place, to)
    } by {
      distances_agree(later.network(:wheelchair), ahead.network(:wheelchair), area.place, to)
    }
  }
}

// Whether these are the warnings for the first so many ticks of rain. Each comes true, and no area
// loses its cover sooner, or without one.
spec fn are_right(
  found: [Warning],
  ground: Ground,
  working: [Unit],
  rains: [Rain],
  most: Int,
) -> Bool {
  network = ground.network(:wheelchair)
  come_true = every warning in found {
    has_one_near(network, warning.area, working)
      and 1 <= warning.ticks_left <= most
      and will_be_covered(false, ground, rains[..warning.ticks_left], warning.area, working)
  }

  miss_nothing = every area: Area {
    every ticks in 1..=most {
      if has_one_near(network, area, working) and not is_warned_by(ticks, found, area) {
        will_be_covered(true, ground, rains[..ticks], area, working)
      }
    }
  }

  come_true and miss_nothing
}

spec fn is_warned_by(ticks: Int, found: [Warning], area: Area) -> Bool {
  any warning in found { warning.area == area and warning.ticks_left <= ticks }
}

// `rains` has the rain for each tick to come. The soonest warning is first.
pub fn warnings(ground: Ground, working: [Unit], rains: [Rain]) -> List<Warning> {
  claim are_right(result, ground, working, rains, rains.size)

  var ahead = copy ground, found = List<Warning>()
  var covered = Area.all.filter(area => is_covered(ground, area, working))
  for at, rain in rains {
    invariant ahead.follows(ground, rains[..at]) and are_right(found, ground, working, rains, at)
    invariant every area: Area {
      covered.has(area)
        == (has_one_near(ground.network(:wheelchair), area, working)
          and not is_warned_by(at, found, area))
    }

    ahead.weather(rain)
    prove ahead.follows(ground, rains[..at + 1])
    prove every area: Area {
      will_be_covered(
        has_one_near(ahead.network(:wheelchair), area, working),
        ground,
        rains[..at + 1],
        area,
        working,
      )
    } by {
      one_future_tells_all(ahead, ground, rains[..at + 1], area, working)
    }

    lost = covered.filter(area => not is_covered(ahead, area, working))
    spec earlier = found
    found.append(lost.map(area => Warning { area, ticks_left: at + 1 }))
    prove every i, area in lost {
      found[earlier.size + i] == Warning { area, ticks_left: at + 1 }
    }

    prove every area: Area {
      is_warned_by(at + 1, found, area) == (is_warned_by(at, earlier, area) or lost.has(area))
    }

    prove every area: Area {
      every ticks in 1..=at {
        is_warned_by(ticks, found, area) == is_warned_by(ticks, earlier, area)
      }
    }

    covered.retain(area => not lost.has(area))
  }

  found
}

// Outside an emergency, while the mats and the working units stay as they are, an unflagged area
// has a flag when its warning said, and has none sooner or without one.
pub proof fn flags_come_when_warned(
  now: Dispatch,
  later: Dispatch,
  rains: [Rain],
  ticks: Int,
  area: Area,
) {
  require 1 <= ticks <= rains.size and later.facts.ground.follows(now.facts.ground, rains[..ticks])
  require later.facts.working == now.facts.working and not later.is_emergency()
  require now.cover(area) == :near

  spec found = warnings(now.facts.ground, now.facts.working, rains)
  claim if found.has(Warning { area, ticks_left: ticks }) { later.cover(area) != :near }
  claim if later.cover(area) != :near { is_warned_by(ticks, found, area) }

  servicing_strands_no_area(later, area)
}
