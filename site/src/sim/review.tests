import ../rules/site { Path }
import ../rules/traveller { Traveller }
import ./trip { Stage }

fn trip(id: Int, stage: Stage, route: List<Path>, waited: Int) -> Trip {
  Trip {
    id,
    area: :big_top,
    began: 0,
    stay: 1,
    use: 1.0,
    traveller: Traveller(:big_top),
    stage,
    route,
    waited,
  }
}

fn sample() -> List<Trip> {
  [
    trip(0, :served(:hilltop), [:circus_walk], 8),
    trip(1, :served(:stage_right), [:mill_meadow, :mill_lane], 0),
    trip(2, :gave_up, [], 160),
    trip(3, :queueing(:hilltop, 0), [:circus_walk], 30),
  ]
}

test "the worst come first, the earlier breaks a tie, and those with no hardship are left out" {
  expect worst(sample(), :journey, 9).map(it => it.id) == [1, 0, 3]
  expect worst(sample(), :wait, 2).map(it => it.id) == [2, 3]
  expect worst([], :wait, 5).is_empty()
}

test "the tally counts people who are still waiting in its waits, but not as served" {
  expect tally(sample())
    == Tally { served: 2, gave_up: 1, longest_journey: 120, longest_wait: 160, average_wait: 50 }
  expect tally([]).average_wait == 0
}
