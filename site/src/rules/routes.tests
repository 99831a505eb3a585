test "a route takes the shortest open way" {
  network = Network(Path.all)
  expect network.route(:woodland, :cider_bar) == [Path.fern_steps, Path.wood_road]
  expect network.distance(:woodland, :cider_bar) == 65 + 80
}

test "a route goes round a path that isn't open" {
  network = Network(Path.all.filter(path => path != :fern_steps))
  expect network.route(:woodland, :cider_bar) == [Path.pine_trail, :circus_walk, :terrace_steps]
  expect network.distance(:woodland, :cider_bar) == 100 + 65 + 65
}

test "with no open paths, a place reaches only itself" {
  network = Network([])
  expect network.distance(:yard, :yard) == 0 and network.route(:yard, :yard)?.size == 0
  expect network.distance(:yard, :market) is none and network.route(:yard, :market) is none
}

test "a distance is the same in both directions" (closed: List<Path>, from: Place, to: Place) {
  network = Network(Path.all.filter(path => not closed.has(path)))
  expect network.distance(from, to) == network.distance(to, from)
}
