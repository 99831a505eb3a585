test "each path is as long as the map draws it, to the nearest five metres" {
  for path in Path.all {
    (across, down) = (path.to.x - path.from.x, path.to.y - path.from.y)
    drawn = (across * across + down * down).sqrt() / 2.0
    expect (drawn - F64(path.metres)).abs() <= 2.5
  }
}

test "only grass and trails turn to mud" {
  for path in Path.all {
    expect (path.softness > 0) == (path.surface is :grass | :trail)
  }
}
