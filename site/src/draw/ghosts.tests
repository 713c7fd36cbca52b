import ../rules/pavement { Pavement }

test "the net under a ghost lies at the height of the ghost's own pavement" {
  height = each(0.0, 2.0)
  ghost = Run(Frozen.of(Pavement.laid(1970, _ => height, _ => 0.0)))
  points = old_ground(ghost, Vector(10.0, 10.0)).flat_map(thread => thread)
  middle = points.sum(point => point.y) / F64(points.size)
  expect (middle - (6.6 - 1.05 * height)).abs() < 0.001
}
