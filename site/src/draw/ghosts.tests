import ../helpers { coached_history }
import ../rules/pavement { Pavement }

test "the net under a ghost lies at the height of the ghost's own pavement" {
  height = each(0.0, 2.0)
  ghost = Run(Frozen.of(Pavement.laid(1970, _ => height, _ => 0.0)))
  points = old_ground(ghost, Vector(10.0, 10.0)).flat_map(thread => thread)
  middle = points.sum(point => point.y) / F64(points.size)
  expect (middle - (6.6 - 1.05 * height)).abs() < 0.001
}

// Returns the middle of each tag that shows at all.
fn tags_at(ghosts: [Frozen<Run>], time: F64) -> List<Vector> {
  ghosts.filter(ghost => presence_of(ghost, time) > 0.0).map(ghost => tag_center(ghost, time))
}

// A tag is 1.24 m by 0.52 m.
fn are_apart(tags: [Vector]) -> Bool {
  tags.all(a => tags.count(b => (a.x - b.x).abs() < 1.24 and (a.y - b.y).abs() < 0.52) == 1)
}

test "nine seconds in, a pack of eleven ghosts has some tags, and none overlap" {
  tags = tags_at(coached_history(11).runs, 9.0)
  expect tags.size >= 2 and are_apart(tags)
}
