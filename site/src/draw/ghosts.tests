import random
import ../helpers { coached_history }
import ../rules/control { Control, Steering }
import ../rules/pavement { Pavement }

test "the net under a ghost lies at the height of the ghost's own pavement" {
  height = each(0.0, 2.0)
  ghost = Run(Frozen.of(Pavement.laid(1970, _ => height, _ => 0.0)))
  points = old_ground(ghost, Vector(10.0, 10.0)).flat_map(thread => thread)
  middle = points.sum(point => point.y) / F64(points.size)
  expect (middle - (6.6 - 1.05 * height)).abs() < 0.001
}

// Returns the middle of each tag that shows at all.
fn tags_at(ghosts: [Frozen<Run>], time: F64) -> List<Vector> {
  ghosts.filter(ghost => presence_of(ghost, time) > 0.0).map(ghost => tag_center(ghost, time))
}

// A tag is 1.24 m by 0.52 m.
fn are_apart(tags: [Vector]) -> Bool {
  tags.all(a => tags.count(b => (a.x - b.x).abs() < 1.24 and (a.y - b.y).abs() < 0.52) == 1)
}

test "nine seconds in, a pack of eleven ghosts has some tags, and none overlap" {
  tags = tags_at(coached_history(11).runs, 9.0)
  expect tags.size >= 2 and are_apart(tags)
}

// A frame may fall between two ticks, so this looks every 7 ms, from the countdown to the end.
fn expect_readable_tags(ghosts: [Frozen<Run>]) {
  longest = ghosts.map(ghost => ghost.ticks()).max() else 0
  for moment in -1..(longest + 90) * 5 / 2 {
    expect are_apart(tags_at(ghosts, 0.007 * F64(moment)))
  }
}

test "the tags of whole runs never overlap" {
  expect_readable_tags(coached_history(each(2, 11)).runs)
}

// Each ghost follows the coach for a while, and then carves, crashes and stalls until it gives up.
test "tags never overlap, wherever the ghosts go" {
  coached = coached_history(11).runs
  var rng = random.new(1)
  for _ in 0..20 {
    var ghosts = List<Frozen<Run>>()
    for run in coached {
      var controls: List<Control> = copy run.controls[..rng.below(600)]
      for _ in 0..rng.below(30) {
        steering = Steering.all[rng.below(3)]
        controls.grow_by(rng.below(60), Control { steering, is_crouching: rng.below(2) == 0 })
      }

      ghosts.push(Frozen.of(Run.replayed(run.ground, controls)))
    }

    expect_readable_tags(ghosts)
  }
}
