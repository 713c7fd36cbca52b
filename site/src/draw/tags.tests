import random
import ../rules/samples { coached_history }
import ../rules/control { Control, Steering }

// Returns the middle of each tag that shows at all.
fn tags_at(ghosts: [Ghost], time: F64) -> List<Vector> {
  ghosts.filter(ghost => ghost.tag_opacity(time) > 0.0).map(ghost => tag_center(ghost.run, time))
}

// A tag is 1.24 m by 0.52 m.
fn are_apart(tags: [Vector]) -> Bool {
  tags.all(a => tags.count(b => (a.x - b.x).abs() < 1.24 and (a.y - b.y).abs() < 0.52) == 1)
}

test "nine seconds in, a pack of eleven ghosts has some tags, and none overlap" {
  tags = tags_at(tagged(coached_history(11).runs), 9.0)
  expect tags.size >= 2 and are_apart(tags)
}

// A frame may fall between two ticks, so this looks every 7 ms, from the countdown to the end.
fn expect_readable_tags(runs: [Frozen<Run>]) {
  ghosts = tagged(runs)
  expect ghosts.map(ghost => ghost.run.year()) == runs.map(run => run.year())
  longest = runs.map(run => run.ticks()).max() else 0
  times = List.filled_by((longest + 90) * 5 / 2, moment => 0.007 * F64(moment - 1))
  for time in times { expect are_apart(tags_at(ghosts, time)) }
  for ghost in ghosts { expect_no_flicker(ghost, times) }
}

// A tag fades, and once it has come it stays for two seconds, or once it has gone for one.
fn expect_no_flicker(ghost: Ghost, times: [F64]) {
  var changed_at = -10.0
  for i in 1..times.size {
    (before, after) = (ghost.tag_opacity(times[i - 1]), ghost.tag_opacity(times[i]))
    expect (after - before).abs() < 0.04
    if (before > 0.0) == (after > 0.0) { continue }
    expect times[i] - changed_at > (if before > 0.0 { 1.95 } else { 0.95 })
    changed_at = times[i]
  }
}

test "the tags of whole runs never overlap or flicker" {
  expect_readable_tags(coached_history(each(2, 11)).runs)
}

// Each ghost follows the coach for a while, and then carves, crashes and stalls until it gives up.
test "tags never overlap or flicker, wherever the ghosts go" {
  coached = coached_history(11).runs
  var rng = random.new(1)
  for _ in 0..20 {
    var ghosts = List<Frozen<Run>>()
    for run in coached {
      var controls: List<Control> = copy run.controls[..rng.below(600)]
      for _ in 0..rng.below(30) {
        steering = Steering.all[rng.below(3)]
        controls.grow_by(rng.below(60), Control { steering, is_crouching: rng.below(2) == 0 })
      }

      ghosts.push(Frozen.of(Run.replayed(run.ground, controls)))
    }

    expect_readable_tags(ghosts)
  }
}

test "the latest ghost always wears its tag, and an earlier one does once it has room" {
  [slow, quick] =
    tagged([coached_history(1).runs[0], coached_history(7).runs[6]]) else panic("there are two")
  for second in 1..=25 { expect quick.tag_opacity(F64(second)) == 1.0 }
  expect slow.tag_opacity(1.0) == 0.0
  for second in 10..=31 { expect slow.tag_opacity(F64(second)) == 1.0 }
}
