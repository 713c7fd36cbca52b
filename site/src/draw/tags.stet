// Plans when each ghost wears its year. Every line is known before the ghosts set off, so a tag can
// fade out before it would touch another, and stay away unless it has room for a good while.
import ../rules/curves { ease }
import ../rules/rider { ticks_per_second }
import ../rules/run { Run, seconds }
import ../rules/vector { Vector }
import ./camera { on_ground }
import ./shapes { tag_size }

// These are in ticks.
const shortest_showing = 2 * ticks_per_second
const shortest_absence = ticks_per_second

const fade_seconds = 0.3

// Tags keep this many meters apart on each tick, which is more than they can close before the next.
const margin = 0.25

// The tag shows from one tick until just before the other.
type Showing { from: Int, to: Int }

pub type Ghost { pub readonly run: Frozen<Run>, showings: List<Showing> }

// Where two tags would meet, the later year keeps its own.
pub fn tagged(runs: [Frozen<Run>]) -> List<Ghost> {
  var ghosts = List<Ghost>(), tags_by_tick = List<List<Vector>>()
  for run in reverse runs {
    // A ghost takes a second to melt away after its run.
    track = List.filled_by(run.ticks() + ticks_per_second, tick => tag_center(run, seconds(tick)))
    while tags_by_tick.size < track.size { tags_by_tick.push([]) }
    showings = showings_within(List.filled_by(track.size, tick => {
      not tags_by_tick[tick].any(other => is_too_close(other, track[tick]))
    }))

    for showing in showings {
      for tick in showing.from..showing.to { tags_by_tick[tick].push(track[tick]) }
    }

    ghosts.insert(0, Ghost { run, showings })
  }

  ghosts
}

fn is_too_close(a: Vector, b: Vector) -> Bool {
  (a.x - b.x).abs() < tag_size.x + margin and (a.y - b.y).abs() < tag_size.y + margin
}

fn showings_within(has_room: [Bool]) -> List<Showing> {
  var showings = List<Showing>(), from = 0
  while from < has_room.size {
    ticks = has_room[from..].find(false) else (has_room.size - from)
    if ticks >= shortest_showing {
      showings.push(Showing { from, to: from + ticks })
      from += ticks + shortest_absence
    } else {
      from += ticks + 1
    }
  }

  showings
}

pub fn tag_center(run: Run, time: F64) -> Vector {
  on_ground(run.pose_after(time).place, run.ground) - Vector(0.0, 2.9)
}

pub fn Ghost.tag_opacity(self, time: F64) -> F64 {
  @showings.sum(showing => {
    ease(min(time - seconds(showing.from), seconds(showing.to - 1) - time), 0.0, fade_seconds)
  })
}
