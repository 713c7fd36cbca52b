// One run through the gates. It keeps its pavement and its every pose, so that once it's over it
// can serve as a ghost.
import ./control { Control }
import ./pavement { Pavement }
import ./plaza { gate_radius, gates }
import ./rider { Rider, earned_its_distance, earned_its_speed, ticks_per_second }
import ./vector { Vector }

pub const time_limit = 120 * ticks_per_second

// `splits` has the tick at which each gate was reached.
pub type Run {
  pub readonly ground: Frozen<Pavement>,
  pub readonly controls: List<Control> = [],
  pub readonly poses: List<Rider>,
  pub readonly splits: List<Size> = [],
}
  claim @poses.size == @controls.size + 1 and @controls.size <= time_limit
  // A run starts from rest, and each pose follows from the one before on this run's own pavement.
  claim @poses[0].energy == 0 and identical(@poses[0].place, plaza.start)
  claim identical(@poses[0], Rider { place: plaza.start, heading: plaza.start_heading })
  claim every tick, control in @controls {
    identical(@poses[tick + 1], @poses[tick].after_tick(control, @ground))
  }
  claim every tick in 0..@controls.size {
    earned_its_speed(@poses[tick], @poses[tick + 1], @ground)
  }
  claim every tick in 0..@controls.size {
    earned_its_distance(@poses[tick], @poses[tick + 1], @ground)
  }
  // A gate counts only if the skater was in it, and after the one before.
  claim @splits.size <= gates.size
  claim every gate, tick in @splits {
    tick < @poses.size and is_in_gate(@poses[tick].place, gates[gate])
  }
  claim every gate in 1..@splits.size { @splits[gate - 1] < @splits[gate] }
  claim every tick in @splits { tick > 0 }
  // No skater was in their next gate without its counting.
  claim every gate in 0..min(@splits.size + 1, gates.size) {
    every tick in 1..@poses.size {
      if (gate == 0 or @splits[gate - 1] < tick)
          and (gate == @splits.size or tick < @splits[gate]) {
        not is_in_gate(@poses[tick].place, gates[gate])
      }
    }
  }
  // The clock stops at the last gate.
  claim if @splits.size == gates.size { @splits[gates.size - 1] == @controls.size }

fn is_in_gate(place: Vector, gate: Vector) -> Bool {
  // A gate reaches 2.2 m from its middle.
  spec east = gate.x - place.x
  spec south = gate.y - place.y
  claim if east.abs() <= 1000.0 and south.abs() <= 1000.0 {
    if result {
      east * east + south * south <= 4.840001
    } else {
      east * east + south * south >= 4.839999
    }
  }

  place.distance_to(gate) <= gate_radius
}

pub fn Run.new(ground: Frozen<Pavement>) -> Run {
  claim result.ground == ground and result.controls.is_empty()

  Run { ground, poses: [Rider { place: plaza.start, heading: plaza.start_heading }] }
}

// The run took these controls in order, and left out only those that came after it was over.
pub spec fn Run.follows(self, controls: [Control]) -> Bool {
  @controls.size <= controls.size
    and @controls == controls[..@controls.size]
    and (@is_over() or @controls.size == controls.size)
}

pub fn Run.replayed(ground: Frozen<Pavement>, controls: [Control]) -> Run {
  claim result.ground == ground and result.follows(controls)

  var run = Run(ground)
  for tick, control in controls {
    // The run has taken the controls so far, or as many of them as it lasted for.
    invariant run.controls.size <= tick and run.controls == controls[..run.controls.size]
    invariant run.is_over() or run.controls.size == tick

    run.advance(control)
  }

  run
}

// Returns the run as it was when it reached a gate, ready to go on another way.
pub fn Run.up_to_gate(self, gate: Size) -> Run {
  require gate <= @splits.size
  spec arrival = ([0] + @splits)[gate]
  claim result.ground == @ground and result.splits == @splits[..gate]
  claim result.ticks() == arrival and result.controls == @controls[..arrival]
  claim identical(result.rider(), @poses[arrival])

  tick = @tick_at_gate(gate)
  Run {
    ground: @ground,
    controls: @controls[..tick],
    poses: @poses[..tick + 1],
    splits: @splits[..gate],
  }
}

// Gates have the numbers that the player sees, and gate 0 is the start.
pub fn Run.tick_at_gate(self, gate: Size) -> Size {
  if gate == 0 { 0 } else { @splits[gate - 1] }
}

// A run that's over stays as it is.
pub fn Run.advance(edit self, control: Control) {
  claim @ground == old @ground
  claim if old @is_over() {
    identical(self, old self)
  } else {
    @controls == old @controls + [control]
  }

  // The next gate counts as soon as the skater is inside it.
  claim if not old @is_over() {
    reached = is_in_gate(@rider().place, gates[old @splits.size])
    @splits == (if reached { old @splits + [@ticks()] } else { old @splits })
  }

  if @is_over() { return }
  rider = @rider().after_tick(control, @ground)
  if is_in_gate(rider.place, gates[@splits.size]) { @splits.push(@poses.size) }
  @controls.push(control)
  @poses.push(rider)
}

// For as long as two runs on one pavement take the same controls, they're in the same poses.
proof fn same_poses(a: Run, b: Run, ticks: Size) {
  require a.ground == b.ground and ticks <= a.ticks() and ticks <= b.ticks()
  require a.controls[..ticks] == b.controls[..ticks]
  claim every tick in 0..=ticks { identical(a.poses[tick], b.poses[tick]) }

  if ticks > 0 { same_poses(a, b, ticks - 1) }
}

// They reach the same gates on the same ticks, too.
pub proof fn same_splits(a: Run, b: Run, ticks: Size, count: Size) {
  require a.ground == b.ground and ticks <= a.ticks() and ticks <= b.ticks()
  require a.controls[..ticks] == b.controls[..ticks]
  require count <= a.splits.size and a.tick_at_gate(count) <= ticks
  claim count <= b.splits.size and every gate in 0..count { a.splits[gate] == b.splits[gate] }

  same_poses(a, b, ticks)
  if count > 0 { same_splits(a, b, ticks, count - 1) }
}

// Going on from a gate just as the ghost did ties it, so that neither run beats the other.
pub proof fn doing_as_the_ghost_did_ties(ghost: Run, gate: Size, attempt: Run) {
  require gate <= ghost.splits.size and attempt.ground == ghost.ground
  require attempt.follows(
    ghost.up_to_gate(gate).controls + ghost.controls[ghost.tick_at_gate(gate)..]
  )
  claim attempt.splits == ghost.splits and attempt.ticks() == ghost.ticks()
  claim not attempt.beats(ghost) and not ghost.beats(attempt)

  same_splits(attempt, ghost, attempt.ticks(), attempt.splits.size)
  same_splits(ghost, attempt, ghost.ticks(), ghost.splits.size)
}

// A rematch is judged and saved by its controls alone, and those give back the run that was skated,
// even one that began at a gate.
pub proof fn replays_as_skated(run: Run, again: Run) {
  // This is what `Run.replayed` promises.
  require again.ground == run.ground and again.follows(run.controls)
  claim again.splits == run.splits and identical(again.poses, run.poses)

  same_splits(again, run, again.ticks(), again.splits.size)
  same_poses(run, again, run.ticks())
}

pub fn Run.year(self) -> Int { @ground.year }
pub fn Run.ticks(self) -> Size { @controls.size }
pub fn Run.rider(self) -> Rider { @poses[@ticks()] }
pub fn Run.next_gate(self) -> Vector? { gates.get(@splits.size) }
pub fn Run.is_complete(self) -> Bool { @splits.size == gates.size }
pub fn Run.is_over(self) -> Bool { @is_complete() or @ticks() == time_limit }

pub fn Run.beats(self, other: Run) -> Bool {
  @splits.size > other.splits.size or (@is_complete() and @ticks() < other.ticks())
}

// Before its start and after its end, a run stands still.
pub fn Run.pose_at(self, tick: Int) -> Rider { @poses[tick.clamp(0, @ticks())] }
pub fn Run.gates_reached_by(self, tick: Int) -> Int { @splits.count(split => split <= tick) }

// Frames fall between ticks, so this puts the skater between two poses.
pub fn Run.pose_after(self, time: F64) -> Rider {
  tick = tick_at(time)
  (before, after) = (@pose_at(tick), @pose_at(tick + 1))
  share = (time - seconds(tick)) * F64(ticks_per_second)
  Rider { ..before, place: before.place + (after.place - before.place) * share }
}

pub fn Run.top_speed(self) -> F64 { (@poses.max_by(pose => pose.energy) else @rider()).speed() }

pub fn Run.distance(self) -> F64 {
  var meters = 0.0
  for tick in 0..@ticks() {
    meters += @poses[tick].place.distance_to(@poses[tick + 1].place)
  }

  meters
}

// A skater has stalled once they've been slower than a walk for two seconds.
pub fn Run.has_stalled(self) -> Bool {
  since = @ticks() - 2 * ticks_per_second
  since > 0 and @poses[since..].all(pose => pose.speed() < 1.4)
}

pub fn seconds(ticks: Int) -> F64 { F64(ticks) / F64(ticks_per_second) }

pub fn tick_at(time: F64) -> Int {
  tick = (time * F64(ticks_per_second)).floor().to_int_clamped()

  // A tick's own time can round to just short of it, which shows if the clock is held there.
  if seconds(tick + 1) <= time { tick + 1 } else { tick }
}
