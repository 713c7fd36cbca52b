import ./coach

test "the same controls retrace a run on its own pavement, and stray on a later one" {
  young = Frozen.of(plaza.first_pavement(1))
  original = coach.skate(young)
  expect Run.replayed(young, original.controls).poses == original.poses
  strayed = Run.replayed(Frozen.of(young.after(5)), original.controls)
  expect strayed.rider().place.distance_to(original.rider().place) > 5.0
}

test "a gate counts on the first tick that the skater is inside it" {
  run = coach.skate(Frozen.of(plaza.first_pavement(1)))
  expect run.splits.size == 8 and run.splits.last() == run.ticks()
  for gate, tick in run.splits {
    expect run.pose_at(tick).place.distance_to(gates[gate]) <= 2.2
    expect run.pose_at(tick - 1).place.distance_to(gates[gate]) > 2.2
    expect (run.gates_reached_by(tick - 1), run.gates_reached_by(tick)) == (gate, gate + 1)
  }
}

test "a gate that's visited out of turn doesn't count" {
  bowl = Pavement.laid(2000, place => 0.01 * place.distance_to(gates[7]).powi(2), _ => 0.0)
  turn_south_and_coast =
    List.filled(30, Control { steering: :right }) + List.filled(400, Control {})
  run = Run.replayed(Frozen.of(bowl), turn_south_and_coast)
  expect run.poses.any(pose => is_in_gate(pose.place, gates[7]))
  expect run.splits.is_empty()
}

test "a run on level ground goes nowhere, stalls, and is over after two minutes" {
  level = Frozen.of(Pavement.laid(2000, _ => 0.0, _ => 0.0))
  run = Run.replayed(level, List.filled(8000, Control {}))
  expect run.is_over() and not run.is_complete() and run.has_stalled()
  expect (seconds(run.ticks()), run.distance(), run.top_speed()) == (120.0, 0.0, 0.0)
}

test "a skater who has coasted to rest in a dip crouches for nothing, and stands for 8 km/h" {
  var run = Run(Frozen.of(plaza.first_pavement(1).after(35))), ticks_at_rest = 0
  while ticks_at_rest < 30 and not run.is_over() {
    run.advance(Control { steering: coach.steering(run) })
    ticks_at_rest = if run.rider().energy == 0 { ticks_at_rest + 1 } else { 0 }
  }

  rest = run.rider().place
  for _ in 0..10 { run.advance(Control { is_crouching: true }) }
  expect run.rider().energy == 0 and run.rider().place == rest
  for _ in 0..10 { run.advance(Control {}) }
  expect 8.0 < run.rider().speed() * 3.6 < 9.0 and run.rider().place.distance_to(rest) > 0.2
}

test "on whole tiles and broken ones, in every year, each step is as long as its speed allows" {
  var ground = plaza.first_pavement(each(1, 2)), steps_on_rubble = 0
  for _ in 0..12 {
    run = coach.skate(Frozen.of(ground))
    for tick in 0..run.ticks() {
      (before, after) = (run.poses[tick], run.poses[tick + 1])
      step = (after.place.x - before.place.x).hypot(after.place.y - before.place.y)
      if step == 0.0 { continue }

      // Gravity makes under a millimeter's difference in a tick.
      speed = (19.62e-6 * F64(before.energy + after.pumped)).sqrt()
      expect (step - speed / 60.0).abs() < 0.001
      if ground.is_broken_at(before.place) { steps_on_rubble += 1 }
    }

    ground = ground.after(5)
  }

  expect steps_on_rubble > 100
}

test "a run that's cut at a gate is as it was there, and the same controls finish it the same way" {
  ghost = coach.skate(Frozen.of(plaza.first_pavement(1).after(15)))
  for gate, tick in [0, 193, 477, 717, 852, 986, 1231, 1494, 1628] {
    var run = ghost.up_to_gate(gate)
    expect run == Run.replayed(ghost.ground, ghost.controls[..tick]) and run.splits.size == gate
    for control in ghost.controls[tick..] { run.advance(control) }
    expect run == ghost
  }
}

test "a run that never moved can be cut at its start" {
  idle = Run(Frozen.of(plaza.first_pavement(1)))
  expect idle.up_to_gate(0) == idle
}

test "each tick lasts from its own time until just before the next one's" {
  for tick in 0..=time_limit {
    expect (tick_at(seconds(tick)), tick_at(seconds(tick + 1) - 1e-9)) == (tick, tick)
  }
}
