import ./coach

test "the same controls retrace a run on its own pavement, and stray on a later one" {
  young = Frozen.of(plaza.first_pavement(1))
  original = coach.skate(young)
  expect Run.replayed(young, original.controls).poses == original.poses
  strayed = Run.replayed(Frozen.of(young.after(5)), original.controls)
  expect strayed.rider().place.distance_to(original.rider().place) > 5.0
}

test "a gate counts on the first tick that the skater is inside it" {
  run = coach.skate(Frozen.of(plaza.first_pavement(1)))
  expect run.splits.size == 8 and run.splits.last() == run.ticks()
  for gate, tick in run.splits {
    expect run.pose_at(tick).place.distance_to(gates[gate]) <= 2.2
    expect run.pose_at(tick - 1).place.distance_to(gates[gate]) > 2.2
    expect (run.gates_reached_by(tick - 1), run.gates_reached_by(tick)) == (gate, gate + 1)
  }
}

test "a gate that's visited out of turn doesn't count" {
  bowl = Pavement.laid(2000, place => 0.01 * place.distance_to(gates[7]).powi(2), _ => 0.0)
  turn_south_and_coast =
    List.filled(30, Control { steering: :right }) + List.filled(400, Control {})
  run = Run.replayed(Frozen.of(bowl), turn_south_and_coast)
  expect run.poses.any(pose => is_in_gate(pose.place, gates[7]))
  expect run.splits.is_empty()
}

test "a run on level ground goes nowhere, stalls, and is over after two minutes" {
  level = Frozen.of(Pavement.laid(2000, _ => 0.0, _ => 0.0))
  run = Run.replayed(level, List.filled(8000, Control {}))
  expect run.is_over() and not run.is_complete() and run.has_stalled()
  expect (seconds(run.ticks()), run.distance(), run.top_speed()) == (120.0, 0.0, 0.0)
}
