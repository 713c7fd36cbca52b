import ./plaza

test "the gates can be reached in every year, whichever way the roots have grown" {
  set_time_limit(120s)
  var ground = plaza.first_pavement(u32(each(1..9)))
  for _ in 0..12 {
    expect skate(Frozen.of(ground)).is_complete()
    ground = ground.after(5)
  }
}

test "neither coasting nor hammering the key gets round, in any year" {
  ticks_per_stance = each(1, 4, 10, 100_000)
  var run = Run(Frozen.of(plaza.first_pavement(1).after(5 * each(0..12))))
  while not run.is_over() {
    run.advance(Control {
      steering: steering(run),
      is_crouching: run.ticks() / ticks_per_stance % 2 == 1,
    })
  }

  expect not run.is_complete()
}

// Finishes a run as a person might, by acting on each cue some ticks after it's given.
fn obey_cues(edit run: Run, delay: Int) {
  while not run.is_over() {
    is_crouching = calls_for_crouch(run.pose_at(run.ticks() - delay), run.ground)
    run.advance(Control { steering: steering(run), is_crouching })
  }
}

test "someone who obeys the cues gets round, even if they take 0.4 seconds to react" {
  var run = Run(Frozen.of(plaza.first_pavement(1).after(each(0, 25, 55))))
  obey_cues(edit run, each(0, 12, 24))
  expect run.is_complete()
}

fn stalled_run(ground: Frozen<Pavement>) -> Run {
  var run = Run(ground)
  while not run.has_stalled() and not run.is_over() {
    run.advance(Control { steering: steering(run) })
  }

  run
}

test "someone who has stalled among the roots can pump their way out" {
  var run = stalled_run(Frozen.of(plaza.first_pavement(1).after(each(0, 25, 55))))
  obey_cues(edit run, 12)
  expect run.is_complete()
}
