import ./plaza
import ./rider { ticks_per_second }
import ./run { time_limit }

// Goes on with a run as a person might, by acting on each cue some ticks after it's given.
fn obey_cues(edit run: Run, delay: Int, ticks: Int = time_limit, is_steered: Bool = true) {
  var cues = List.filled(delay, run.controls.last()?.is_crouching else false)
  for tick in 0..ticks {
    if run.is_over() { return }
    cues.push(says_crouch(run))
    run.advance(Control {
      steering: if is_steered { coach.steering(run) } else { :straight },
      is_crouching: cues[tick],
    })
  }
}

test "someone who obeys the cues gets round, even if they take 0.4 seconds to react" {
  var run = Run(Frozen.of(plaza.first_pavement(1).after(each(0, 25, 55))))
  obey_cues(edit run, each(0, 12, 24))
  expect run.is_complete()
}

fn stalled_run(ground: Frozen<Pavement>) -> Run {
  var run = Run(ground)
  while not run.has_stalled() and not run.is_over() {
    run.advance(Control { steering: coach.steering(run) })
  }

  run
}

test "someone who has stalled among the roots can pump their way out" {
  var run = stalled_run(Frozen.of(plaza.first_pavement(1).after(each(0, 25, 55))))
  obey_cues(edit run, 12)
  expect run.is_complete()
}

// Skates as the coach does for a while, and then holds one stance until it has long been at rest.
fn left_to_stop(coached: Run, ticks: Int, is_crouching: Bool) -> Run {
  var run = Run.replayed(coached.ground, coached.controls[..ticks])
  while not run.is_over() and run.pose_at(run.ticks() - 120).place != run.rider().place {
    run.advance(Control { steering: coach.steering(run), is_crouching })
  }

  run
}

// Whether the skater gets half a meter from where they were at a tick.
fn gets_away(run: Run, since: Int) -> Bool {
  run.poses[since..].any(pose => pose.place.distance_to(run.poses[since].place) > 0.5)
}

test "wherever a pump would free a skater who has stopped, obeying the cue frees them too" {
  set_time_limit(240s)
  coached = coach.skate(Frozen.of(plaza.first_pavement(1).after(5 * each(0..12))))
  var stops = 0
  for ticks in 120..coached.ticks() by 97 {
    for is_crouching in [false, true] {
      stopped = left_to_stop(coached, ticks, is_crouching)
      if stopped.ticks() + 1200 > time_limit or stopped.is_over() { continue }

      // This goes down and up once, whichever stance it starts from.
      var pumped = copy stopped
      for tick in 0..300 {
        pumped.advance(Control { is_crouching: (tick < 10) != is_crouching })
      }

      if not gets_away(pumped, stopped.ticks()) { continue }
      stops += 1
      for delay in [0, 1, 6, 12, 24] {
        for is_steered in [true, false] {
          var run = copy stopped
          obey_cues(edit run, delay, ticks: 1200, is_steered: is_steered)
          tried = (ticks, is_crouching, delay, is_steered)

          // A stopped board still turns, so a dip can become a crest while they wind up for it.
          waited = run.poses[stopped.ticks()..].find_where(pose => pose.energy > 0) else 1200
          expect (tried, waited <= ticks_per_second) == (tried, true)

          // Someone who's later than 0.2 s can spend all that speed by mistiming the next cues.
          if delay <= 12 {
            expect (tried, gets_away(run, stopped.ticks())) == (tried, true)
          }
        }
      }
    }
  }

  expect stops >= 10
}

test "the cue doesn't flicker at the top of a stalled skater's swing" {
  var run = stalled_run(Frozen.of(plaza.first_pavement(1).after(25))), swings = 0
  for _ in 0..600 {
    (was_rolling, is_stopped) = (run.pose_at(run.ticks() - 1).energy > 0, run.rider().energy == 0)
    cue = says_crouch(run)
    before = run.rider()
    run.advance(Control { is_crouching: true })
    if was_rolling and is_stopped and run.rider().energy > 0 {
      swings += 1
      expect cue == sees_descent(before, run.ground)
    }
  }

  expect swings > 0
}
