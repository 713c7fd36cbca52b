// Runs and histories for the tests to use.
import ./coach
import ./control { Control }
import ./cue
import ./history { History }
import ./pavement { Pavement }
import ./run { Run }

// Steers as the coach does, and crouches for each descent some ticks after the cue would see it.
// This skater goes by the slope even at a dead stop, where the cue would call for a pump.
pub fn skate_late(ground: Frozen<Pavement>, delay: Int) -> Run {
  var run = Run(ground)
  while not run.is_over() {
    is_crouching = cue.sees_descent(run.pose_at(run.ticks() - delay), ground)
    run.advance(Control { steering: coach.steering(run), is_crouching })
  }

  run
}

// Takes some controls, and then goes on as the coach would, or without ever crouching.
pub fn go_on(ground: Frozen<Pavement>, controls: [Control], is_pumping: Bool) -> Run {
  var run = Run.replayed(ground, controls)
  while not run.is_over() {
    is_crouching = is_pumping and coach.crouches(run.rider(), ground)
    run.advance(Control { steering: coach.steering(run), is_crouching })
  }

  run
}

pub fn coached_history(runs: Int) -> History {
  var history = History(1)
  for _ in 0..runs { history.add_run(coach.skate(history.ground).controls) }
  history
}

// Six bronze runs, from 1970 to 1995.
pub fn late_history() -> History {
  var history = History(1)
  for _ in 0..6 { history.add_run(skate_late(history.ground, 24).controls) }
  history
}

// The same, but with the coach's run for 1985.
pub fn gold_history() -> History {
  var history = late_history()
  _ = history.rematch(1985, coach.skate(history.ground_in(1985)).controls)
  history
}

// Lets the years go by, with runs that never leave the start. Any rematch that coasts to the first
// gate beats one of those.
pub fn idle_until(year: Int, take history: History) -> History {
  var later = history
  while later.ground.year < year { later.add_run([]) }
  later
}
