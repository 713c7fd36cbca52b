// The state of play, and all that changes it.
import ./input
import ./rules/coach
import ./rules/control { Control }
import ./rules/history { History }
import ./rules/rider { ticks_per_second }
import ./rules/run { Run }

pub type Phase = title | skating | paused

const countdown_seconds = 3.0

pub var history = History(1)
pub var phase = Phase.title
pub var attempt = Run(@history.ground)
pub var is_steered = false

// This has the seconds since the phase began. During a run's countdown it's negative.
pub var clock = 0.0

pub fn set_steered(is_on: Bool) { @is_steered = is_on }

pub fn start_run() {
  input.release_all()
  @attempt = Run(@history.ground)
  @phase = :skating
  @clock = -countdown_seconds
}

pub fn pause() {
  input.release_all()
  if @phase == :skating { @phase = :paused }
}

pub fn resume() {
  if @phase == :paused { @phase = :skating }
}

pub fn pass_time(seconds: F64) {
  if @phase == :paused { return }
  @clock += seconds
  if @phase == :skating { skate() }
}

fn skate() {
  while F64(@attempt.ticks()) < @clock * F64(ticks_per_second) and not @attempt.is_over() {
    @attempt.advance(Control { steering: steering(), is_crouching: input.is_held(:crouch) })
  }

  if @attempt.is_over() { @phase = :title }
}

// The player's own steering overrules the coach's.
fn steering() -> control.Steering {
  if @is_steered and input.steering() == :straight {
    coach.steering(@attempt)
  } else {
    input.steering()
  }
}

// A key that's let go in another window is never reported, so leaving this one pauses the run.
task pause_when_away {
  loop {
    await Window.wait_for(["blur"])
    pause()
  }
}
