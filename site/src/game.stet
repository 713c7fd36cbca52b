// The state of play, and all that changes it.
import ./input
import ./options
import ./rules/coach
import ./rules/control { Control }
import ./rules/history { History, years_between_runs }
import ./rules/medals { medal_of, par_on }
import ./rules/rider { ticks_per_second }
import ./rules/run { Run }
import ./saving { saved_plaza }

// Up to `start_gate` the attempt is a copy of the ghost. Gate 0 is the start.
pub data Rematch { ghost: Frozen<Run>, start_gate: Size }

// An ordinary run has no rematch.
pub type Phase =
  | title
  | skating(rematch: Rematch?)
  | paused(rematch: Rematch?)
  | aging
  | card(rematch: Rematch, is_kept: Bool)
  | review
  | watching(run_index: Int)

const countdown_seconds = 3.0

// A watched run holds still for a moment at either end.
const seconds_before_watching = 1.5
const seconds_after_watching = 1.0

// After a run the camera draws back, and then the years go by one at a time.
const seconds_before_aging = 1.0
const seconds_per_year = 0.5
const aging_seconds = 4.6

live save = saved_plaza(on.replace: open(value))
pub live is_save_unreadable = @save.is_unreadable

pub var history = @save.load()
pub var phase = Phase.title
pub var attempt = Run(@history.ground)
pub var hidden_years = Set<Int>()

pub live rematch: Rematch? = match @phase {
  :skating(rematch) | :paused(rematch) => rematch
  :card(rematch, _) => rematch
  else => none
}

live is_in_run = @phase is :skating(_) | :paused(_)
live start_gate: Size = @rematch?.start_gate else 0
pub live start_tick = @attempt.tick_at_gate(@start_gate)
pub live is_under_way = @attempt.ticks() > @start_tick

// The history keeps only a run's controls, so a run on any other ground would leave a false ghost.
tested claim if @is_in_run {
  @attempt.ground
    == (if @rematch is some(rematch) { rematch.ghost.ground } else { @history.ground })
}

tested claim if @is_in_run and @rematch is some(rematch) { @history.runs.has(rematch.ghost) }

tested claim if @is_in_run and @rematch is some(rematch) {
  @attempt.splits[..rematch.start_gate] == rematch.ghost.splits[..rematch.start_gate]
    and @attempt.poses[@start_tick] == rematch.ghost.poses[@start_tick]
}

// A run that's being watched has only the ghosts that came before it.
pub live ghosts: List<Frozen<Run>> = if @rematch is some(rematch) {
  [rematch.ghost]
} else {
  count = if @phase is :watching(index) { index } else { @history.runs.size }
  @history.runs[..count].filter(run => not @hidden_years.has(run.year()))
}

// The coach has to skate every year for these, so only the map reads them.
pub live medals_won = @history.runs.map(run => medal_of(run, par_on(run.ground)))

// This has the seconds since whatever is on the stage began to move, so it's negative while that's
// still to come. A pause and a card hold it. Each screen reads it through a value of its own,
// below.
var clock = 0.0

// This is the number that's shown before a run: 3, 2 and then 1.
pub live countdown: Int? = if @is_in_run and @clock < 0.0 {
  (-@clock).ceil().to_int_clamped()
} else {
  none
}

pub live is_held_at_gate = @countdown is not none and @start_gate > 0

// This is the moment of the attempt that's on show. The countdown holds it where the attempt began.
pub live run_time = run.seconds(@start_tick) + max(@clock, 0.0)

// This is the moment of the run that's being watched.
pub live watched_time = @clock

// The title's demo is a loop, so it takes the clock as the last screen left it.
pub live demo_time = @clock

live aging_year = {
  latest = @history.runs.last()?.year() else @history.ground.year
  passed =
    ((@clock - seconds_before_aging) / seconds_per_year).to_int_clamped(0, years_between_runs)
  min(latest + passed, @history.ground.year)
}

pub live aging_ground = @history.ground_in(@aging_year)

pub fn start_run() {
  if not @history.is_complete() { count_down(none) }
}

// After a rematch that was kept, the ghost to beat is the new one.
pub fn start_rematch(year: Int, gate: Size = 0) {
  if @history.run_in(year) is some(ghost) { count_down(Rematch { ghost, start_gate: gate }) }
}

pub fn restart() {
  if @rematch is some(rematch) {
    start_rematch(rematch.ghost.year(), gate: rematch.start_gate)
  } else {
    start_run()
  }
}

fn count_down(take rematch: Rematch?) {
  // A finger that was on a pad when the last run ended has never been heard to lift.
  if @phase is not :skating(_) { input.release_all() }
  @attempt = rematch.map(it => it.ghost.up_to_gate(it.start_gate)) else Run(@history.ground)
  @phase = :skating(rematch)
  @clock = -countdown_seconds
}

pub fn pause() {
  input.release_all()
  if @phase is :skating(_) { @phase = :paused(@rematch) }
}

pub fn resume() {
  if @phase is :paused(_) { @phase = :skating(@rematch) }
}

// Unless it's a rematch, the run counts, however far it got, and the trees age.
pub fn end_run() {
  if not @is_in_run { return }
  if @rematch is some(rematch) { return end_rematch(rematch) }
  @history.add_run(@attempt.controls)
  @phase = :aging
  @clock = 0.0
  @save.save_or_follow(@history)
}

fn end_rematch(take rematch: Rematch) {
  is_kept = @history.rematch(rematch.ghost.year(), @attempt.controls)
  @phase = :card(rematch, is_kept)
  if is_kept { @save.save_or_follow(@history) }
}

// This drops any rematch that's under way.
pub fn review() { @phase = :review }

pub fn watch(year: Int) {
  index = @history.runs.find_where(run => run.year() == year) else return
  @phase = :watching(index)
  @clock = -seconds_before_watching
}

pub fn set_shown(year: Int, is_shown: Bool) {
  if is_shown { @hidden_years.swap_remove(year) } else { @hidden_years.add(year) }
}

pub fn plant_new_plaza() {
  open(History(@history.seed +% 1))
  @save.save_or_follow(@history)
}

// This drops any run that's under way, since its ground has gone.
fn open(take other: History) {
  @phase = :title
  @history = other
  @hidden_years = Set()
}

pub fn pass_time(seconds: F64) {
  if @phase is :paused(_) | :card(_, _) { return }
  @clock += seconds
  match @phase {
    :skating(_) => skate()
    :aging if @clock >= aging_seconds => review()
    :watching(index) if is_done_watching(@history.runs[index]) => review()
    else => {}
  }
}

fn is_done_watching(watched: Run) -> Bool {
  run.tick_at(@watched_time - seconds_after_watching) >= watched.ticks()
}

fn skate() {
  ticks_due = @clock * F64(ticks_per_second)
  while F64(@attempt.ticks() - @start_tick) < ticks_due and not @attempt.is_over() {
    @attempt.advance(Control { steering: steering(), is_crouching: input.is_held(:crouch) })
  }

  if @attempt.is_over() { end_run() }
}

// The player's own steering overrules the coach's.
fn steering() -> control.Steering {
  if options.is_steered and input.steering() == :straight {
    coach.steering(@attempt)
  } else {
    input.steering()
  }
}

// A key that's let go elsewhere is never reported, so leaving pauses the run. A page that's hidden,
// or frozen for Back and Forward, may get no blur.
task pause_when_away {
  loop {
    await Window.wait_for(["blur", "pagehide", "visibilitychange"])
    pause()
  }
}
