// Adds up what each whole change of stance was worth, to tell the player how well they timed it.
import ./energy { speed_of }
import ./run { Run }

// `tick` is when the change ended, and `gain` is in meters a second.
pub data Pump { tick: Int, gain: F64 }

// Returns the changes of stance that ended from one tick to another.
pub fn pumps_between(run: Run, first: Int, last: Int) -> List<Pump> {
  var pumps = List<Pump>()
  for tick in max(first, 1)..min(last + 1, run.ticks()) {
    if rise_at(run, tick) != 0 and rise_at(run, tick + 1) != rise_at(run, tick) {
      pumps.push(Pump { tick, gain: gain_of_change(run, tick) })
    }
  }

  pumps
}

fn rise_at(run: Run, tick: Int) -> Int { run.pose_at(tick).stance - run.pose_at(tick - 1).stance }

fn gain_of_change(run: Run, end: Int) -> F64 {
  var tick = end, work = 0
  while rise_at(run, tick) == rise_at(run, end) {
    work += run.poses[tick].pumped
    tick -= 1
  }

  after = run.poses[end]
  after.speed() - speed_of(max(after.energy - work, 0))
}
