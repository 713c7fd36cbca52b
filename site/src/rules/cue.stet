// The cue is the word on the screen that tells the player to crouch or to stand. It only advises
// them, so nothing here has any effect on a par or a ghost.
import ./coach { is_downhill }
import ./control { Control, Steering }
import ./energy { slightest_bend, upright }
import ./pavement { Pavement }
import ./rider { Rider }
import ./run { Run }

pub fn says_crouch(run: Run) -> Bool {
  spec before = run.rider()
  claim if before.energy > 0 or not run.has_stalled() { result == sees_descent(before, run.ground) }

  // Obeying it at a dead stop gains speed, or else winds up for the pump that will: down in a dip,
  // and up on a crest.
  spec depth = run.ground.bend_at(before.place, before.heading)
  claim if run.has_stalled()
      and is_at_dead_stop(before, run.ground)
      and max(depth, -depth) >= slightest_bend {
    every steering: Steering {
      if before.after_tick(Control { steering, is_crouching: result }, run.ground) returns after {
        after.pumped > 0 or after.stance == before.stance + (if depth > 0 { -1 } else { 1 })
      }
    }
  }

  rider = run.rider()
  if run.has_stalled() and is_at_dead_stop(rider, run.ground) {
    // Winding up costs a stopped skater nothing, so it's done in full.
    bend = run.ground.bend_at(rider.place, rider.heading)
    if bend > 0 { return rider.stance > 0 }
    if bend < 0 { return rider.stance == upright }
  }

  sees_descent(rider, run.ground)
}

// This looks further ahead than the coach does, since a person needs time to react.
pub fn sees_descent(rider: Rider, ground: Pavement) -> Bool {
  is_downhill(rider, rider.speed() * 0.28, ground)
}

// A skater has no speed at the top of a swing either, but there the slope is about to give them
// some.
fn is_at_dead_stop(rider: Rider, ground: Pavement) -> Bool {
  rider.energy == 0
    and Rider { ..rider, stance: upright }.after_tick(Control {}, ground).energy == 0
}
