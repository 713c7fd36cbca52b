// What a fair skater would do next. The coach gives the cues, steers for those who ask and skates
// behind the title, with the same controls as anyone else.
import ./control { Control, Steering }
import ./curves { turn_between }
import ./energy { upright }
import ./pavement { Pavement }
import ./rider { Rider }
import ./run { Run }

// Crouch on the way into a dip, and stand through the bottom of it.
pub fn is_place_to_crouch(rider: Rider, meters_ahead: F64, ground: Pavement) -> Bool {
  ground.slope_at(rider.ahead(meters_ahead), rider.heading) < -0.01
}

// A change of stance takes a moment, so it begins a little early.
pub fn should_crouch(rider: Rider, ground: Pavement) -> Bool {
  is_place_to_crouch(rider, rider.speed() * 0.1, ground)
}

// The cue for a rolling person comes earlier still, since they need time to react to it.
pub fn calls_for_crouch(rider: Rider, ground: Pavement) -> Bool {
  is_place_to_crouch(rider, rider.speed() * 0.28, ground)
}

// Whether the cue that the player sees says "Crouch".
pub fn cues_crouch(run: Run) -> Bool {
  spec before = run.rider()
  claim if before.energy > 0 or not run.has_stalled() {
    result == calls_for_crouch(before, run.ground)
  }

  // Obeying it at a dead stop gains speed, or else winds up for the pump that will: down in a dip,
  // and up on a crest.
  spec depth = run.ground.bend_at(before.place, before.heading)
  claim if run.has_stalled() and is_at_dead_stop(before, run.ground) and max(depth, -depth) >= 100 {
    every steering: Steering {
      if before.after_tick(Control { steering, is_crouching: result }, run.ground) returns after {
        after.pumped > 0 or after.stance == before.stance + (if depth > 0 { -1 } else { 1 })
      }
    }
  }

  rider = run.rider()
  if run.has_stalled() and is_at_dead_stop(rider, run.ground) {
    // Winding up costs a stopped skater nothing, so it's done in full.
    bend = run.ground.bend_at(rider.place, rider.heading)
    if bend > 0 { return rider.stance > 0 }
    if bend < 0 { return rider.stance == upright }
  }

  calls_for_crouch(rider, run.ground)
}

// A skater has no speed at the top of a swing either, but there the slope is about to give them
// some.
fn is_at_dead_stop(rider: Rider, ground: Pavement) -> Bool {
  rider.energy == 0
    and Rider { ..rider, stance: upright }.after_tick(Control {}, ground).energy == 0
}

pub fn steering(run: Run) -> Steering {
  gate = run.next_gate() else return :straight
  rider = run.rider()

  // A board goes on turning until it has stopped leaning.
  turn = turn_between(rider.heading + rider.lean * 0.2, (gate - rider.place).angle())

  // Turning sharply for the gate would only spin a slow skater round in a dip, so let them swing.
  is_swinging = rider.speed() < 2.5 and run.ground.slope_at(rider.place, rider.heading).abs() > 0.05
  if is_swinging { return :straight }
  if turn < -0.08 { :left } else if turn > 0.08 { :right } else { :straight }
}

pub fn skate(ground: Frozen<Pavement>) -> Run {
  var run = Run(ground)
  while not run.is_over() {
    run.advance(Control {
      steering: steering(run),
      is_crouching: should_crouch(run.rider(), ground),
    })
  }

  run
}
