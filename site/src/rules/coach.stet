// The coach is the game's own skater, who has the same controls as anyone else. The coach's time on
// a pavement is its par, so any change to this file moves every par, and can change the medals that
// players have won. The coach also skates behind the title, and steers for those who ask.
import ./control { Control, Steering }
import ./curves { turn_between }
import ./pavement { Pavement }
import ./rider { Rider }
import ./run { Run }

// The place to crouch is where the ground falls away, on the way into a dip.
pub fn is_downhill(rider: Rider, meters_ahead: F64, ground: Pavement) -> Bool {
  ground.slope_at(rider.ahead(meters_ahead), rider.heading) < -0.01
}

// A change of stance takes a moment, so it begins a little early.
pub fn crouches(rider: Rider, ground: Pavement) -> Bool {
  is_downhill(rider, rider.speed() * 0.1, ground)
}

pub fn steering(run: Run) -> Steering {
  gate = run.next_gate() else return :straight
  rider = run.rider()

  // A board goes on turning until it has stopped leaning.
  turn = turn_between(rider.heading + rider.lean * 0.2, (gate - rider.place).angle())

  // Turning sharply for the gate would only spin a slow skater round in a dip, so let them swing.
  is_swinging = rider.speed() < 2.5 and run.ground.slope_at(rider.place, rider.heading).abs() > 0.05
  if is_swinging { return :straight }
  if turn < -0.08 { :left } else if turn > 0.08 { :right } else { :straight }
}

pub fn skate(ground: Frozen<Pavement>) -> Run {
  var run = Run(ground)
  while not run.is_over() {
    run.advance(Control { steering: steering(run), is_crouching: crouches(run.rider(), ground) })
  }

  run
}
