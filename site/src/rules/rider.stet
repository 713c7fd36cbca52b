// A skater on a board, and how one tick moves them.
import math { pi }
import ./control { Control }
import ./curves { mix, turn_between }
import ./energy {
  Stance, friction, gravity, is_well_timed, pump, slightest_bend, speed_of, upright,
}
import ./grid
import ./pavement { Pavement }
import ./plaza
import ./vector { Vector }

pub const ticks_per_second = 60
const tick = 1.0 / F64(ticks_per_second)

// This is in radians a second, at full lean.
const turn_rate = 2.1

// `pumped` is what the latest tick's change of stance gained or lost.
pub data Rider {
  place: Vector,
  heading: F64,
  lean: F64 = 0.0,
  stance: Stance = upright,
  energy: Size = 0,
  pumped: Int = 0,
}

pub fn Rider.speed(self) -> F64 { speed_of(@energy) }
pub fn Rider.ahead(self, meters: F64) -> Vector { @place + Vector.at_angle(@heading) * meters }

// Speed comes only from slopes and well-timed changes of stance. A tick of pumping is worth at most
// a third of the dip's depth or the crest's height, and never more than 4 cm.
pub spec fn earned_its_speed(before: Rider, after: Rider, ground: Pavement) -> Bool {
  (height, reach) = (ground.height_at(before.place), Vector.at_angle(before.heading))
  drop = height - ground.height_at(after.place)
  bend =
    ground.height_at(before.place + reach) + ground.height_at(before.place - reach) - 2 * height
  most = min(max(bend, -bend) / 6, 40_000)
  allowance = if is_well_timed(before.stance, after.stance, bend) { most } else { 0 }
  after.pumped <= allowance and after.energy <= before.energy + drop + allowance
}

// A skater stays put, or else goes along their heading just as far as their speed carries them.
// That's their speed after the tick's pump, which comes before its roll.
pub spec fn earned_its_distance(before: Rider, after: Rider, ground: Pavement) -> Bool {
  energy = Size.of(before.energy + after.pumped) else return false
  meters = meters_in_a_tick(speed_of(energy), ground.slope_at(before.place, after.heading))
  identical(after.place, before.place)
    or identical(after.place, before.place + Vector.at_angle(after.heading) * meters)
}

// Returns the skater as they begin to roll, turned only by their lean and by any side slope.
spec fn setting_off(before: Rider, after: Rider, ground: Pavement) -> Rider? {
  energy = try Size.of(before.energy + after.pumped)
  side_slope = ground.slope_at(before.place, before.heading + pi / 2.0)
  drift = -4.0 * side_slope / max(speed_of(energy), 1.5)
  heading = before.heading + (after.lean * 2.1 + drift) * (1.0 / 60.0)
  Rider { ..after, place: before.place, heading, energy }
}

// `energy_left` is what the skater would have at the target, after the slope and friction.
spec data Course { slope: F64, meters: F64, target: Vector, energy_left: Int }

spec fn course_of(start: Rider, ground: Pavement) -> Course {
  slope = ground.slope_at(start.place, start.heading)
  meters = meters_in_a_tick(start.speed(), slope)
  target = start.ahead(meters)
  drop = ground.height_at(start.place) - ground.height_at(target)
  lost = friction(start.energy, meters, start.lean, ground.is_broken_at(start.place))
  Course { slope, meters, target, energy_left: start.energy + drop - lost }
}

spec fn Course.runs_out(self) -> Bool { @energy_left <= 0 or not (@meters > 0.0) }

// A skater stays put only on hitting a curb or a trunk, or on running out of speed.
spec fn stops_only_for_cause(start: Rider, after: Rider, ground: Pavement) -> Bool {
  course = course_of(start, ground)
  if obstacle_at(course.target) is not none {
    identical(after.place, start.place)
  } else if course.runs_out() {
    identical(after.place, start.place) and after.energy == 0
  } else {
    identical(after.place, course.target) and after.energy == course.energy_left
  }
}

// Once they've set off, a skater turns only by glancing off something, as light does off a mirror,
// or by rolling back from a stall on a climb.
spec fn turns_only_for_cause(start: Rider, after: Rider, ground: Pavement) -> Bool {
  course = course_of(start, ground)
  if obstacle_at(course.target) is some(facing) {
    identical(after.heading, 2.0 * facing + pi - start.heading)
  } else if course.runs_out() and course.slope > 0.03 {
    identical(after.heading, start.heading + pi)
  } else {
    identical(after.heading, start.heading)
  }
}

pub fn Rider.after_tick(self, control: Control, ground: Pavement) -> Rider {
  claim earned_its_speed(self, result, ground)
  claim earned_its_distance(self, result, ground)
  claim setting_off(self, result, ground) is some(start)
    and stops_only_for_cause(start, result, ground)
  claim setting_off(self, result, ground) is some(start)
    and turns_only_for_cause(start, result, ground)

  // The lean comes only from the player's steering.
  claim identical(result.lean, mix(@lean, control.steering.sign, 0.16))

  // The player is told what was pumped, so it has to be what they really gained or lost. Beyond it
  // and the drop, the books only ever lose energy.
  spec drop = ground.height_at(@place) - ground.height_at(result.place)
  claim @energy + result.pumped >= 0 and result.energy <= @energy + result.pumped + drop

  // A well-timed pump pays even from a dead stop, which is the way out of a stall.
  spec bend = ground.bend_at(@place, @heading)
  claim if is_well_timed(@stance, result.stance, bend) and max(bend, -bend) >= slightest_bend {
    result.pumped > 0
  }

  // A badly timed one costs any skater who has speed to lose, or hammering the key would be a push.
  claim if is_well_timed(result.stance, @stance, bend)
      and max(bend, -bend) >= slightest_bend
      and @energy > 0 {
    result.pumped < 0
  }

  // Where it's level, a skater who has stopped stays stopped, whatever they do.
  claim if @energy == 0 and bend == 0 and ground.slope_at(@place, result.heading) == 0.0 {
    result.energy == 0 and result.pumped == 0 and identical(result.place, @place)
  }

  claim result.stance == (@stance + (if control.is_crouching { -1 } else { 1 })).clamp(0, upright)

  var rider = self
  rider.change_stance(control.is_crouching, ground)
  rider.carve(control.steering.sign, ground)
  spec carved = rider
  rider.roll(ground)
  prove identical(setting_off(self, rider, ground), some(carved))
  rider
}

// A badly timed tick costs what the opposite change of stance would have gained there, or all that
// the skater has if that's less.
pub proof fn bad_timing_costs_what_good_gains(rider: Rider, control: Control, ground: Pavement) {
  spec bend = ground.bend_at(rider.place, rider.heading)
  spec opposite = Control { ..control, is_crouching: not control.is_crouching }
  claim if rider.after_tick(control, ground) returns after {
    if Rider { ..rider, stance: after.stance }.after_tick(opposite, ground) returns undone {
      if is_well_timed(after.stance, rider.stance, bend) {
        undone.stance == rider.stance and after.pumped == -min(undone.pumped, rider.energy)
      }
    }
  }
}

fn Rider.change_stance(edit self, is_crouching: Bool, ground: Pavement) {
  stance = if is_crouching { max(@stance - 1, 0) } else { min(@stance + 1, upright) }
  @pumped = max(pump(@stance, stance, ground.bend_at(@place, @heading), @energy), -@energy)
  @energy += @pumped
  @stance = stance
}

// A board turns the way that it leans. It also drifts downhill, and more so when it's slow.
fn Rider.carve(edit self, steering: F64, ground: Pavement) {
  @lean = mix(@lean, steering, 0.16)
  drift = -4.0 * ground.slope_at(@place, @heading + pi / 2.0) / max(@speed(), 1.5)
  @heading += (@lean * turn_rate + drift) * tick
}

fn Rider.roll(edit self, ground: Pavement) {
  claim stops_only_for_cause(old self, self, ground)
  claim turns_only_for_cause(old self, self, ground)

  slope = ground.slope_at(@place, @heading)
  meters = meters_in_a_tick(@speed(), slope)
  target = @ahead(meters)
  if obstacle_at(target) is some(facing) { return @glance_off(facing) }

  drop = ground.height_at(@place) - ground.height_at(target)
  left = @energy + drop - friction(@energy, meters, @lean, ground.is_broken_at(@place))
  if left > 0 and meters > 0.0 {
    @place = target
    @energy = left
  } else {
    @energy = 0

    // A skater who stalls on a climb rolls back down it.
    if slope > 0.03 { @heading += pi }
  }
}

fn meters_in_a_tick(speed: F64, slope: F64) -> F64 {
  // That's a sixtieth of the speed, give or take 1.4 mm for gravity on a slope of one in one.
  claim if 0.0 <= speed <= 1000.0 and slope.abs() <= 10_000.0 {
    result >= 0.0 and (result - speed / 60.0).abs() <= 0.0014 * slope.abs() + 1e-9
  }

  claim if speed == 0.0 and slope == 0.0 { result == 0.0 }

  max(speed - 0.5 * gravity * slope * tick, 0.0) * tick
}

// If a curb or a trunk is at this place, returns the angle that its side faces.
fn obstacle_at(place: Vector) -> F64? {
  // A board can come within 30 cm of a curb, or of a trunk that's 90 cm in radius.
  spec is_at_curb = place.x < 0.3 or place.x > 71.7 or place.y < 0.3 or place.y > 41.7
  claim (result is not none)
    == (is_at_curb or any tree in plaza.trees { tree.distance_to(place) < 1.2 })

  clearance = 0.3
  if place.x < clearance { return 0.0 }
  if place.x > grid.width - clearance { return pi }
  if place.y < clearance { return pi / 2.0 }
  if place.y > grid.depth - clearance { return -pi / 2.0 }
  tree =
    try plaza.trees.first_where(tree => tree.distance_to(place) < plaza.trunk_radius + clearance)
  (place - tree).angle()
}

// The squarer the hit, the more speed it takes.
fn Rider.glance_off(edit self, facing: F64) {
  squareness = turn_between(facing, @heading).cos().powi(2)
  @energy -= (F64(@energy) * 0.8 * squareness).to_int_clamped(0, @energy)
  @heading = 2.0 * facing + pi - @heading
}
