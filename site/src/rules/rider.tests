import ./control { Steering }
import ./pavement { meter }

fn shaped(height: fn(Vector) -> F64) -> Pavement { Pavement.laid(2000, height, _ => 0.0) }

const level = shaped(_ => 1.0)
const downhill = shaped(place => 7.2 - 0.1 * place.x)

// There's a crest at every sixth meter, and a dip between each two.
const rollers = shaped(place => 0.15 + 0.15 * (place.x * pi / 3.0).cos())

fn eastbound(x: F64, energy: Size) -> Rider {
  Rider { place: Vector(x, 5.0), heading: 0.0, energy }
}

fn ride(start: Rider, ground: Pavement, ticks: Int, crouches: fn(Rider) -> Bool) -> Rider {
  var rider = start
  for _ in 0..ticks {
    rider = rider.after_tick(Control { is_crouching: crouches(rider) }, ground)
  }

  rider
}

test "on level ground, nothing that a skater does adds speed" (
  moves: List<(Control, u8)>,
  energy: u16,
) {
  var rider = eastbound(1.0, Int(energy) * 100)
  for (control, ticks) in moves {
    for _ in 0..ticks % 32 {
      next = rider.after_tick(control, level)
      expect next.energy <= rider.energy
      rider = next
    }
  }
}

test "on level ground, a skater at a dead stop goes nowhere, whatever they do" (
  moves: List<(Control, u8)>,
) {
  var rider = eastbound(30.0, 0)
  one_pump: List<(Control, u8)> = [(Control { is_crouching: true }, 10), (Control {}, 10)]
  for (control, ticks) in one_pump + moves {
    for _ in 0..ticks % 32 {
      rider = rider.after_tick(control, level)
      expect (rider.energy, rider.pumped, rider.place) == (0, 0, Vector(30.0, 5.0))
    }
  }
}

// The ground is flat for half a meter each side of the skater, and then rises or falls.
test "from a dead stop, only standing in a dip or crouching on a crest gets a skater going" {
  (is_dip, is_crouching) = (each(true, false), each(true, false))
  side_slope = if is_dip { 0.2 } else { -0.2 }
  ground = shaped(place => 1.0 + side_slope * ((place.x - 30.0).abs() - 0.5).clamp(0.0, 2.0))
  start = Rider { ..eastbound(30.0, 0), stance: if is_crouching { upright } else { 0 } }
  after = ride(start, ground, 10, _ => is_crouching)
  if is_dip == is_crouching {
    expect after.energy == 0 and after.place == start.place
  } else {
    expect 7.0 < after.speed() * 3.6 < 9.0 and after.place.x > 30.1
  }
}

test "two seconds down a slope of one in ten give the speed that a physics book does" {
  // That's 9.81 * (0.1 - 0.007) * 2, less a little for the air.
  expect 1.78 < ride(eastbound(5.0, 0), downhill, 120, _ => false).speed() < 1.83
}

test "standing through dips gains speed, coasting loses it, and standing over crests loses more" {
  start = eastbound(6.0, meter)
  timely = ride(start, rollers, 240, rider => not (2.5 < rider.place.x.floor_mod(6.0) < 5.5))
  coasting = ride(start, rollers, 240, _ => false)
  backward = ride(start, rollers, 240, rider => 2.5 < rider.place.x.floor_mod(6.0) < 5.5)
  expect timely.energy > start.energy > coasting.energy
  expect timely.place.x > coasting.place.x > backward.place.x
}

test "a crouch that's held is no faster than standing" {
  standing = eastbound(6.0, meter)
  crouched = Rider { ..standing, stance: 0 }
  expect ride(crouched, rollers, 200, _ => true).energy
    == ride(standing, rollers, 200, _ => false).energy
}

test "a skater who can't make a climb rolls back" {
  climbing = Rider { ..eastbound(30.0, meter / 10), heading: pi }
  expect ride(climbing, downhill, 80, _ => false).place.x < 29.5
  expect ride(climbing, downhill, 300, _ => false).place.x > 31.0
}

test "broken tiles take more speed than whole ones" {
  whole = shaped(place => 36.0 - 0.5 * place.x)
  start = eastbound(5.0, meter)
  expect ride(start, whole.after(1), 60, _ => false).energy
    < ride(start, whole, 60, _ => false).energy
}

test "a curb or a trunk turns a skater back, and takes most of their speed" {
  place = each(Vector(70.0, 5.0), Vector(17.0, 22.0))
  after = ride(Rider { place, heading: 0.0, energy: 2 * meter }, level, 90, _ => false)
  expect after.place.x < place.x and after.energy < meter / 2
}

test "a skater stays on the plaza, and covers no more ground than their speed allows" (
  moves: List<(Control, u8)>,
) {
  var rider = eastbound(66.0, 3 * meter)
  for (control, ticks) in moves {
    for _ in 0..ticks % 32 {
      next = rider.after_tick(control, rollers)
      expect 0.0 < next.place.x < grid.width and 0.0 < next.place.y < grid.depth

      // The tick's pump comes before its roll, and gravity adds under a millimeter to that.
      speed = speed_of(rider.energy + next.pumped)
      expect rider.place.distance_to(next.place) < speed / 60.0 + 0.001
      rider = next
    }
  }
}

fn energy_at(kmh: Int) -> Size { pavement.from_meters((F64(kmh) / 3.6).powi(2) / 19.62) }

test "at 30 km/h in a dip of 5 cm, a tick of standing gains 16 mm, and one of crouching loses it" {
  dip = shaped(place => 1.0 + 0.05 * (place.x - 30.25).abs())
  rider = Rider { ..eastbound(30.25, energy_at(30)), stance: 5 }
  (standing, crouching) = (ride(rider, dip, 1, _ => false), ride(rider, dip, 1, _ => true))
  expect (standing.pumped, crouching.pumped) == (16_000, -16_000)

  // The air takes a little more from the faster of the two.
  expect 31_700 < standing.energy - crouching.energy <= 32_000
}

test "at 35.7 km/h on open ground, each tick of a crouch carries a skater 16 to 17 cm" {
  var rider = eastbound(30.0, 5 * meter)
  for _ in 0..10 {
    next = rider.after_tick(Control { is_crouching: true }, level)
    expect 0.16 < next.place.x - rider.place.x < 0.17
    rider = next
  }
}

test "on open ground a skater keeps moving, at every speed up to 100 km/h and in every stance" {
  (ground, steering) = (each(level, rollers, downhill), each(Steering.left, :straight, :right))
  for kmh in 4..=100 {
    for stance in 0..=upright {
      for is_crouching in [false, true] {
        rider = Rider { ..eastbound(31.0, energy_at(kmh)), stance }
        next = rider.after_tick(Control { steering, is_crouching }, ground)
        expect next.energy > 0 and next.place.x - rider.place.x > 0.9 * rider.speed() / 60.0
      }
    }
  }
}

test "at 35.7 km/h, with no lean and no steering, thirty ticks don't turn a skater at all" {
  expect ride(eastbound(30.0, 5 * meter), level, 30, _ => false).heading == 0.0
}

test "at every speed up to 100 km/h, a skater turns the way they lean or the ground falls, or not" {
  is_crouching = each(false, true)
  falls_to_the_right = shaped(place => 5.0 - 0.1 * place.y)
  for kmh in 4..=100 {
    for stance in 0..=upright {
      rider = Rider { ..eastbound(31.0, energy_at(kmh)), stance }
      for ground in [level, rollers, downhill] {
        expect rider.after_tick(Control { is_crouching }, ground).heading == 0.0
      }

      // At full lean a board turns 2.1 radians a second.
      carving = Rider { ..rider, lean: -1.0 }
      turn = carving.after_tick(Control { steering: :left, is_crouching }, level).heading
      expect (turn + 2.1 / 60.0).abs() < 1e-9

      // It drifts less than gravity would turn a ball.
      drift = rider.after_tick(Control { is_crouching }, falls_to_the_right).heading
      expect 0.0 < drift < 0.981 / rider.speed() / 60.0
    }
  }
}
