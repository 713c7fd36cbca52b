// The marks that teach pumping: when to do it, what it was worth, and which way to go.
import browser
import ../rules/coach
import ../rules/pavement { Pavement }
import ../rules/pumps { pumps_between }
import ../rules/rider { Rider }
import ../rules/run { Run, seconds, tick_at }
import ../rules/vector { Vector }
import ../words
import ./camera { on_ground }
import ./colors
import ./shapes { Pen, disc, ink, line, polygon, tag }

pub fn stance_color(rider: Rider, meters_ahead: F64, ground: Pavement) -> Str {
  if coach.is_place_to_crouch(rider, meters_ahead, ground) { colors.crouch } else { colors.stand }
}

// A row of dots runs ahead of the board, in the color of the stance to take at each.
pub fn draw_guide(pen: Pen, rider: Rider, ground: Pavement) {
  for i in 2..17 {
    meters = 0.45 * F64(i)
    (center, radius) = (on_ground(rider.ahead(meters), ground), 0.15 - 0.011 * meters)
    disc(pen, center, radius + 0.04, ink)
    disc(pen, center, radius, stance_color(rider, meters, ground))
  }
}

const arrow_outline: List<(F64, F64)> = [
  (4.6, 0.0), (3.7, 0.55), (3.7, 0.2), (2.7, 0.2), (2.7, -0.2), (3.7, -0.2), (3.7, -0.55),
  (4.6, 0.0),
]

pub fn draw_compass(pen: Pen, rider: Rider, gate: Vector, ground: Pavement) {
  if rider.place.distance_to(gate) < 6.0 { return }
  out = Vector.at_angle((gate - rider.place).angle())
  height = ground.meters_at(rider.place + out * 3.6)
  arrow = arrow_outline.map(((along, aside)) => {
    camera.project(rider.place + out * along + out.turned_right() * aside, height)
  })

  polygon(pen, arrow, colors.gate)
  line(pen, arrow, ink, 0.05)
}

// The wheels leave a short trail, which thins toward its end.
pub fn draw_trail(pen: Pen, run: Run, time: F64) {
  points =
    List.filled_by(13, i => on_ground(run.pose_after(time - 0.07 * F64(i)).place, run.ground))
  for i in 0..12 {
    line(pen, points[i..i + 2], colors.color_of(run.year()), 0.2 - 0.015 * F64(i))
  }
}

// What each change of stance gained or lost floats up from where it happened, in km/h.
pub fn draw_gains(pen: Pen, run: Run, time: F64) {
  for pump in pumps_between(run, tick_at(time - 1.0) + 1, tick_at(time)) {
    (gain, age) = (words.in_kmh(pump.gain), time - seconds(pump.tick))
    if gain.abs() < 0.2 { continue }
    center = on_ground(run.poses[pump.tick].place, run.ground) - Vector(0.0, 3.0 + age)
    (sign, color) = if gain > 0.0 { ("+", "#0a7d55") } else { ("−", "#c62828") }
    pen.global_alpha = 1.0 - age.powi(4)
    tag(pen, "{sign}{gain.abs().to_fixed(1)}", center, color, shapes.paper)
  }

  pen.global_alpha = 1
}
