// The marks that teach pumping: when to do it, what it was worth, and which way to go.
import browser
import ../rules/coach
import ../rules/pavement { Pavement }
import ../rules/pumps { pumps_between }
import ../rules/rider { Rider }
import ../rules/run { Run, seconds, tick_at }
import ../rules/vector { Vector }
import ../words
import ./camera { on_ground }
import ./colors
import ./shapes { Pen, disc, ink, line, polygon, tag, trace_around }

pub fn stance_color(rider: Rider, meters_ahead: F64, ground: Pavement) -> Str {
  if coach.is_downhill(rider, meters_ahead, ground) { colors.crouch } else { colors.stand }
}

type Dot { center: Vector, radius: F64, color: Text }

const dot_rim = 0.04
const arrow_rim = 0.025

// A row of dots runs ahead of the board, in the color of the stance to take at each.
fn guide_dots(rider: Rider, ground: Pavement) -> List<Dot> {
  List.filled_by(15, i => {
    meters = 0.45 * F64(i + 2)
    Dot {
      center: on_ground(rider.ahead(meters), ground),
      radius: 0.15 - 0.011 * meters,
      color: stance_color(rider, meters, ground),
    }
  })
}

pub fn draw_guide(pen: Pen, rider: Rider, ground: Pavement) {
  for dot in guide_dots(rider, ground) {
    disc(pen, dot.center, dot.radius + dot_rim, ink)
    disc(pen, dot.center, dot.radius, dot.color)
  }
}

// This goes clockwise, as `trace_around` does.
const arrow_outline: List<(F64, F64)> = [
  (4.6, 0.0), (3.7, 0.55), (3.7, 0.2), (2.7, 0.2), (2.7, -0.2), (3.7, -0.2), (3.7, -0.55),
  (4.6, 0.0),
]

// There's no arrow once the gate is near.
fn arrow_to(gate: Vector, rider: Rider, ground: Pavement) -> List<Vector> {
  if rider.place.distance_to(gate) < 6.0 { return [] }
  out = Vector.at_angle((gate - rider.place).angle())
  height = ground.meters_at(rider.place + out * 3.6)
  arrow_outline.map(((along, aside)) => {
    camera.project(rider.place + out * along + out.turned_right() * aside, height)
  })
}

pub fn draw_compass(pen: Pen, rider: Rider, gate: Vector, ground: Pavement) {
  arrow = arrow_to(gate, rider, ground)
  polygon(pen, arrow, colors.gate)
  line(pen, arrow, ink, 2.0 * arrow_rim)
}

// Begins a path that covers just the arrow and the dots.
pub fn trace_compass_and_guide(pen: Pen, rider: Rider, gate: Vector, ground: Pavement) {
  arrow = arrow_to(gate, rider, ground)
  shapes.trace_path(pen, arrow)
  for i in 1..arrow.size { trace_around(pen, arrow[i - 1], arrow[i], arrow_rim) }
  for dot in guide_dots(rider, ground) {
    trace_around(pen, dot.center, dot.center, dot.radius + dot_rim)
  }
}

// The wheels leave a short trail, which thins toward its end.
pub fn draw_trail(pen: Pen, run: Run, time: F64) {
  points =
    List.filled_by(13, i => on_ground(run.pose_after(time - 0.07 * F64(i)).place, run.ground))
  for i in 0..12 {
    line(pen, points[i..i + 2], colors.color_of(run.year()), 0.2 - 0.015 * F64(i))
  }
}

// What each change of stance gained or lost floats up from where it happened, in km/h.
pub fn draw_gains(pen: Pen, run: Run, time: F64, start_tick: Int) {
  for pump in pumps_between(run, max(tick_at(time - 1.0), start_tick) + 1, tick_at(time)) {
    (gain, age) = (words.in_kmh(pump.gain), time - seconds(pump.tick))
    if gain.abs() < 0.2 { continue }
    center = on_ground(run.poses[pump.tick].place, run.ground) - Vector(0.0, 3.0 + age)
    (sign, color) = if gain > 0.0 { ("+", "#0a7d55") } else { ("−", "#c62828") }
    pen.global_alpha = 1.0 - age.powi(4)
    tag(pen, "{sign}{gain.abs().to_fixed(1)}", center, color, shapes.paper)
  }

  pen.global_alpha = 1
}
