// A side view of the ground that's coming, where a dip is easier to see than from above.
import browser
import ../rules/curves { mix }
import ../rules/energy { upright }
import ../rules/pavement { Pavement }
import ../rules/rider { Rider }
import ../rules/vector { Vector }
import ./cues { stance_color }
import ./shapes { Pen, disc, line, paper, polygon }

const meters_behind = 2.5
const meters_shown = 12.5
const steps = 60

pub fn draw_profile(pen: Pen, screen: Vector, rider: Rider, ground: Pavement) {
  distances = List.filled_by(steps + 1, i => F64(i) * meters_shown / F64(steps) - meters_behind)
  points = distances.map(meters => surface_point(meters, screen, rider, ground))
  pen.clear_rect(0, 0, screen.x, screen.y)
  polygon(pen, points + [screen, Vector(0.0, screen.y)], "#34384d")
  for i in 0..steps {
    line(pen, points[i..i + 2], stance_color(rider, distances[i], ground), 6.0)
  }

  draw_figure(pen, surface_point(0.0, screen, rider, ground), F64(rider.stance) / F64(upright))
}

// Small differences of height are stretched, and large ones are squeezed to fit.
fn surface_point(meters_ahead: F64, screen: Vector, rider: Rider, ground: Pavement) -> Vector {
  rise = ground.meters_at(rider.ahead(meters_ahead)) - ground.meters_at(rider.place)
  Vector(
    screen.x * (meters_ahead + meters_behind) / meters_shown,
    screen.y * (0.58 - 0.42 * rise / (0.25 + rise.abs())),
  )
}

fn draw_figure(pen: Pen, foot: Vector, standing: F64) {
  knee = foot + Vector(mix(8.0, 2.0, standing), -mix(14.0, 16.0, standing))
  hips = foot + Vector(mix(-5.0, 0.0, standing), -mix(15.0, 24.0, standing))
  neck = foot + Vector(mix(5.0, 1.0, standing), -mix(23.0, 35.0, standing))
  line(pen, [foot + Vector(-10.0, -7.0), foot + Vector(10.0, -7.0)], paper, 3.0)
  line(pen, [foot + Vector(0.0, -8.0), knee, hips, neck], paper, 4.0)
  disc(pen, neck + Vector(1.5, -6.0), 4.5, paper)
}
