// A gate is a ring on the ground, under a string of bunting that carries its number.
import browser
import math { pi }
import ../rules/pavement { Pavement }
import ../rules/plaza { gate_radius, gates }
import ../rules/vector { Vector }
import ./camera { on_ground, ring }
import ./colors
import ./shapes { Pen, disc, ink, label, line, paper, polygon }

const flag_colors: List<Text> = ["#ff3d81", "#ffd23f", "#19c3b1"]

const ring_width = 0.16

pub fn draw_ring(pen: Pen, gate: Int, ground: Pavement, seconds: F64) {
  edge = ring(gates[gate], gate_radius, ground)
  polygon(pen, edge, "rgb(255 61 129 / 0.38)")
  line(pen, edge, colors.gate, ring_width)
  ripple = seconds.floor_mod(1.2) / 1.2
  line(
    pen,
    ring(gates[gate], gate_radius * ripple, ground),
    "rgb(255 255 255 / {1.0 - ripple})",
    0.08,
  )
}

// Adds the ring's edge to the pen's path.
pub fn trace_ring(pen: Pen, gate: Int, ground: Pavement) {
  edge = ring(gates[gate], gate_radius, ground)
  for i in 1..edge.size {
    shapes.trace_around(pen, edge[i - 1], edge[i], ring_width / 2.0)
  }
}

// The posts stand on a diagonal, so that the bunting shows whichever way the course runs.
pub fn draw_gate(pen: Pen, gate: Int, ground: Pavement, gates_reached: Int) {
  across = Vector.at_angle(if gate % 2 == 0 { 0.7 } else { -0.7 }) * gate_radius
  (left, right) = (on_ground(gates[gate] - across, ground), on_ground(gates[gate] + across, ground))
  up = Vector(0.0, -3.0)
  string = List.filled_by(11, i => {
    share = F64(i) / 10.0
    left + (right - left) * share + up + Vector(0.0, 0.35 * (share * pi).sin())
  })

  pen.global_alpha = if gate < gates_reached { 0.35 } else { 1.0 }
  for foot in [left, right] {
    line(pen, [foot, foot + Vector(1.6, -0.35)], shapes.shadow, 0.12)
    line(pen, [foot, foot + up], ink, 0.17)
    line(pen, [foot, foot + up], if gate == gates_reached { colors.gate } else { paper }, 0.09)
  }

  for i in 0..10 {
    tip = (string[i] + string[i + 1]) / 2.0 + Vector(0.0, 0.55)
    polygon(pen, [string[i], string[i + 1], tip], flag_colors[i % 3])
  }

  line(pen, string, ink, 0.05)
  draw_number(pen, gate, string[5] - Vector(0.0, 0.3), 0.5, gate == gates_reached)
  pen.global_alpha = 1
}

pub fn draw_number(pen: Pen, gate: Int, center: Vector, radius: F64, is_next: Bool) {
  disc(pen, center, radius * 1.14, paper)
  disc(pen, center, radius, if is_next { colors.gate } else { ink })
  label(pen, "{gate + 1}", center, radius * 1.3, paper)
}
