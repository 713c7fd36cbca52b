// The sand and the sea round the plaza, and the curb that it stands on.
import browser
import math { pi }
import ../rules/grid
import ../rules/pavement { Pavement }
import ../rules/vector { Vector }
import ./camera { on_ground, project }
import ./noise { noise }
import ./shapes { Pen, disc, line, polygon, shadow }

pub const sand = "#ecd5a7"

const waters: List<Text> = ["#d9bd8c", "#f8f6ec", "#8fdcd0", "#4cc0c4", "#2a9fb8", "#1f86a8"]
const parasol_colors: List<Text> = ["#ef5b3c", "#f6b93b", "#1f9e9a", "#f8f6ec"]

pub fn draw_beach(pen: Pen, seconds: F64) {
  for band, color in waters { polygon(pen, shoreline(F64(band), seconds), color) }
  for i in 0..28 {
    y = if i % 2 == 0 { -3.2 } else { grid.depth + 5.5 }
    foot = project(Vector(2.7 * F64(i) + 3.0 * noise(i, 0), y + 1.6 * noise(i, 1)), 0.0)
    draw_parasol(pen, foot, parasol_colors[(noise(i, 2) * 4.0).to_int_clamped(0, 3)])
  }
}

// Each band of water covers all that's north of its own lapping edge.
fn shoreline(band: F64, seconds: F64) -> List<Vector> {
  edge = List.filled_by(150, i => {
    x = F64(i) - 40.0
    lap = 0.25 * (x * 0.35 + band * 0.6 + seconds * 0.5).sin()
      + 0.3 * (seconds * 0.8 - band * 0.4).sin()
    Vector(x, -3.9 - 0.22 * band * (band + 1.0) + lap)
  })

  [Vector(-400.0, -400.0), Vector(-400.0, edge[0].y)]
    + edge
    + [Vector(400.0, edge[0].y), Vector(400.0, -400.0)]
}

fn draw_parasol(pen: Pen, foot: Vector, color: Str) {
  top = foot + Vector(0.1, -1.4)
  disc(pen, foot + Vector(0.7, -0.1), 0.9, shadow, squash: 0.35)
  line(pen, [foot, top], "#7a6248", 0.06)
  pen.begin_path()
  pen.ellipse(top.x, top.y, 0.95, 0.5, 0.08, pi, 0)
  pen.fill_style = color
  pen.fill()
}

pub fn draw_curb(pen: Pen, ground: Pavement) {
  (west, east, north, south) = (0.0, grid.width, 0.25, grid.depth - 0.25)
  front = edge(Vector(east, south), Vector(west, south), ground)
  polygon(
    pen,
    front + [project(Vector(west, south), -0.3), project(Vector(east, south), -0.3)],
    "#a08d74",
  )
  rim = front
    + edge(Vector(west, south), Vector(west, north), ground)
    + edge(Vector(west, north), Vector(east, north), ground)
    + edge(Vector(east, north), Vector(east, south), ground)
  line(pen, rim, "#f5ecdb", 0.3)
}

fn edge(from: Vector, to: Vector, ground: Pavement) -> List<Vector> {
  List.filled_by(61, i => on_ground(from + (to - from) * (F64(i) / 60.0), ground))
}
