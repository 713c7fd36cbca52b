// Finds a pavement's contour lines by marching squares.
import ./grid { Tile, columns, rows }
import ./pavement { Pavement, meter }
import ./vector { Vector }

pub const interval = meter / 10

// A short piece of the line along which the ground is `level` intervals high.
pub data Segment { level: Int, from: Vector, to: Vector }

pub fn contours_of(ground: Pavement) -> List<Segment> {
  var segments = List<Segment>()
  for row in 0..rows - 1 {
    for column in 0..columns - 1 { trace_square(row * columns + column, ground, edit segments) }
  }

  segments
}

// A square's corners are the middles of four tiles. A level crosses two of its sides, or all four.
fn trace_square(northwest: Tile, ground: Pavement, edit segments: List<Segment>) {
  corners: [Tile; 4] = [northwest, northwest + 1, northwest + columns + 1, northwest + columns]
  levels = corners.map(corner => ground.heights[corner] / interval).sorted()
  for level in levels[0] + 1..=levels[3] {
    var points = List<Vector>()
    for i, corner in corners {
      if crossing(corner, corners[(i + 1) % 4], level * interval, ground) is some(point) {
        points.push(point)
      }
    }

    for pair in points.chunks(2) { segments.push(Segment { level, from: pair[0], to: pair[1] }) }
  }
}

fn crossing(from: Tile, to: Tile, height: Int, ground: Pavement) -> Vector? {
  (start, end) = (ground.heights[from], ground.heights[to])
  if (start < height) == (end < height) { return none }
  grid.center(from)
    + (grid.center(to) - grid.center(from)) * (F64(height - start) / F64(end - start))
}
