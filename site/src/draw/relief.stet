// Paints the mosaic over a pavement's hills, pixel by pixel. Each column of the picture is a slice
// of ground from south to north, in which the nearer ground hides the further.
import ../rules/curves { mix }
import ../rules/grid { Tile, columns, rows, tile_count, tile_side }
import ../rules/pavement { Pavement, between_tiles, to_meters }
import ./camera { rise, tilt }
import ./mosaic { Mosaic, to_byte }

// The picture begins this many meters above the plaza's north edge, to leave room for its hills.
pub const headroom = 1.0

pub const picture_height = grid.depth * tilt + headroom

pub type Relief { surfaces: List<Surface> }

// A part of the picture that runs from its top to its bottom.
pub data Strip { left: Int, width: Int, height: Int, rgba: List<u8> }

// `light` runs from -1 in shade to 1 in full sun, and `damage` from 0 to 1.
data Surface { height: F64, light: F64, damage: F64 }
Surface is vector

// The sun is low in the west-southwest. Dips are darker too, whichever way they run.
pub fn light_on(tile: Tile, ground: Pavement) -> F64 {
  [west, east, north, south] = grid.neighbors(tile)
  heights = ground.heights
  facing_sun = 2 * (heights[east] - heights[west]) + heights[north] - heights[south]
  hollow = heights[west] + heights[east] + heights[north] + heights[south] - 4 * heights[tile]
  light = 0.25 + 4.5 * to_meters(facing_sun) - 7.0 * to_meters(hollow)

  // This curve makes the most of faint ripples, and still tells steep ramps apart.
  light / (1.0 + light.abs())
}

pub fn Relief.new(ground: Pavement) -> Relief {
  surfaces = List.filled_by(tile_count, tile => Surface {
    height: to_meters(ground.heights[tile]),
    light: light_on(tile, ground),
    damage: if ground.broken[tile] { 1.0 } else { 0.0 },
  })

  Relief { surfaces }
}

pub fn Relief.paint_strip(self, left: Int, width: Int, mosaic: Mosaic) -> Strip {
  height = (picture_height * F64(mosaic.pixels_per_meter)).to_int_clamped()
  var strip = Strip { left, width, height, rgba: List.filled(4 * width * height, u8(0)) }
  for x in left..left + width { strip.paint_column(x, @surfaces, mosaic) }
  strip
}

fn Strip.paint_column(edit self, x: Int, surfaces: [Surface], mosaic: Mosaic) {
  scale = F64(mosaic.pixels_per_meter)
  (column, east) = between_tiles(F64(x) / scale, columns)
  slice = List.filled_by(rows, row => {
    surfaces[row * columns + column] * (1.0 - east) + surfaces[row * columns + column + 1] * east
  })

  first_stone = x % mosaic.side * mosaic.side
  var y = (picture_y(rows - 1, slice) * scale).to_int_clamped(0, @height - 1)
  for row in reverse 0..rows - 1 {
    (far, near) = (slice[row], slice[row + 1])
    (top, bottom) = (picture_y(row, slice) * scale, picture_y(row + 1, slice) * scale)
    while y >= 0 and F64(y) > top {
      share = (F64(y) - top) / (bottom - top)
      south = ((F64(row) + share) * tile_side * scale).to_int_clamped(0, 100_000)
      stone = first_stone + south % mosaic.side
      is_loose = 225.0 * mix(far.damage, near.damage, share) > F64(mosaic.grips[stone])
      @paint_pixel(
        y * @width + x - @left,
        F64(mosaic.tones[stone]),
        is_loose,
        mix(far.light, near.light, share),
      )
      y -= 1
    }
  }
}

fn picture_y(row: Int, slice: [Surface]) -> F64 {
  headroom + (F64(row) + 0.5) * tile_side * tilt - slice[row].height * rise
}

// Sunlight is warm and shade is blue. Where a stone has come loose, red earth shows.
fn Strip.paint_pixel(edit self, pixel: Int, tone: F64, is_loose: Bool, light: F64) {
  red = if is_loose { 156.0 + 0.14 * tone } else { tone }
  green = if is_loose { 96.0 + 0.11 * tone } else { tone }
  blue = if is_loose { 64.0 + 0.08 * tone } else { tone }
  @rgba[4 * pixel] = to_byte(red * (0.82 + 0.26 * light) + 30.0 * light)
  @rgba[4 * pixel + 1] = to_byte(green * (0.81 + 0.21 * light) + 25.0 * light)
  @rgba[4 * pixel + 2] = to_byte(blue * (0.79 + 0.11 * light) + 16.0 * light + 8.0)
  @rgba[4 * pixel + 3] = 255
}
