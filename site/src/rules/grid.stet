// The plaza is a grid of square tiles, which are numbered row by row from the northwest corner.
import ./vector { Vector }

pub const columns = 144
pub const rows = 84
pub const tile_count = columns * rows

// These are in meters.
pub const tile_side = 0.5
pub const width = F64(columns) * tile_side
pub const depth = F64(rows) * tile_side

pub type Tile = Int where 0 <= it < tile_count

pub fn center(tile: Tile) -> Vector {
  Vector(F64(tile % columns) + 0.5, F64(tile / columns) + 0.5) * tile_side
}

// A place outside the plaza gets the nearest tile.
pub fn tile_at(place: Vector) -> Tile {
  column = (place.x / tile_side).to_int_clamped(0, columns - 1)
  row = (place.y / tile_side).to_int_clamped(0, rows - 1)
  row * columns + column
}

pub spec fn share_a_side(a: Int, b: Int) -> Bool {
  (a / columns == b / columns and (a - b == 1 or b - a == 1))
    or a - b == columns
    or b - a == columns
}

// Returns the tiles to the west, east, north and south. At an edge of the plaza, the opposite
// neighbor stands in for the missing one.
pub fn neighbors(tile: Tile) -> [Tile; 4] {
  claim every other in 0..tile_count { result.has(other) == share_a_side(tile, other) }

  (column, row) = (tile % columns, tile / columns)
  [
    if column > 0 { tile - 1 } else { tile + 1 },
    if column < columns - 1 { tile + 1 } else { tile - 1 },
    if row > 0 { tile - columns } else { tile + columns },
    if row < rows - 1 { tile + columns } else { tile - columns },
  ]
}
