// The pavement in one year, and the rule by which its tiles break.
import ./curves { mix }
import ./grid { Tile, columns, rows, tile_count, tile_side }
import ./vector { Vector }

// Heights are whole micrometers, so that the rules about them are exact.
pub const meter = 1_000_000

// A tile breaks when two of its neighbors differ in height by more than this.
pub const break_limit = 400_000

pub fn to_meters(height: Int) -> F64 { F64(height) / F64(meter) }

pub fn from_meters(meters: F64) -> Int {
  (meters * F64(meter)).round().to_int_clamped(0, 1000 * meter)
}

// `lifts` has how far the roots raise each tile in a year.
pub type Pavement {
  pub readonly laid_in: Int,
  pub readonly year: Int,
  pub readonly heights: List<Int>,
  pub readonly lifts: List<u32>,
  pub readonly broken: List<Bool>,
}
  claim @heights.size == tile_count and @lifts.size == tile_count and @broken.size == tile_count
  claim @laid_in <= @year
  // A tile is broken exactly if its neighbors have differed beyond the limit after some year.
  claim every tile in 0..tile_count {
    @broken[tile] == has_been_beyond_limit(@heights, @lifts, @year - @laid_in, tile)
  }

spec fn has_been_beyond_limit(heights: [Int], lifts: [u32], age: Int, tile: Tile) -> Bool {
  require heights.size == tile_count and lifts.size == tile_count

  any years_ago in 0..age { was_beyond_limit(heights, lifts, years_ago, tile) }
}

// The limit is written out here, so that the claims don't follow a slip in `break_limit`.
spec fn was_beyond_limit(heights: [Int], lifts: [u32], years_ago: Int, tile: Tile) -> Bool {
  require heights.size == tile_count and lifts.size == tile_count

  any a in grid.neighbors(tile) {
    any b in grid.neighbors(tile) {
      (heights[a] - years_ago * lifts[a]) - (heights[b] - years_ago * lifts[b]) > 400_000
    }
  }
}

pub fn Pavement.laid(year: Int, height: fn(Vector) -> F64, lift: fn(Vector) -> F64) -> Pavement {
  claim result.year == year and result.laid_in == year
  claim every tile in 0..tile_count { not result.broken[tile] }

  Pavement {
    laid_in: year,
    year,
    heights: List.filled_by(tile_count, tile => from_meters(height(grid.center(tile)))),
    lifts: List.filled_by(tile_count, tile => u32(from_meters(lift(grid.center(tile))))),
    broken: List.filled(tile_count, false),
  }
}

spec fn neighbors_differ_beyond_limit(pavement: Pavement, tile: Tile) -> Bool {
  any a in grid.neighbors(tile) {
    any b in grid.neighbors(tile) { pavement.heights[a] - pavement.heights[b] > break_limit }
  }
}

// Nothing else changes a pavement once it's laid.
pub fn Pavement.age_one_year(edit self) {
  claim @year == old @year + 1 and @lifts == old @lifts and @laid_in == old @laid_in
  claim every tile in 0..tile_count { @heights[tile] == old @heights[tile] + @lifts[tile] }
  claim every tile in 0..tile_count {
    @broken[tile] == (old @broken[tile] or neighbors_differ_beyond_limit(self, tile))
  }

  @year += 1
  @heights = List.filled_by(tile_count, tile => @heights[tile] + @lifts[tile])
  @broken =
    List.filled_by(tile_count, tile => @broken[tile] or strain(@heights, tile) > break_limit)
}

fn strain(heights: [Int], tile: Tile) -> Int {
  [west, east, north, south] = grid.neighbors(tile)
  highest = max(max(heights[west], heights[east]), max(heights[north], heights[south]))
  lowest = min(min(heights[west], heights[east]), min(heights[north], heights[south]))
  highest - lowest
}

pub fn Pavement.after(self, years: Size) -> Pavement {
  claim result.year == @year + years and result.lifts == @lifts and result.laid_in == @laid_in
  claim every tile in 0..tile_count {
    result.heights[tile] == @heights[tile] + years * @lifts[tile]
  }

  claim every tile in 0..tile_count {
    if @broken[tile] { result.broken[tile] }
  }

  var later = copy self
  for _ in 0..years { later.age_one_year() }
  later
}

pub fn Pavement.broken_count(self) -> Int { @broken.count(is_broken => is_broken) }
pub fn Pavement.is_broken_at(self, place: Vector) -> Bool { @broken[grid.tile_at(place)] }

// The surface runs evenly from the middle of each tile to the middle of the next.
pub fn Pavement.height_at(self, place: Vector) -> Int {
  (column, east) = between_tiles(place.x, columns)
  (row, south) = between_tiles(place.y, rows)
  tile = row * columns + column
  blend(
    @heights[tile],
    @heights[tile + 1],
    @heights[tile + columns],
    @heights[tile + columns + 1],
    east,
    south,
  )
}

// The heights go from west to east, with the northern pair first.
fn blend(a: Int, b: Int, c: Int, d: Int, east: F64, south: F64) -> Int {
  // The surface is never above or below all four tiles, so it adds no slope of its own.
  spec lowest = min(min(a, b), min(c, d))
  spec highest = max(max(a, b), max(c, d))
  spec is_in_range =
    0 <= lowest and highest <= 1000 * meter and 0.0 <= east <= 1.0 and 0.0 <= south <= 1.0
  claim if is_in_range { lowest <= result <= highest }

  (upper, lower) = (mix(F64(a), F64(b), east), mix(F64(c), F64(d), east))
  height = mix(upper, lower, south)
  prove if is_in_range {
    lowest <= height.round().to_int_clamped(0, 1000 * meter) <= highest
  } by {
    rounds_into(upper, lower, height, lowest, highest)
  }

  height.round().to_int_clamped(0, 1000 * meter)
}

proof fn rounds_into(upper: F64, lower: F64, height: F64, lowest: Int, highest: Int) {
  require 0 <= lowest <= highest <= 1000 * meter
  require F64(lowest) - 0.01 <= upper <= F64(highest) + 0.01
  require F64(lowest) - 0.01 <= lower <= F64(highest) + 0.01
  require min(upper, lower) - 0.001 <= height <= max(upper, lower) + 0.001
  claim lowest <= height.round().to_int_clamped(0, 1000 * meter) <= highest

  prove F64(lowest) - 0.1 <= height <= F64(highest) + 0.1
  prove F64(lowest) - 0.7 <= height.round() <= F64(highest) + 0.7
}

pub fn Pavement.meters_at(self, place: Vector) -> F64 { to_meters(@height_at(place)) }

// Returns the rise for each meter along a heading.
pub fn Pavement.slope_at(self, place: Vector, heading: F64) -> F64 {
  reach = Vector.at_angle(heading) * 0.1
  to_meters(@height_at(place + reach) - @height_at(place - reach)) / 0.2
}

// Compares a place with the ground a meter to either side of it, along a heading. The result is
// positive in a dip, and negative on a crest.
pub fn Pavement.bend_at(self, place: Vector, heading: F64) -> Int {
  reach = Vector.at_angle(heading)
  @height_at(place + reach) + @height_at(place - reach) - 2 * @height_at(place)
}

// Returns the last tile whose middle comes before `meters`, and the share of the way to the next.
pub fn between_tiles(meters: F64, count: Int) -> (Int, F64) {
  claim if meters.abs() <= 1000.0 { 0.0 <= result.1 <= 1.0 }

  tiles = meters / tile_side - 0.5
  before = tiles.to_int_clamped(0, count - 2)
  (before, (tiles - F64(before)).clamp(0.0, 1.0))
}
