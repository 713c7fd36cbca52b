// Level ground, where one tile rises by 10 cm a year.
fn with_one_root(under: Tile) -> Pavement {
  Pavement.laid(2000, _ => 0.0, place => if grid.tile_at(place) == under { 0.1 } else { 0.0 })
}

fn broken_tiles(pavement: Pavement) -> List<Int> {
  List.filled_by(tile_count, tile => Int(tile)).filter(tile => pavement.broken[tile])
}

test "tiles hold at the limit, and beyond it those round the raised one break" {
  pavement = with_one_root(1000)
  expect pavement.after(4).broken_count() == 0
  expect broken_tiles(pavement.after(5)) == [856, 999, 1001, 1144]
}

test "a tile at the end of a row is no neighbor of the next row's first" {
  expect broken_tiles(with_one_root(143).after(5)) == [142, 287]
}

test "a tile stays broken when its neighbors come level again" {
  pit = Pavement.laid(
    2000,
    place => if grid.tile_at(place) == 0 { 0.0 } else { 1.0 },
    place => if grid.tile_at(place) == 0 { 0.25 } else { 0.0 },
  )
  level = pit.after(4)
  expect level.heights.all(height => height == meter)
  expect broken_tiles(level) == [1, 144]
}

test "the surface runs evenly between tiles, and is level past the outermost" {
  slope = Pavement.laid(2000, place => place.x * 0.1 + place.y * 0.01, _ => 0.0)
  expect slope.height_at(Vector(10.1, 20.3)) == 1_213_000
  expect slope.height_at(Vector(-5.0, 0.0)) == 27_500
  expect slope.height_at(Vector(500.0, 500.0)) == 7_592_500
}
