// Level ground, where one tile rises by 10 cm a year.
fn with_one_root(under: Tile) -> Pavement {
  Pavement.laid(2000, _ => 0.0, place => if grid.tile_at(place) == under { 0.1 } else { 0.0 })
}

fn broken_tiles(pavement: Pavement) -> List<Int> {
  List.filled_by(tile_count, tile => Int(tile)).filter(tile => pavement.broken[tile])
}

test "tiles hold at the limit, and beyond it those round the raised one break" {
  pavement = with_one_root(1000)
  expect pavement.after(4).broken_count() == 0
  expect broken_tiles(pavement.after(5)) == [856, 999, 1001, 1144]
}

test "a tile at the end of a row is no neighbor of the next row's first" {
  expect broken_tiles(with_one_root(143).after(5)) == [142, 287]
}

test "a tile stays broken when its neighbors come level again" {
  pit = Pavement.laid(
    2000,
    place => if grid.tile_at(place) == 0 { 0.0 } else { 1.0 },
    place => if grid.tile_at(place) == 0 { 0.25 } else { 0.0 },
  )
  level = pit.after(4)
  expect level.heights.all(height => height == meter)
  expect broken_tiles(level) == [1, 144]
}

test "the surface runs evenly between tiles, and is level past the outermost" {
  slope = Pavement.laid(2000, place => place.x * 0.1 + place.y * 0.01, _ => 0.0)
  expect slope.height_at(Vector(10.1, 20.3)) == 1_213_000
  expect slope.height_at(Vector(-5.0, 0.0)) == 27_500
  expect slope.height_at(Vector(500.0, 500.0)) == 7_592_500
}

test "the surface weighs the tiles round a place by how near they are, broken or not" {
  rough =
    Pavement.laid(2000, place => (place.x * 7.3 + place.y * place.y).floor_mod(1.0), _ => 0.01)
  ground = rough.after(each(0, 30))
  for i in 0..100 {
    place = Vector(0.3 + 0.72 * F64(i), 0.3 + 0.418 * F64(i * 37 % 100))
    var expected = 0.0
    for tile, height in ground.heights {
      gap = (grid.center(tile) - place) / 0.5
      expected += F64(height) * max(1.0 - gap.x.abs(), 0.0) * max(1.0 - gap.y.abs(), 0.0)
    }

    expect (F64(ground.height_at(place)) - expected).abs() < 0.51
  }
}
