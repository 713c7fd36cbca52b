import ../rules/vector { Vector }
import ./camera

// Returns the average red and blue round the place where the camera puts a point of the ground.
fn color_near(place: Vector, ground: Pavement) -> (Int, Int) {
  relief = Relief(ground).paint_strip(0, 72 * 8, Mosaic(8))
  point = camera.on_ground(place, ground)
  (left, top) =
    ((point.x * 8.0).to_int_clamped() - 8, ((point.y + headroom) * 8.0).to_int_clamped() - 2)
  var red = 0, blue = 0
  for y in top..top + 4 {
    for x in left..left + 16 {
      red += relief.rgba[4 * (y * relief.width + x)]
      blue += relief.rgba[4 * (y * relief.width + x) + 2]
    }
  }

  (red / 64, blue / 64)
}

test "a slope that faces the sun is brighter than one that faces away" {
  ridge = Pavement.laid(2000, place => max(1.0 - 0.2 * (place.x - 30.0).abs(), 0.0), _ => 0.0)
  expect color_near(Vector(27.0, 20.0), ridge).0 > color_near(Vector(33.0, 20.0), ridge).0 + 50
}

test "red earth shows just where tiles have broken, at the height of the ground there" {
  step = Pavement.laid(2000, place => 3.0 - 0.5 * (place.y - 20.0).clamp(-1.0, 1.0), _ => 0.0)
  (years, y, shows_earth) =
    each((0, 20.0, false), (1, 20.0, true), (1, 17.0, false), (1, 23.0, false))
  (red, blue) = color_near(Vector(30.0, y), step.after(years))
  expect (red > blue + 40) == shows_earth
}
