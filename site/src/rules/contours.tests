import math { tau }
import ./plaza

test "level ground has no contours" {
  expect contours_of(Pavement.laid(2000, _ => 0.5, _ => 0.0)).is_empty()
}

test "a cone's contours are whole circles, 10 cm apart in height" {
  peak = Vector(30.0, 20.0)
  cone = Pavement.laid(2000, place => max(0.95 - 0.1 * place.distance_to(peak), 0.0), _ => 0.0)
  (level, radius) = each((1, 8.5), (5, 4.5), (10, 0.0))
  ring = contours_of(cone).filter(segment => segment.level == level)
  expect (ring.sum(segment => segment.from.distance_to(segment.to)) - tau * radius).abs() < 0.1
}

test "every contour of an old plaza lies at its own height" {
  ground = plaza.first_pavement(1).after(60)
  for segment in contours_of(ground) {
    expect ground.height_at(segment.from) == segment.level * interval
    expect ground.height_at(segment.to) == segment.level * interval
  }
}
