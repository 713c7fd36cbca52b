// The plaza is seen from the south and above, with no perspective. So the ground can be painted
// once, and the camera only has to slide and scale it. The flat picture is measured in meters too.
import math { tau }
import ../rules/curves { mix }
import ../rules/grid
import ../rules/pavement { Pavement }
import ../rules/rider { Rider }
import ../rules/vector { Vector }

// These say how far down the picture a meter south goes, and how far up a meter of height does.
pub const tilt = 0.66
pub const rise = 1.05

pub fn project(place: Vector, height: F64) -> Vector {
  Vector(place.x, place.y * tilt - height * rise)
}

pub fn on_ground(place: Vector, ground: Pavement) -> Vector {
  project(place, ground.meters_at(place))
}

pub fn ring(center: Vector, radius: F64, ground: Pavement) -> List<Vector> {
  List.filled_by(41, i => on_ground(center + Vector.at_angle(F64(i) * tau / 40.0) * radius, ground))
}

// `scale` is in CSS pixels for each meter.
pub data Camera { center: Vector, scale: F64 }

// On a tall screen the whole plaza would be tiny, so there its ends are left out.
pub fn Camera.overview(screen: Vector) -> Camera {
  fitting = min(screen.x / (grid.width + 4.0), screen.y / (grid.depth * tilt + 8.0))
  Camera {
    center: project(Vector(grid.width, grid.depth) / 2.0, 2.0),
    scale: max(fitting, screen.y / 60.0),
  }
}

// This comes close to a place, but shows little of the sand at either end of the plaza.
pub fn Camera.over(place: Vector, screen: Vector) -> Camera {
  scale = (screen.x * screen.y).sqrt() / 22.0
  aim = project(place, 1.0)
  margin = min(screen.x / scale / 2.0 - 2.0, grid.width / 2.0)
  Camera { center: Vector(aim.x.clamp(margin, grid.width - margin), aim.y), scale }
}

// The camera looks further ahead of a faster skater.
pub fn Camera.following(rider: Rider, screen: Vector) -> Camera {
  Camera.over(rider.ahead(rider.speed() * 0.7), screen)
}

// This keeps the skater clear of the title, which is to the left or, on a tall screen, below.
pub fn Camera.beside_title(rider: Rider, screen: Vector) -> Camera {
  scale = (screen.x * screen.y).sqrt() / 26.0
  shift = if screen.x > screen.y { Vector(-230.0, 0.0) } else { Vector(0.0, 220.0) }
  Camera { center: project(rider.ahead(rider.speed() * 0.35), 1.0) + shift / scale, scale }
}

// Slides up just far enough, if at all, that a skater's head is below a row of the screen.
pub fn Camera.keeping_below(self, row: F64, feet: Vector, screen: Vector) -> Camera {
  head = @to_screen(feet - Vector(0.0, 2.7), screen)
  Camera { ..self, center: @center - Vector(0.0, max(row - head.y, 0.0) / @scale) }
}

pub fn Camera.eased_toward(self, goal: Camera, seconds: F64) -> Camera {
  share = 1.0 - (-3.5 * seconds).exp()
  Camera {
    center: @center + (goal.center - @center) * share,
    scale: mix(@scale, goal.scale, share),
  }
}

pub fn Camera.to_screen(self, point: Vector, screen: Vector) -> Vector {
  (point - @center) * @scale + screen / 2.0
}
