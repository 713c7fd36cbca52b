// The plaza is seen from the south and above, with no perspective. So the ground can be painted
// once, and the camera only has to slide and scale it. The flat picture is measured in meters too.
import ../rules/curves { mix }
import ../rules/grid
import ../rules/pavement { Pavement }
import ../rules/rider { Rider }
import ../rules/vector { Vector }

// These say how far down the picture a meter south goes, and how far up a meter of height does.
pub const tilt = 0.66
pub const rise = 1.05

pub fn project(place: Vector, height: F64) -> Vector {
  Vector(place.x, place.y * tilt - height * rise)
}

pub fn on_ground(place: Vector, ground: Pavement) -> Vector {
  project(place, ground.meters_at(place))
}

// `scale` is in CSS pixels for each meter.
pub data Camera { center: Vector, scale: F64 }

pub fn Camera.overview(screen: Vector) -> Camera {
  Camera {
    center: project(Vector(grid.width, grid.depth) / 2.0, 2.0),
    scale: min(screen.x / (grid.width + 4.0), screen.y / (grid.depth * tilt + 8.0)),
  }
}

// The camera looks further ahead of a faster skater.
pub fn Camera.following(rider: Rider, screen: Vector) -> Camera {
  Camera {
    center: project(rider.ahead(rider.speed() * 0.7), 1.0),
    scale: (screen.x * screen.y).sqrt() / 22.0,
  }
}

pub fn Camera.eased_toward(self, goal: Camera, seconds: F64) -> Camera {
  share = 1.0 - (-3.5 * seconds).exp()
  Camera {
    center: @center + (goal.center - @center) * share,
    scale: mix(@scale, goal.scale, share),
  }
}

pub fn Camera.to_screen(self, point: Vector, screen: Vector) -> Vector {
  (point - @center) * @scale + screen / 2.0
}
