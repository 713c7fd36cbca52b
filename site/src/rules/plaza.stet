// Where the trees and gates stand, and how the roots spread under the pavement.
import math { tau }
import random
import ./curves { ease, mix, turn_between }
import ./grid
import ./pavement { Pavement }
import ./vector { Vector }

pub const planting_year = 1950
pub const first_year = 1970

// A run starts from rest on the side of this mound, since nobody may push.
const mound = Vector(4.0, 9.0)
const mound_height = 1.7
const mound_radius = 8.0
pub const start = Vector(5.8, 9.2)
pub const start_heading = 0.12

pub const trees = [Vector(20.0, 22.0), Vector(38.0, 20.0), Vector(56.0, 21.5)]
pub const trunk_radius = 0.9

// The gates weave out between the trees and back, so that a skater crosses root after root.
pub const gates = [
  Vector(21.0, 12.0),
  Vector(38.0, 30.5),
  Vector(55.0, 11.5),
  Vector(66.0, 21.5),
  Vector(55.0, 31.5),
  Vector(38.0, 9.5),
  Vector(21.0, 32.0),
  Vector(10.0, 23.0),
]

pub const gate_radius = 2.2

// A root leaves its tree at `angle`, and snakes from side to side as it goes.
type Root { tree: Vector, angle: F64, length: F64, yearly_lift: F64, snake_phase: F64 }

const roots_per_tree = 9

fn plant_roots(seed: u32) -> List<Root> {
  var rng = random.new(seed), roots = List<Root>()
  for tree in trees {
    first_angle = rng.float() * tau
    for i in 0..roots_per_tree {
      roots.push(Root {
        tree,
        angle: first_angle + (F64(i) + 0.2 * rng.float()) * tau / F64(roots_per_tree),
        length: mix(19.0, 25.0, rng.float()),
        yearly_lift: mix(0.0095, 0.0145, rng.float()),
        snake_phase: rng.float() * tau,
      })
    }
  }

  roots
}

// A root's ridge is narrow and steep by the trunk, so that's where tiles break first.
fn Root.lift_at(self, place: Vector) -> F64 {
  reach = @tree.distance_to(place)
  if reach > @length { return 0.0 }
  course = @angle + 0.06 * (reach * 0.55 + @snake_phase).sin()
  aside = turn_between(course, (place - @tree).angle()).abs() * reach
  half_width = min(0.5 + 0.28 * reach, 3.6)
  @yearly_lift * ease(aside, half_width, 0.0) * ease(reach, @length, 6.0) * @share_of_ground(place)
}

// A root thins out where another tree is nearer than its own.
fn Root.share_of_ground(self, place: Vector) -> F64 {
  reach = @tree.distance_to(place)
  var nearest = reach
  for tree in trees { nearest = min(nearest, tree.distance_to(place)) }
  ease(reach - nearest, 5.0, 0.0)
}

// Where roots cross, they lift the ground by less than their sum.
fn yearly_lift(roots: [Root], place: Vector) -> F64 {
  roots.sum(root => root.lift_at(place).powi(2)).sqrt()
}

// The masons built the mound, and a low bank round the edge that turns skaters back.
fn height_as_laid(place: Vector) -> F64 {
  from_edge = min(min(place.x, grid.width - place.x), min(place.y, grid.depth - place.y))
  bank = 0.5 * (1.0 - min(from_edge / 3.5, 1.0)).powi(2)
  mix(bank, mound_height, ease(mound.distance_to(place), mound_radius, 0.0))
}

// Returns the pavement as the first skater finds it. Each seed grows other roots.
pub fn first_pavement(seed: u32) -> Pavement {
  claim result.year == first_year

  roots = plant_roots(seed)
  laid = Pavement.laid(planting_year, height_as_laid, place => yearly_lift(roots, place))
  laid.after(first_year - planting_year)
}
