// The three trees, which are a flame tree, a yellow ipê and a jacaranda.
import browser
import math { tau }
import ../rules/curves { mix }
import ../rules/pavement { Pavement }
import ../rules/plaza
import ../rules/vector { Vector }
import ./camera { on_ground, tilt }
import ./noise { noise }
import ./shapes { Pen, disc, line, polygon }

// Each tree's blossom, from its shade to its highlight.
const blossoms: List<List<Text>> = [
  ["#b23a2a", "#e4572e", "#fb8b4c"],
  ["#c98d14", "#f2bd27", "#ffe06b"],
  ["#6550ae", "#8f74db", "#bba4f5"],
]

const clump_count = 110

// A tree's size is 1 in the first year, and about 2 in the last.
fn size_in(year: Int) -> F64 { (F64(year - plaza.planting_year) / 20.0).sqrt() }

// Draws what lies flat under a tree: its shade, its bed, its bare roots and its fallen petals.
pub fn draw_tree_bed(pen: Pen, tree: Int, ground: Pavement) {
  (place, size) = (plaza.trees[tree], size_in(ground.year))
  foot = on_ground(place, ground)
  pen.begin_path()
  for i in 0..clump_count {
    spot = foot + Vector(1.9 * size, -0.3) + clump(tree, i) * size
    pen.move_to(spot.x, spot.y)
    pen.ellipse(spot.x, spot.y, 0.2 * size, 0.12 * size, 0, 0, tau)
  }

  pen.fill_style = shapes.shadow
  pen.fill()
  disc(pen, foot, plaza.trunk_radius + 0.15, "#6b4630", squash: tilt)
  for i in 0..9 {
    out = Vector.at_angle((F64(i) + 0.6 * noise(i, tree)) * tau / 9.0)
    side = out.turned_right() * (0.17 * size)
    tip = place + out * (size * size * mix(0.4, 0.7, noise(i, tree + 3)))
    polygon(
      pen,
      [place + side, tip, place - side].map(corner => on_ground(corner, ground)),
      "#4f3526",
    )
  }

  for i in 0..70 {
    spot =
      place + Vector.at_angle(noise(i, tree + 6) * tau) * (1.0 + 2.4 * size * noise(i, tree + 9))
    disc(pen, on_ground(spot, ground), 0.07, blossoms[tree][1 + i % 2], squash: tilt)
  }
}

// Returns the middle of a tree's crown, and how far the crown reaches from there.
pub fn crown_of(tree: Int, ground: Pavement) -> (Vector, F64) {
  size = size_in(ground.year)
  (on_ground(plaza.trees[tree], ground) + Vector(0.0, -1.5 - 1.6 * size), 2.4 * size)
}

pub fn draw_trunk(pen: Pen, tree: Int, ground: Pavement, branch_opacity: F64) {
  (foot, size) = (on_ground(plaza.trees[tree], ground), size_in(ground.year))
  (crown, _) = crown_of(tree, ground)
  fork = foot + (crown - foot) * 0.42 + Vector(0.08, 0.0)
  pen.global_alpha = branch_opacity
  for i in -2..=2 {
    elbow = fork + Vector(0.42 * F64(i), -0.5) * size
    line(pen, [fork, elbow, crown + Vector(0.6 * F64(i), 0.1) * size], "#4f3526", 0.13 * size)
  }

  pen.global_alpha = 1
  line(pen, [foot - Vector(0.0, 0.1 * size), fork], "#4f3526", 0.5 * size)
  line(
    pen,
    [foot - Vector(0.14, 0.1) * size, fork - Vector(0.14 * size, 0.0)],
    "#86603f",
    0.14 * size,
  )
}

// Draws a tree's crown round the pen's origin.
pub fn draw_crown(pen: Pen, tree: Int, year: Int) {
  size = size_in(year)
  draw_foliage(pen, tree, Vector(0.1, 0.14) * size, size, 0.28, "#27553c")
  draw_foliage(pen, tree + 3, Vector {}, size, 0.2, "#3f7d48")
  for layer, color in blossoms[tree] {
    toward_sun = Vector(-0.09, -0.12) * (size * F64(layer + 1))
    spread = size * (1.0 - 0.07 * F64(layer))
    draw_foliage(pen, tree + 6 + 3 * layer, toward_sun, spread, 0.16 - 0.04 * F64(layer), color)
  }
}

fn draw_foliage(pen: Pen, pattern: Int, center: Vector, size: F64, clump_radius: F64, color: Str) {
  pen.begin_path()
  for i in 0..clump_count {
    spot = center + clump(pattern, i) * size
    pen.move_to(spot.x, spot.y)
    pen.arc(spot.x, spot.y, size * clump_radius * mix(0.6, 1.2, noise(i, pattern + 40)), 0, tau)
  }

  pen.fill_style = color
  pen.fill()
}

// Clumps spiral outward by the golden angle, which spreads them evenly over a low dome.
fn clump(pattern: Int, i: Int) -> Vector {
  spot = Vector.at_angle(F64(i) * 2.4 + noise(i, pattern) + F64(pattern))
    * (F64(i) / F64(clump_count)).sqrt()
  Vector(1.8 * spot.x, spot.y * (if spot.y < 0.0 { 0.95 } else { 0.5 }))
}
