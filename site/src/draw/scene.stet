// Puts one frame together, from back to front.
import browser
import ../rules/curves { ease, mix }
import ../rules/pavement { Pavement }
import ../rules/plaza
import ../rules/run { Run }
import ../rules/vector { Vector }
import ./beach
import ./camera { Camera }
import ./colors { color_of }
import ./cues
import ./gates
import ./ghosts { draw_ghost }
import ./picture { Picture }
import ./shapes { Pen }
import ./skater { Outfit }
import ./studio { Studio }
import ./tags { Ghost }
import ./trees

// The star is the run that the camera follows, and `time` is the seconds since it began. Up to
// `start_tick` it was a ghost's run.
pub type Scene {
  pub readonly ground: Frozen<Pavement>,
  pub readonly star: read Run? = none,
  ghosts: [Ghost] = [],
  pub readonly time: F64 = 0.0,
  start_tick: Int = 0,
}
  // A run is only ever shown on its own pavement.
  claim if @star is some(star) { @ground == star.ground }

// Something that stands up from the ground, and so hides what's north of it.
type Figure = tree(Int) | gate(Int) | ghost(Int) | star

pub fn Scene.of_run(star: Run, ghosts: [Ghost], time: F64, start_tick: Int = 0) -> Scene {
  Scene { ground: star.ground, star, ghosts, time, start_tick }
}

pub fn Scene.deserted(ground: Frozen<Pavement>) -> Scene { Scene { ground } }

pub fn Scene.draw(self, pen: Pen, screen: Vector, lens: Camera, studio: Studio, seconds: F64) {
  proved require studio.picture.ground == @ground

  pen.fill_style = beach.sand
  pen.fill_rect(0, 0, screen.x, screen.y)
  pen.save()
  origin = lens.to_screen(Vector {}, screen)
  pen.transform(lens.scale, 0, 0, lens.scale, origin.x, origin.y)
  beach.draw_beach(pen, seconds)
  studio.draw_ground(pen)
  beach.draw_curb(pen, @ground)
  @draw_markings(pen, seconds)
  for (_, figure) in @figures() { @draw_figure(pen, figure, studio.picture) }
  if not @ghosts.is_empty() { @uncover_cues(pen, studio.picture, seconds) }
  if @star is some(star) { cues.draw_gains(pen, star, @time, @start_tick) }
  pen.restore()
}

fn Scene.gates_reached(self) -> Int { @star?.gates_reached_by(run.tick_at(@time)) else 0 }

fn Scene.draw_markings(self, pen: Pen, seconds: F64) {
  star = @star else return
  rider = star.pose_after(@time)
  cues.draw_trail(pen, star, @time)
  if plaza.gates.get(@gates_reached()) is some(gate) {
    gates.draw_ring(pen, @gates_reached(), @ground, seconds)
    cues.draw_compass(pen, rider, gate, @ground)
    cues.draw_guide(pen, rider, @ground)
  }

  skater.draw_shadow(pen, rider, @ground)
}

// A ghost may stand in front of a tree, and a tree in front of a dot, but no ghost may hide the
// way. No order of painting gives all three, so the cues' own shapes are painted again with no
// ghosts.
fn Scene.uncover_cues(self, pen: Pen, picture: Picture, seconds: F64) {
  star = @star else return
  gate = plaza.gates.get(@gates_reached()) else return
  pen.save()
  cues.trace_compass_and_guide(pen, star.pose_after(@time), gate, @ground)
  gates.trace_ring(pen, @gates_reached(), @ground)
  pen.clip()
  @draw_markings(pen, seconds)
  for (_, figure) in @figures() {
    if figure is not :ghost(_) { @draw_figure(pen, figure, picture) }
  }

  pen.restore()
}

// Each figure comes with how far south it stands.
fn Scene.figures(self) -> List<(F64, Figure)> {
  var figures = List<(F64, Figure)>()
  for tree, place in plaza.trees { figures.push((place.y, :tree(tree))) }
  for gate, place in plaza.gates { figures.push((place.y, :gate(gate))) }
  for i, ghost in @ghosts {
    figures.push((ghost.run.pose_after(@time).place.y, :ghost(i)))
  }

  if @star is some(star) { figures.push((star.pose_after(@time).place.y, :star)) }
  figures.sort_with((a, b) => a.0 < b.0)
  figures
}

fn Scene.draw_figure(self, pen: Pen, figure: Figure, picture: Picture) {
  match figure {
    :tree(tree) => picture.draw_tree(pen, tree, @crown_opacity(tree))
    :gate(gate) => gates.draw_gate(pen, gate, @ground, @gates_reached())
    :ghost(i) => {
      star = @star else return
      draw_ghost(pen, @ghosts[i], @time, star.pose_after(@time).place)
    }
    :star => {
      star = @star else return
      skater.draw_skater(pen, star.pose_after(@time), @ground, Outfit.living(color_of(star.year())))
    }
  }
}

// A crown fades as the skater comes near, so that it doesn't hide the ground ahead.
fn Scene.crown_opacity(self, tree: Int) -> F64 {
  star = @star else return 1.0
  (crown, reach) = trees.crown_of(tree, @ground)
  gap = crown.distance_to(camera.on_ground(star.pose_after(@time).place, @ground))
  mix(0.25, 1.0, ease(gap, reach, reach + 2.5))
}
