// Puts one frame together, from back to front.
import browser
import ../rules/pavement { Pavement }
import ../rules/plaza
import ../rules/vector { Vector }
import ./beach
import ./camera { Camera }
import ./gates
import ./picture { Picture }
import ./shapes { Pen }

pub data Scene { ground: Frozen<Pavement> }

// Something that stands up from the ground, and so hides what's north of it.
type Figure = tree(Int) | gate(Int)

pub fn Scene.draw(self, pen: Pen, screen: Vector, camera: Camera, picture: Picture, seconds: F64) {
  pen.fill_style = beach.sand
  pen.fill_rect(0, 0, screen.x, screen.y)
  pen.save()
  origin = camera.to_screen(Vector {}, screen)
  pen.transform(camera.scale, 0, 0, camera.scale, origin.x, origin.y)
  beach.draw_beach(pen, seconds)
  picture.draw_ground(pen)
  beach.draw_curb(pen, @ground)
  gates.draw_ring(pen, 0, @ground, seconds)
  for (_, figure) in @figures() { @draw_figure(pen, figure, picture) }
  pen.restore()
}

// Each figure comes with how far south it stands.
fn Scene.figures(self) -> List<(F64, Figure)> {
  var figures = List<(F64, Figure)>()
  for tree, place in plaza.trees { figures.push((place.y, :tree(tree))) }
  for gate, place in plaza.gates { figures.push((place.y, :gate(gate))) }
  figures.sort_with((a, b) => a.0 < b.0)
  figures
}

fn Scene.draw_figure(self, pen: Pen, figure: Figure, picture: Picture) {
  match figure {
    :tree(tree) => picture.draw_tree(pen, tree, 1.0)
    :gate(gate) => gates.draw_gate(pen, gate, @ground, 0)
  }
}
