// The costly parts of one year's scenery, which are painted once and then copied to every frame.
import browser
import ../rules/grid
import ../rules/pavement { Pavement }
import ../rules/plaza
import ./mosaic { Mosaic }
import ./relief { Relief, headroom, picture_height }
import ./resets
import ./shapes { Pen, blank_sheet }
import ./trees

const strip_count = 72

// A sharp picture would hold up the page, so it can be painted a strip at a time.
pub type Picture {
  pub readonly ground: Frozen<Pavement>,
  pub readonly mosaic: Frozen<Mosaic>,
  relief: Frozen<Relief>,
  sheet: Pen,
  crowns: List<Pen>,
  strips_painted: Int = 0,
}

pub fn Picture.begun(ground: Frozen<Pavement>, mosaic: Frozen<Mosaic>) -> Picture {
  scale = F64(mosaic.pixels_per_meter)
  sheet = blank_sheet(grid.width, picture_height, scale)
  sheet.translate(0, headroom)
  crowns = List.filled_by(plaza.trees.size, tree => paint_crown(tree, ground, scale))
  Picture { ground, mosaic, relief: Frozen.of(Relief(ground)), sheet, crowns }
}

pub fn Picture.finished(ground: Frozen<Pavement>, mosaic: Frozen<Mosaic>) -> Picture {
  var picture = Picture.begun(ground, mosaic)
  while not picture.is_finished() { picture.paint_more() }
  picture
}

pub fn Picture.is_finished(self) -> Bool { @strips_painted == strip_count }

pub fn Picture.is_wiped(self) -> Bool {
  resets.is_wiped(@sheet) or @crowns.any(crown => resets.is_wiped(crown))
}

pub fn Picture.paint_more(edit self) {
  if @is_finished() { return }
  width = @sheet.canvas.width / strip_count
  strip = @relief.paint_strip(@strips_painted * width, width, @mosaic)
  @sheet.put_image_data(ImageData(strip.rgba, strip.width), strip.left, 0)
  @strips_painted += 1
  if @is_finished() {
    for tree in 0..plaza.trees.size { trees.draw_tree_bed(@sheet, tree, @ground) }
  }
}

fn paint_crown(tree: Int, ground: Pavement, scale: F64) -> Pen {
  (_, reach) = trees.crown_of(tree, ground)
  sheet = blank_sheet(2.0 * reach, 2.0 * reach, 1.5 * scale)
  sheet.translate(reach, reach)
  trees.draw_crown(sheet, tree, ground.year)
  sheet
}

pub fn Picture.draw_ground(self, pen: Pen) {
  pen.draw_image(@sheet.canvas, 0, -headroom, grid.width, picture_height)
}

pub fn Picture.draw_tree(self, pen: Pen, tree: Int, crown_opacity: F64) {
  trees.draw_trunk(pen, tree, @ground, crown_opacity)
  (center, reach) = trees.crown_of(tree, @ground)
  pen.global_alpha = crown_opacity
  pen.draw_image(@crowns[tree].canvas, center.x - reach, center.y - reach, 2.0 * reach, 2.0 * reach)
  pen.global_alpha = 1
}
