// The contour map, which shows one year's ground from straight above, under any years' lines.
import browser
import ../rules/contours { contours_of }
import ../rules/curves { mix }
import ../rules/grid { tile_count, tile_side }
import ../rules/pavement { Pavement, to_meters }
import ../rules/plaza
import ../rules/run { Run }
import ../rules/vector { Vector }
import ./colors { color_of }
import ./gates { draw_number }
import ./mosaic { to_byte }
import ./relief { light_on }
import ./shapes { Pen, blank_sheet, disc, ink, label, line, paper }

const contour_color = "rgb(110 78 48 / 0.6)"
const broken_color = "#7a3b22"

// This is in CSS pixels. A digit or a capital is about seven tenths as tall as its font.
const smallest_font = 13.0

// Each line has a dot where its skater was at `time`. The ground's own year has the boldest line.
pub fn draw_chart(pen: Pen, ground: Pavement, runs: [Frozen<Run>], time: F64, zoom: F64) {
  scale = F64(pen.canvas.width) / grid.width
  font_size = max(smallest_font * grid.width / (F64(max(pen.canvas.client_width, 1)) * zoom), 1.0)
  pen.set_transform(scale, 0, 0, scale, 0, 0)
  pen.line_cap = :round
  pen.line_join = :round
  draw_tints(pen, ground)
  draw_contours(pen, ground)
  draw_broken_tiles(pen, ground)
  draw_landmarks(pen, font_size)

  in_order = runs.sorted_by(run => run.year() == ground.year)
  for run in in_order {
    draw_line(pen, run, if run.year() == ground.year { 0.36 } else { 0.16 })
  }

  for gate, place in plaza.gates { draw_number(pen, gate, place, 0.75 * font_size, false) }
  for run in in_order {
    disc(pen, run.pose_after(time).place, 0.68, ink)
    disc(pen, run.pose_after(time).place, 0.54, color_of(run.year()))
  }
}

// Higher ground is browner. This paints a pixel for each tile, and lets the browser blend them.
fn draw_tints(pen: Pen, ground: Pavement) {
  var rgba = List<u8>()
  for tile in 0..tile_count {
    height = to_meters(ground.heights[tile]).tanh()
    light = 0.96 + 0.06 * light_on(tile, ground)
    for (low, high) in [(250.0, 226.0), (249.0, 184.0), (238.0, 124.0)] {
      rgba.push(to_byte(mix(low, high, height) * light))
    }

    rgba.push(255)
  }

  sheet = blank_sheet(grid.width, grid.depth, 1.0 / tile_side)
  sheet.put_image_data(ImageData(rgba, grid.columns), 0, 0)
  pen.draw_image(sheet.canvas, 0, 0, grid.width, grid.depth)
}

// Every fifth contour is heavier, as on a walker's map.
fn draw_contours(pen: Pen, ground: Pavement) {
  segments = contours_of(ground)
  pen.stroke_style = contour_color
  for (every_nth, width) in [(1, 0.045), (5, 0.1)] {
    pen.begin_path()
    for segment in segments {
      if segment.level % every_nth != 0 { continue }
      pen.move_to(segment.from.x, segment.from.y)
      pen.line_to(segment.to.x, segment.to.y)
    }

    // On a small screen, a finer line would break up.
    pen.line_width = width * max(800.0 / F64(max(pen.canvas.client_width, 1)), 1.0)
    pen.stroke()
  }
}

fn draw_broken_tiles(pen: Pen, ground: Pavement) {
  pen.fill_style = broken_color
  for tile in 0..tile_count {
    center = grid.center(tile)
    if ground.broken[tile] { pen.fill_rect(center.x - 0.15, center.y - 0.15, 0.3, 0.3) }
  }
}

fn draw_landmarks(pen: Pen, font_size: F64) {
  for place in plaza.gates { disc(pen, place, plaza.gate_radius, "rgb(25 27 38 / 0.12)") }
  for place in plaza.trees {
    disc(pen, place, plaza.trunk_radius + 0.2, paper)
    disc(pen, place, plaza.trunk_radius, "#3f7d48")
  }

  label(pen, "START", plaza.start - Vector(0.0, 1.1 + font_size / 2.0), font_size, ink)
}

fn draw_line(pen: Pen, run: Run, width: F64) {
  places = run.poses.map(pose => pose.place)
  line(pen, places, "rgb(25 27 38 / 0.55)", width * 1.45)
  line(pen, places, color_of(run.year()), width)
}
