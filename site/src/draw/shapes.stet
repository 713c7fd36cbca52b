// The few shapes that everything is drawn from.
import browser
import math { pi, tau }
import ../rules/vector { Vector }

pub type Pen = CanvasRenderingContext2D

pub const ink = "#191b26"
pub const paper = "#fffaf0"
pub const shadow = "rgb(30 34 70 / 0.24)"

pub fn trace_path(pen: Pen, points: [Vector]) {
  pen.begin_path()
  for point in points { pen.line_to(point.x, point.y) }
}

// Adds all that's within `reach` of a stretch to the pen's path. It goes clockwise, so that such
// shapes add up where they overlap.
pub fn trace_around(pen: Pen, from: Vector, to: Vector, reach: F64) {
  right = (to - from).angle() + pi / 2.0
  start = from + Vector.at_angle(right) * reach
  pen.move_to(start.x, start.y)
  pen.arc(from.x, from.y, reach, right, right + pi)
  pen.arc(to.x, to.y, reach, right + pi, right + tau)
}

pub fn line(pen: Pen, points: [Vector], color: Str, width: F64) {
  trace_path(pen, points)
  pen.stroke_style = color
  pen.line_width = width
  pen.stroke()
}

pub fn polygon(pen: Pen, points: [Vector], color: Str) {
  trace_path(pen, points)
  pen.fill_style = color
  pen.fill()
}

pub fn disc(pen: Pen, center: Vector, radius: F64, color: Str, squash: F64 = 1.0) {
  pen.begin_path()
  pen.ellipse(center.x, center.y, radius, radius * squash, 0, 0, tau)
  pen.fill_style = color
  pen.fill()
}

// Browsers round tiny fonts off, so this scales a large one.
pub fn label(pen: Pen, text: Str, center: Vector, size: F64, color: Str) {
  pen.save()
  pen.translate(center.x, center.y)
  pen.scale(size / 32.0, size / 32.0)
  pen.font = "700 32px system-ui, sans-serif"
  pen.text_align = :center
  pen.fill_style = color
  pen.fill_text(text, 0, 11.5)
  pen.restore()
}

pub const tag_size = Vector(1.24, 0.52)

// Draws a few characters on a small pill, sized in meters.
pub fn tag(pen: Pen, text: Str, center: Vector, background: Str, color: Str) {
  half = Vector((tag_size.x - tag_size.y) / 2.0, 0.0)
  line(pen, [center - half, center + half], background, tag_size.y)
  label(pen, text, center, 0.34, color)
}

// Gives the canvas a pixel for each of the screen's, up to two across a CSS pixel, and has the pen
// draw in CSS pixels. Returns the canvas's size in those.
pub fn fit_to_screen(pen: Pen) -> Vector {
  canvas = pen.canvas
  size = Vector(F64(max(canvas.client_width, 1)), F64(max(canvas.client_height, 1)))
  ratio = min(window.device_pixel_ratio, 2.0)
  (width, height) = ((size.x * ratio).to_int_clamped(), (size.y * ratio).to_int_clamped())
  if canvas.width != width { canvas.width = width }
  if canvas.height != height { canvas.height = height }
  pen.set_transform(ratio, 0, 0, ratio, 0, 0)
  pen.line_cap = :round
  pen.line_join = :round
  size
}

// Returns a pen that draws in meters, on a canvas of its own.
pub fn blank_sheet(width: F64, height: F64, scale: F64) -> Pen {
  canvas = document.create_element("canvas")
  canvas.width = (width * scale).floor()
  canvas.height = (height * scale).floor()
  pen = canvas.get_context("2d") else panic("a new canvas has no other kind of context")
  pen.scale(scale, scale)
  pen
}
