// A pavement's picture, which is painted once and then drawn in every frame.
import browser
import ../rules/grid
import ../rules/pavement { Pavement }
import ./mosaic { Mosaic }
import ./shapes { Pen }
import ./relief { Relief, headroom }

pub type Picture { canvas: HTMLCanvasElement }

pub fn Picture.new(ground: Pavement, mosaic: Mosaic) -> Picture {
  relief = Relief(ground, mosaic)
  canvas = document.create_element("canvas")
  canvas.width = relief.width
  canvas.height = relief.height
  if canvas.get_context("2d") is some(pen) {
    pen.put_image_data(ImageData(relief.rgba, relief.width), 0, 0)
  }

  Picture { canvas }
}

pub fn Picture.draw(self, pen: Pen) {
  pen.draw_image(
    @canvas,
    0,
    -headroom,
    grid.width,
    grid.width * F64(@canvas.height) / F64(@canvas.width),
  )
}
