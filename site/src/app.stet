import browser
import ./draw/camera { Camera }
import ./draw/mosaic { Mosaic }
import ./draw/picture { Picture }
import ./draw/scene { Scene }
import ./draw/shapes
import ./rules/plaza

fn paint(canvas: HTMLCanvasElement) {
  pen = canvas.get_context("2d") else return
  screen = shapes.fit_to_screen(pen)
  ground = Frozen.of(plaza.first_pavement(1).after(35))
  Scene { ground }.draw(
    pen,
    screen,
    Camera.overview(screen),
    Picture.finished(ground, Frozen.of(Mosaic(24))),
    0.0,
  )
}

view Page() {
  <main>
    <canvas class="stage" role="img" aria-label="The plaza" on.mount={paint(element)}></canvas>
  </main>
}
