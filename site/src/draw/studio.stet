// Keeps a picture ready of whichever pavement is on show.
import browser
import ../rules/pavement { Pavement }
import ./mosaic { Mosaic }
import ./picture { Picture }
import ./shapes { Pen }

const fade_seconds = 0.45

// A new pavement gets a coarse picture at once, while a sharp one is painted over the next frames.
pub type Studio {
  coarse: Frozen<Mosaic>,
  fine: Frozen<Mosaic>,
  pub readonly picture: Picture,
  sharp: Picture? = none,
  fading: Picture? = none,
  fading_opacity: F64 = 0.0,
}
  claim if @sharp is some(sharp) { sharp.ground == @picture.ground }

pub fn Studio.new(ground: Frozen<Pavement>) -> Studio {
  coarse = Frozen.of(Mosaic(22))
  Studio { coarse, fine: Frozen.of(Mosaic(56)), picture: Picture.finished(ground, coarse) }
}

pub fn Studio.prepare(edit self, ground: Frozen<Pavement>, seconds: F64, needs_detail: Bool) {
  claim @picture.ground == ground

  @fading_opacity -= seconds / fade_seconds
  if @fading_opacity <= 0.0 { @fading = none }
  if @picture.ground != ground {
    @fading = replace(edit @picture, Picture.finished(ground, @coarse))
    @fading_opacity = 1.0
    @sharp = none
  } else if @picture.is_wiped() {
    @repaint()
  } else if needs_detail and @picture.mosaic.side < @fine.side {
    @sharpen()
  }
}

pub fn Studio.repaint(edit self) {
  @sharp = none
  @picture = Picture.finished(@picture.ground, @coarse)
}

fn Studio.sharpen(edit self) {
  var sharp = @sharp.take() else Picture.begun(@picture.ground, @fine)
  sharp.paint_more()
  if sharp.is_finished() { @picture = sharp } else { @sharp = sharp }
}

// The last pavement fades out over this one, so that the ground seems to swell from year to year.
pub fn Studio.draw_ground(self, pen: Pen) {
  @picture.draw_ground(pen)
  fading = @fading else return
  pen.global_alpha = @fading_opacity
  fading.draw_ground(pen)
  pen.global_alpha = 1
}
