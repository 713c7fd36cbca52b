// Keeps a picture ready of whichever pavement is on show.
import ../rules/pavement { Pavement }
import ./mosaic { Mosaic }
import ./picture { Picture }

// A new pavement gets a coarse picture at once, while a sharp one is painted over the next frames.
pub type Studio {
  coarse: Frozen<Mosaic>,
  fine: Frozen<Mosaic>,
  pub readonly picture: Picture,
  sharp: Picture? = none,
}

pub fn Studio.new(ground: Frozen<Pavement>) -> Studio {
  coarse = Frozen.of(Mosaic(22))
  Studio { coarse, fine: Frozen.of(Mosaic(56)), picture: Picture.finished(ground, coarse) }
}

pub fn Studio.prepare(edit self, ground: Frozen<Pavement>, needs_detail: Bool) {
  if @picture.ground != ground {
    @picture = Picture.finished(ground, @coarse)
    @sharp = none
  } else if needs_detail and @picture.mosaic.side < @fine.side {
    @sharpen()
  }
}

fn Studio.sharpen(edit self) {
  var sharp = @sharp.take() else Picture.begun(@picture.ground, @fine)
  sharp.paint_more()
  if sharp.is_finished() { @picture = sharp } else { @sharp = sharp }
}
