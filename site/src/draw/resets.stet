// A browser may reset its graphics, as when a driver restarts. That blanks the canvases that were
// on the GPU, so whatever was painted once and kept has to be painted again.
//
// The map has one canvas, and counts its resets. The stage also keeps its pavement and trees on
// sheets, which are canvases outside the page, so it needs both of the signs here:
// - The browser may take the sheets and spare the stage's canvas. Then only `is_wiped` tells.
// - `is_wiped` misses a sheet that the browser hasn't yet given back, and isn't asked of one that's
//   half painted. So when the stage's own canvas is reset, every sheet is replaced.
import browser
import ./shapes { Pen }

pub helper reset_counter() {
  pub var count = 0

  pub fn watch(canvas: HTMLCanvasElement) { canvas.on_contextrestored(_ => @count += 1) }
}

// The browser gives a sheet back blank, with a pen that has no scale.
pub fn is_wiped(sheet: Pen) -> Bool {
  sheet.get_transform().is_identity and not (sheet.is_context_lost() catch _ { false })
}
