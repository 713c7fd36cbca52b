// A ghost is an earlier run. It's given nothing of today's pavement, and carries a patch of its
// own.
import browser
import ../rules/curves { ease, mix }
import ../rules/run { Run, seconds }
import ../rules/vector { Vector }
import ./camera { on_ground }
import ./colors { color_of }
import ./shapes { Pen, ink, line, paper, polygon, tag }
import ./skater { Outfit, draw_skater }
import ./tags { Ghost, tag_center }

const patch_radius = 1.3
const thread_gap = 0.5

// A ghost is fainter where it would hide the living skater, and melts away when its run is over.
pub fn draw_ghost(pen: Pen, ghost: Ghost, time: F64, living_place: Vector) {
  run = ghost.run
  rider = run.pose_after(time)
  clearance = ease(rider.place.distance_to(living_place), 0.5, 3.0)
  presence = ease(time - seconds(run.ticks()), 1.0, 0.0)
  if presence == 0.0 { return }

  color = color_of(run.year())
  pen.global_alpha = presence * mix(0.05, 0.3, clearance)
  polygon(pen, camera.ring(rider.place, patch_radius, run.ground), color)
  pen.global_alpha = presence * mix(0.12, 0.62, clearance)
  for thread in old_ground(run, rider.place) { line(pen, thread, color, 0.05) }
  draw_skater(pen, rider, run.ground, Outfit.ghostly(color))
  pen.global_alpha = presence * clearance * ghost.tag_opacity(time)
  if pen.global_alpha > 0.0 { tag(pen, "{run.year()}", tag_center(run, time), ink, paper) }
  pen.global_alpha = 1
}

// Returns a round net of lines that lie on the ghost's own pavement.
fn old_ground(ghost: Run, center: Vector) -> List<List<Vector>> {
  var threads = List<List<Vector>>()
  for (across, position) in [(Vector(1.0, 0.0), center.x), (Vector(0.0, 1.0), center.y)] {
    for i in -2..=3 {
      offset = F64(i) * thread_gap - position.floor_mod(thread_gap)
      if offset.abs() >= patch_radius { continue }
      half = across.turned_right() * (patch_radius.powi(2) - offset.powi(2)).sqrt()
      middle = center + across * offset
      threads.push(
        List.filled_by(7, j => on_ground(middle + half * (F64(j - 3) / 3.0), ghost.ground))
      )
    }
  }

  threads
}
