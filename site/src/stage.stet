// The canvas that fills the window, and the loop that moves the game on and draws it.
import browser
import ./demo { Demo }
import ./draw/camera { Camera }
import ./draw/resets { reset_counter }
import ./draw/scene { Scene }
import ./draw/shapes { Pen }
import ./draw/studio { Studio }
import ./draw/tags { tagged }
import ./game
import ./hud
import ./rules/plaza { first_year }
import ./rules/vector { Vector }

// A longer gap between frames, as after a hidden tab, counts as only this many milliseconds.
const longest_frame = 125.0

live first_ground = game.history.ground_in(first_year)
live preview = Demo(@first_ground)
live tagged_ghosts = tagged(game.ghosts)
live resets = reset_counter()

pub view Stage() {
  <canvas
    class="stage"
    role="img"
    aria-label="The plaza"
    on.mount={await animate(element)}
  ></canvas>
}

type Projector { pen: Pen, studio: Studio, lens: Camera, age: F64 = 0.0, resets_seen: Int = 0 }

fn animate(canvas: HTMLCanvasElement) {
  pen = canvas.get_context("2d", alpha: false) else return
  @resets.watch(canvas)
  is_calm = Window.matches_media("(prefers-reduced-motion: reduce)")
  lens = Camera.overview(shapes.fit_to_screen(pen))
  var projector = Projector { pen, studio: Studio(@preview.star.ground), lens }
  var last_frame = await Window.next_frame()
  loop {
    now = await Window.next_frame()
    seconds = min(now - last_frame, longest_frame) / 1000.0
    last_frame = now
    game.pass_time(seconds)
    shown = match game.phase {
      :title => Scene.of_run(
        @preview.star,
        @preview.ghosts,
        @preview.time_at(if is_calm { 0.0 } else { game.demo_time }),
      )
      :skating(_) | :paused(_) | :card(_, _) =>
        Scene.of_run(game.attempt, @tagged_ghosts, game.run_time, start_tick: game.start_tick)
      :aging => Scene.deserted(game.aging_ground)
      :watching(index) => Scene.of_run(game.history.runs[index], @tagged_ghosts, game.watched_time)
      :review => continue
    }

    projector.recover_from(@resets.count)
    projector.show(shown, seconds)
  }
}

// The studio also looks for wiped sheets by itself. draw/resets.stet says why it takes both.
fn Projector.recover_from(edit self, reset_count: Int) {
  if reset_count > @resets_seen { @studio.repaint() }
  @resets_seen = reset_count
}

fn Projector.show(edit self, shown: Scene, seconds: F64) {
  screen = shapes.fit_to_screen(@pen)
  @age += seconds
  @lens = @lens.eased_toward(best_camera(shown, screen), seconds)
  if shown.star is some(star) and hud.bottom_of_panels() is some(row) {
    feet = camera.on_ground(star.pose_after(shown.time).place, shown.ground)
    @lens = @lens.keeping_below(row, feet, screen)
  }

  @studio.prepare(shown.ground, seconds, needs_detail: shown.star is not none)
  shown.draw(@pen, screen, @lens, @studio, @age)
}

fn best_camera(shown: Scene, screen: Vector) -> Camera {
  rider = shown.star?.pose_after(shown.time) else return Camera.overview(screen)
  if game.phase == :title {
    Camera.beside_title(rider, screen)
  } else if game.is_held_at_gate {
    // Looking ahead of the skater's speed could leave them behind the pads.
    Camera.over(rider.place, screen)
  } else {
    Camera.following(rider, screen)
  }
}
