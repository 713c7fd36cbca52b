// The contour map and its two sliders.
import browser
import extra/zoomable { Zoom, Zoomable }
import ./draw/chart { draw_chart }
import ./draw/resets { reset_counter }
import ./game
import ./rules/plaza { first_year }
import ./rules/run
import ./words

pub view ContourMap() {
  var year = game.history.runs.last()?.year() else first_year
  var time = 0.0
  var zoom = Zoom()
  var resizes = 0
  live resets = reset_counter()
  live ground = game.history.ground_in(@year)
  live longest = run.seconds(game.history.runs.map(run => run.ticks()).max() else 0).ceil()

  // The labels shrink back as the map is zoomed, in steps, so that a pinch seldom repaints it.
  live zoom_step = min(@zoom.scale.floor(), 3.0)

  // The labels are sized in pixels, so the map is painted again when it changes size.
  task count_resizes {
    loop {
      await Window.wait_for(["resize"])
      @resizes += 1
    }
  }

  task paint {
    restart on @year, @time, game.hidden_years, @zoom_step, @resizes, @resets.count

    await next_draw()
    pen = document.element("canvas#chart").get_context("2d") else return
    draw_chart(pen, @ground, game.ghosts, @time, @zoom_step)
  }

  <figure class="contour-map">
    <Zoomable label="Contour map" zoom={edit @zoom}>
      <canvas
        id="chart"
        width="2160"
        height="1260"
        role="img"
        aria-label="Your lines over the ground of {@year}"
        on.mount={@resets.watch(element)}
      ></canvas>
    </Zoomable>
    <figcaption>
      <span><i class="key-contour"></i>"Contours 10 cm apart"</span>
      <span><i class="key-broken"></i>{words.damage(@ground)}</span>
      <span><i class="key-tree"></i>"Tree"</span>
    </figcaption>
    <div class="sliders">
      <label>
        <span>"The ground in "<b>"{@year}"</b></span>
        <input
          type="range"
          aria-label="Year of the ground"
          min={first_year}
          max={game.history.ground.year}
          value={edit @year}
        />
      </label>
      <label>
        <span>"Each skater after "<b>"{@time.to_fixed(1)} s"</b></span>
        <input
          type="range"
          aria-label="Seconds into each run"
          min="0"
          max={@longest}
          step="0.1"
          value={edit @time}
        />
      </label>
    </div>
  </figure>
}
