// What lies over the plaza during a run.
import browser
import icons { Icon }
import page
import ./badges { Targets }
import ./draw/profile { draw_profile }
import ./draw/shapes
import ./game
import ./rules/cue
import ./rules/plaza
import ./rules/run { Run, tick_at }
import ./touch { TapButton, TouchPads }
import ./words

pub view Hud() {
  live split = if game.rematch is some(rematch) {
    is_past_a_gate = game.attempt.splits.size > rematch.start_gate
    if is_past_a_gate {
      words.split_against(game.attempt, rematch.ghost, "your ghost")
    } else {
      none
    }
  } else {
    words.latest_split(game.attempt, game.history)
  }

  <div class="hud">
    <div class="dashboard">
      <Readouts
        year={game.attempt.year()}
        gates={game.attempt.splits.size}
        ticks={game.attempt.ticks()}
        speed={game.attempt.rider().speed()}
        is_rematch={game.rematch is not none}
      />
      if @split is some(split) {
        <p class="split-time panel">{split}</p>
      }
      if game.phase is :skating(_) and game.countdown is not none {
        <Targets ground={game.attempt.ground}/>
      }
      if game.phase is :skating(_) and game.is_under_way and game.attempt.has_stalled() {
        <StallNotice/>
      }
    </div>
    <SideView/>
    <TouchPads/>
    if game.phase is :skating(_) {
      <TapButton class="pause panel" aria-label="Pause" on.press={game.pause()}>
        <Icon name={icons.pause}/>
      </TapButton>
      if game.countdown is some(count) {
        <p class="countdown" role="timer" key={count}><span>"{count}"</span></p>
      }
    }
  </div>
}

// If something here could hide the skater, returns the row of the screen to keep them below.
pub fn bottom_of_panels() -> F64? {
  // The start is off to one side, but a gate can be right under the count.
  panel = try page.rect(if game.is_held_at_gate { ".countdown" } else { ".notice, .targets" })
  panel.y + panel.height
}

pub view ReplayHud(run: Frozen<Run>) {
  live tick = tick_at(game.watched_time).clamp(0, run.ticks())

  <div class="hud">
    <Readouts
      year={run.year()}
      gates={run.gates_reached_by(@tick)}
      ticks={@tick}
      speed={run.pose_at(@tick).speed()}
    />
    <button class="back panel" autofocus on.click={game.review()}>"Back to the map"</button>
  </div>
}

view Readouts(year: Int, gates: Int, ticks: Int, speed: F64, is_rematch: Bool = false) {
  <dl class="readouts panel">
    <div class.rematch={is_rematch}>
      <dt>
        if is_rematch { "Rematch" } else { "Year" }
      </dt>
      <dd>"{year}"</dd>
    </div>
    <div><dt>"Gates"</dt><dd>"{gates}/{plaza.gates.size}"</dd></div>
    <div class="time"><dt>"Time"</dt><dd>{words.time(ticks)}</dd></div>
    <div><dt>"km/h"</dt><dd>{words.in_kmh(speed).to_fixed(0)}</dd></div>
  </dl>
}

view SideView() {
  live says_crouch = cue.says_crouch(game.attempt)

  <div class="side-view panel">
    if @says_crouch {
      <p class="cue crouch">"Crouch"</p>
    } else {
      <p class="cue stand">"Stand"</p>
    }
    <canvas
      role="img"
      aria-label="The ground ahead, from the side"
      on.mount={await follow_ground(element)}
    ></canvas>
  </div>
}

fn follow_ground(canvas: HTMLCanvasElement) {
  pen = canvas.get_context("2d") else return
  loop {
    draw_profile(
      pen,
      shapes.fit_to_screen(pen),
      game.attempt.pose_after(game.run_time),
      game.attempt.ground,
    )
    _ = await Window.next_frame()
  }
}

view StallNotice() {
  <div class="notice panel">
    <p role="status">
      <strong>"Out of speed."</strong>
      " Rock back and forth in a dip, as on a swing, or start again."
    </p>
    <div class="row">
      <TapButton class="primary" on.press={game.restart()}>"Restart (R)"</TapButton>
      <TapButton on.press={game.end_run()}>"End the run here"</TapButton>
    </div>
  </div>
}
