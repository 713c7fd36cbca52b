// What lies over the plaza during a run.
import icons { Icon }
import ./game
import ./rules/plaza
import ./words

pub view Hud() {
  live count = (-game.clock).ceil().to_int_clamped(0, 3)

  <div class="hud">
    <dl class="readouts panel">
      <div><dt>"Year"</dt><dd>"{game.attempt.year()}"</dd></div>
      <div><dt>"Gates"</dt><dd>"{game.attempt.splits.size}/{plaza.gates.size}"</dd></div>
      <div class="time"><dt>"Time"</dt><dd>{words.time(game.attempt.ticks())}</dd></div>
      <div><dt>"km/h"</dt><dd>{words.in_kmh(game.attempt.rider().speed()).to_fixed(0)}</dd></div>
    </dl>
    if game.phase == :skating {
      <button class="pause panel" aria-label="Pause" on.click={game.pause()}>
        <Icon name={icons.pause}/>
      </button>
      if @count > 0 {
        <p class="countdown" role="timer" key={@count}>"{@count}"</p>
      }
    }
  </div>
}
