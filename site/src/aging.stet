// What lies over the plaza while five years go by.
import ./badges { MedalNews }
import ./game
import ./words

pub view Aging() {
  <div class="hud">
    <div class="aging panel">
      <p role="status">{words.latest_result(game.history)}</p>
      if game.history.runs.last() is some(latest) { <MedalNews run={latest}/> }
      <strong>"{game.aging_ground.year}"</strong>
      <p class="muted">{words.damage(game.aging_ground)}</p>
    </div>
  </div>
}
