// The card that a rematch ends on.
import widgets/dialog
import ./badges { MedalNews }
import ./game
import ./input
import ./rules/run { Run }
import ./words

// The ghost is the one that was just raced, even if this rematch has now taken its place.
pub view Card(ghost: Frozen<Run>, is_kept: Bool) {
  <dialog.AlertDialog
    class="rematch-card"
    aria-label="Rematch of {ghost.year()}"
    on.close={game.review()}
    on.keydown={input.ignore_held_key(event)}
  >
    <header>
      <h2><small>"Rematch of {ghost.year()}"</small>" {words.outcome(game.attempt)}"</h2>
      <p class="verdict">
        if is_kept {
          <strong>"Kept."</strong>
          " It replaces your ghost's {words.outcome(ghost)}."
        } else {
          <strong>"Not kept."</strong>
          " It didn't beat your ghost's {words.outcome(ghost)}."
        }
      </p>
      if game.history.run_in(ghost.year()) is some(best) { <MedalNews run={best}/> }
    </header>
    <div class="row">
      <button class="primary" autofocus on.click={game.restart()}>"Again"</button>
      <button on.click={game.review()}>"Back to the map"</button>
    </div>
  </dialog.AlertDialog>
}
