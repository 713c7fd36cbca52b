import widgets/dialog
import ./game

pub view Title() {
  <section class="title panel">
    <h1><small>"Skating the"</small>" Buckled Plaza"</h1>
    <p class="lead">
      "Under this mosaic, tree roots are slowly building a skate park. Ride it once every five years, through eight gates. No pushing allowed."
    </p>
    <Instructions/>
    <button class="primary" autofocus on.click={game.start_run()}>
      "Skate {game.history.ground.year}"
    </button>
    <Options/>
  </section>
}

pub view PauseMenu() {
  <dialog.Dialog class="menu" aria-label="Paused" on.close={game.resume()}>
    <h2>"Paused"</h2>
    <Instructions/>
    <div class="row">
      <button class="primary" autofocus on.click={game.resume()}>"Resume"</button>
      <button on.click={game.start_run()}>"Restart"</button>
      <button disabled={game.attempt.ticks() == 0} on.click={game.end_run()}>
        "End the run here"
      </button>
    </div>
    <Options/>
  </dialog.Dialog>
}

view Instructions() {
  <ul class="instructions">
    <li>
      <b class="crouch">"Crouch"</b>
      <span>"on the way into a dip"</span>
      <span class="keys">"hold "<kbd>"Space"</kbd></span>
    </li>
    <li>
      <b class="stand">"Stand"</b>
      <span>"through the bottom"</span>
      <span class="keys">"let go"</span>
    </li>
    <li>
      <b class="carve">"Carve"</b>
      <span>"to the pink ring"</span>
      <span class="keys"><kbd>"←"</kbd>" "<kbd>"→"</kbd></span>
    </li>
  </ul>
}

view Options() {
  <div class="row options">
    <label>
      <input
        type="checkbox"
        role="switch"
        checked={game.is_steered}
        on.change={game.set_steered(checked)}
      />
      "Steer for me"
    </label>
  </div>
}
