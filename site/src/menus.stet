import widgets/dialog
import ./demo { demo_year }
import ./game
import ./input
import ./options { Options }
import ./touch { TapButton }

pub view Title() {
  <section class="title panel">
    <h1><small>"Skating the"</small>" Buckled Plaza"</h1>
    <p class="lead">
      "Under this mosaic, tree roots are slowly building a skate park. Ride it once every five years, through eight gates. No pushing allowed."
    </p>
    <Instructions/>
    if game.is_save_unreadable {
      <p class="alert warning" role="alert">
        "Your saved plaza couldn't be read, so this is a new one."
      </p>
    }
    <div class="row">
      <StartButton/>
      if not game.history.runs.is_empty() {
        <button on.click={game.review()}>"See the map"</button>
      }
    </div>
    <Options/>
  </section>
  <p class="caption panel">"A glimpse of {demo_year}"</p>
}

pub view StartButton() {
  if game.history.is_complete() {
    <button class="primary start" autofocus on.click={offer_new_plaza()}>
      "Plant a new plaza"
    </button>
  } else {
    <button class="primary start" autofocus on.click={game.start_run()}>
      "Skate {game.history.ground.year}"
    </button>
  }
}

pub action offer_new_plaza() {
  skip if running

  is_sure = await dialog.confirm(
    "Start again from 1970?",
    detail: "The roots will grow another way, and this plaza's ghosts and medals will be gone for good.",
    accept: "Start again",
    is_destructive: true,
  )
  if is_sure { game.plant_new_plaza() }
}

// The question is about the ghosts that the player saw, so it goes if another tab changes them.
task withdraw_offer {
  restart on game.history

  offer_new_plaza.stop()
}

pub view PauseMenu() {
  <dialog.Dialog
    class="menu"
    class.in-rematch={game.rematch is not none}
    aria-label="Paused"
    on.close={game.resume()}
    on.keydown={input.ignore_held_key(event)}
  >
    <h2>"Paused"</h2>
    <Instructions/>
    <div class="row">
      <TapButton class="primary" autofocus on.press={game.resume()}>"Resume"</TapButton>
      <TapButton on.press={game.restart()}>"Restart"</TapButton>
      <TapButton disabled={not game.is_under_way} on.press={game.end_run()}>
        "End the run here"
      </TapButton>
      if game.rematch is not none {
        <TapButton on.press={game.review()}>"Back to the map"</TapButton>
      }
    </div>
    <small class="muted">
      if game.rematch is none {
        "A run that you end still counts, and five years go by."
      } else {
        "A rematch that you end is still kept if it beat your ghost."
      }
    </small>
    <Options/>
  </dialog.Dialog>
}

view Instructions() {
  <ul class="instructions">
    <li>
      <b class="crouch">"Crouch"</b>
      <span>"on the way into a dip"</span>
      <span class="keys">"hold "<kbd>"Space"</kbd></span>
    </li>
    <li>
      <b class="stand">"Stand"</b>
      <span>"through the bottom"</span>
      <span class="keys">"let go"</span>
    </li>
    <li>
      <b class="carve">"Carve"</b>
      <span>"to the pink ring"</span>
      <span class="keys"><kbd>"←"</kbd>" "<kbd>"→"</kbd></span>
    </li>
  </ul>
}
