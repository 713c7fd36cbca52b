import widgets/dialog
import ./aging { Aging }
import ./card { Card }
import ./game
import ./hud { Hud, ReplayHud }
import ./input
import ./menus { PauseMenu, Title }
import ./options
import ./review { Review }
import ./sound { Sound }
import ./stage { Stage }

// A new plaza erases every ghost, so the player is always asked first.
claim before game.plant_new_plaza() { dialog.confirm returned true }

view Page() {
  <main class="light" on.keydown={press(event)} on.keyup={input.release(event.code)}>
    <Stage/>
    match game.phase {
      :title => <Title/>
      :skating(_) | :paused(_) => <Hud/>
      :aging => <Aging/>
      :card(rematch, is_kept) => <Card ghost={rematch.ghost} is_kept={is_kept}/>
      :review => <Review/>
      :watching(index) => <ReplayHud run={game.history.runs[index]}/>
    }
    if game.phase is :paused(_) { <PauseMenu/> }
    if options.has_sound and game.phase is :skating(_) | :aging | :card(_, _) { <Sound/> }
    <dialog.ConfirmDialog/>
  </main>
}

fn press(event: KeyEvent) {
  input.ignore_held_key(event)
  if game.phase is :watching(_) and event.key == "Escape" { game.review() }
  if game.phase is not :skating(_) or event.ctrl or event.alt or event.meta { return }
  if input.button_for(event.code) is some(button) {
    input.hold(event.code, button)
  } else if event.key is "Escape" | "p" | "P" {
    if not event.repeat { game.pause() }
  } else if event.key is "r" | "R" {
    if not event.repeat { game.restart() }
  } else {
    return
  }

  event.prevent_default()
}
