// Keeps the plaza in the browser, where every tab shares it. Whatever is stored outranks what a tab
// has, so a tab that finds it changed follows it, and doesn't save over it.
import storage
import ./rules/history { History }
import ./rules/saved { Saved }

// `on.replace` is given the plaza that has taken the place of this tab's, either because another
// tab saved it, or because the save went bad and so a new plaza begins.
pub helper saved_plaza(on.replace: History) {
  live slot = storage.slot("plaza", Saved {})
  pub live is_unreadable = @slot.is_unreadable

  // The slot keeps its last good value when the stored text goes bad, but then this is none.
  live stored: Saved? = if @is_unreadable { none } else { @slot.value }

  // This is what was stored when this tab last opened a plaza or saved one.
  var seen = @stored

  pub fn load() -> History { (@seen else Saved {}).replay() }

  // A tab that was frozen may have missed another's save, or this one going bad. Then that stands.
  pub fn save_or_follow(history: History) {
    @slot.read_again()
    if @stored != @seen { return follow() }

    // The slot won't write a value that matches its last good one, even over bad text.
    if @is_unreadable { @slot.set(Saved {}) }
    @slot.set(Saved.of_history(history))
    @seen = @stored
  }

  fn follow() {
    @seen = @stored
    on.replace(load())
  }

  task follow_other_tabs {
    restart on @stored

    if @stored != @seen { follow() }
  }

  // This spares a player from skating a year that went by while this tab was frozen.
  task catch_up_on_return {
    loop {
      await Window.wait_for(["focus", "pageshow"])
      @slot.read_again()
    }
  }
}
