import json
import test_tabs { BrowserTab, css, open_blank_tab, wait }
import ./rules/history { History }
import ./rules/run { Run }
import ./rules/samples { skate_late }
import ./rules/saved { Saved }

// A countdown takes three seconds, and two frames later the run is under way.
pub const past_countdown = 3200ms

// From the start of a countdown, a skater who coasts has reached the first gate by now.
pub const past_first_gate = 7500ms

// The card ignores presses for a second.
pub const past_first_second = 1100ms

// After a run the years take 4.6 s to pass, and then the map comes.
pub const past_aging = 5s

// With fewer frames a second than this, the game's time would fall behind the test's.
pub const lowest_frame_rate = 8

// A small window and few frames keep a test quick, since it draws without a GPU.
pub fn open_plaza(save: Str? = none) -> BrowserTab {
  tab = open_blank_tab()
  tab.resize(640, 480)
  tab.set_frame_rate(10)
  if save is not none { tab.store(:local, "plaza", save) }
  tab.visit("/")
  tab
}

// A tiny window is quicker still, for a stretch that the test doesn't look at.
pub fn shrink_window(tab: BrowserTab) { tab.resize(160, 120) }

pub fn save_of(history: History) -> Text { json.encode(Saved.of_history(history)) }

pub fn saved_in(tab: BrowserTab) -> Saved {
  json.decode<Saved>(tab.stored(:local, "plaza") else "\{}")
}

pub fn readouts(tab: BrowserTab) -> List<Text> { tab.texts(css(".readouts dd")) }

// Does as the cue says for a while, or until the run is over.
pub fn follow_cues(tab: BrowserTab, time: Duration) {
  var is_down = false
  for _ in 0..time.ms() / 100 {
    [cue] = tab.texts(css(".cue")) else break
    if cue == "Crouch" and not is_down { tab.key_down("space") }
    if cue == "Stand" and is_down { tab.key_up("space") }
    is_down = cue == "Crouch"
    wait(100ms)
  }

  if is_down { tab.key_up("space") }
}

pub fn hex_at(tab: BrowserTab, canvas: Str, x: F64, y: F64) -> Text {
  color = tab.color_at(css(canvas), x, y)
  "#{color.r.hex(2)}{color.g.hex(2)}{color.b.hex(2)}"
}

pub fn tick_shown(tab: BrowserTab) -> Int {
  seconds = readouts(tab)[2].cut(' ').0.to_float() else panic("the time is a number")
  (seconds * 60.0).round().to_int_clamped()
}

// With Steer for me on, this crouches on the very ticks that a run did, up to the tick `until`. The
// keys are read once a frame, so frames are long between changes of stance and short close to one.
fn skate_like(tab: BrowserTab, run: Run, until: Int) {
  var is_down = false
  while tab.is_visible(css(".readouts")) {
    tick = tick_shown(tab)
    if tick >= until { break }
    if run.controls[tick].is_crouching != is_down {
      if is_down { tab.key_up("space") } else { tab.key_down("space") }
      is_down = not is_down
    }

    steady =
      run.controls[tick..until].find_where(it => it.is_crouching != is_down) else (until - tick)
    rate = max(60 / steady + 3, 8)
    tab.set_frame_rate(rate)
    wait(1s / rate)
  }

  if is_down { tab.key_up("space") }
  tab.set_frame_rate(10)
}

pub fn open_rematch(history: History, year: Int) -> BrowserTab {
  tab = open_plaza(save: save_of(history))
  tab.click("Steer for me")
  tab.click("See the map")
  tab.click("Skate {year} again")
  tab
}

pub fn skate_unseen(tab: BrowserTab, run: Run, until: Int) {
  shrink_window(tab)
  skate_like(tab, run, until)
  tab.resize(640, 480)
}

// From the gold save, this ends a late rematch between gates 3 and 4. Its third leg lost most.
pub fn lose_third_leg(tab: BrowserTab, history: History) {
  skate_unseen(tab, skate_late(history.ground_in(1985), 18), 800)
  end_here(tab)
}

pub fn end_here(tab: BrowserTab, after: Duration = 0ms) {
  wait(after)
  tab.click("Pause")
  tab.click("End the run here")
}
