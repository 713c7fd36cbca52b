import json
import test_tabs { BoundingBox, BrowserTab, becomes_true, css, open_blank_tab, wait }
import ./rules/coach
import ./rules/control { Control }
import ./rules/history { History }
import ./rules/run { Run }
import ./rules/samples { coached_history, skate_late }
import ./rules/saved { Saved }

// A countdown takes three seconds, and two frames later the run is under way.
pub const past_countdown = 3200ms

// From the start of a countdown, a skater who coasts has reached the first gate by now.
pub const past_first_gate = 7500ms

// The card ignores presses for a second.
pub const past_first_second = 1100ms

// After a run the years take 4.6 s to pass, and then the map comes.
pub const past_aging = 5s

// With fewer frames a second than this, the game's time would fall behind the test's.
pub const lowest_frame_rate = 8

// A small window and few frames keep a test quick, since it draws without a GPU.
pub fn open_plaza(save: Str? = none, touch_screen: (Int, Int)? = none) -> BrowserTab {
  tab = open_blank_tab()
  if touch_screen is not none { tab.add_touch_screen() }
  (width, height) = touch_screen else (640, 480)
  tab.resize(width, height)
  tab.set_frame_rate(10)
  if save is not none { tab.store(:local, "plaza", save) }
  tab.visit("/")
  tab
}

pub fn open_on_phone(width: Int, height: Int, runs: Int = 2) -> BrowserTab {
  open_plaza(save: save_of(coached_history(runs)), touch_screen: (width, height))
}

// A tiny window is quicker still, for a stretch that the test doesn't look at.
pub fn shrink_window(tab: BrowserTab) { tab.resize(160, 120) }

// Takes some steps in a tiny window, and then gives the window its size back.
pub fn unseen(tab: BrowserTab, steps: fn()) {
  stage = tab.bounding_box(css(".stage"))
  shrink_window(tab)
  steps()
  tab.resize(stage.width.to_int_clamped(), stage.height.to_int_clamped())
}

pub fn save_of(history: History) -> Text { json.encode(Saved.of_history(history)) }

pub fn saved_in(tab: BrowserTab) -> Saved {
  json.decode<Saved>(tab.stored(:local, "plaza") else "\{}")
}

pub fn readouts(tab: BrowserTab) -> List<Text> { tab.texts(css(".readouts dd")) }

fn set_space(tab: BrowserTab, edit is_down: Bool, is_wanted: Bool) {
  if is_wanted and not is_down { tab.key_down("space") }
  if is_down and not is_wanted { tab.key_up("space") }
  is_down = is_wanted
}

// Looks at the cue once a `frame`, and does as it says, until the time is up, the run is over or it
// has reached `last_gate`. Returns whether the skater crouched, for each tick that went by.
pub fn follow_cues(
  tab: BrowserTab,
  time: Duration,
  frame: Duration = 100ms,
  frames_late: Int = 0,
  last_gate: Int = 8,
) -> List<Bool> {
  first_tick = tick_shown(tab)
  var cues = List.filled(frames_late, false), is_down = false, crouches = List<Bool>()
  for i in 0..time.ms() / frame.ms() {
    cues.push(tab.texts(css(".cue")) == ["Crouch"])
    set_space(tab, edit is_down, cues[i])
    wait(frame)
    [_, gates, ..] = readouts(tab) else break
    crouches.grow_by(tick_shown(tab) - first_tick - crouches.size, is_down)
    if gates == "{last_gate}/8" { break }
  }

  set_space(tab, edit is_down, false)
  crouches
}

pub fn hex_at(tab: BrowserTab, canvas: Str, x: F64, y: F64) -> Text {
  color = tab.color_at(css(canvas), x, y)
  "#{color.r.hex(2)}{color.g.hex(2)}{color.b.hex(2)}"
}

pub fn tick_shown(tab: BrowserTab) -> Int {
  seconds = readouts(tab)[2].cut(' ').0.to_float() else panic("the time is a number")
  (seconds * 60.0).round().to_int_clamped()
}

// With Steer for me on, this crouches on the very ticks that a run did, up to the tick `until`. The
// keys are read once a frame, so frames are long between changes of stance and short close to one.
fn skate_like(tab: BrowserTab, run: Run, until: Int) {
  var is_down = false
  while tab.is_visible(css(".readouts")) {
    tick = tick_shown(tab)
    if tick >= until { break }
    set_space(tab, edit is_down, run.controls[tick].is_crouching)
    steady =
      run.controls[tick..until].find_where(it => it.is_crouching != is_down) else (until - tick)
    rate = max(60 / steady + 3, 8)
    tab.set_frame_rate(rate)
    wait(1s / rate)
  }

  set_space(tab, edit is_down, false)
  tab.set_frame_rate(10)
}

pub fn open_rematch(history: History, year: Int) -> BrowserTab {
  tab = open_plaza(save: save_of(history))
  tab.click("Steer for me")
  tab.click("See the map")
  tab.click("Skate {year} again")
  tab
}

// From the map, or from any screen of a rematch of 1970, this gets a new one under way.
pub fn begin_rematch(tab: BrowserTab) {
  if tab.is_visible("Pause") { tab.click("Pause") }
  if tab.is_visible("Again") { unseen(tab, () => wait(past_first_second)) }
  ways = ["Restart", "Again", "Skate 1970 again"]
  tab.click(ways.first_where(way => tab.is_visible(way)) else panic("there's always a way"))
  unseen(tab, () => wait(past_countdown))
}

pub fn skate_unseen(tab: BrowserTab, run: Run, until: Int) {
  unseen(tab, () => skate_like(tab, run, until))
}

// From the gold save, this ends a late rematch between gates 3 and 4. Its third leg lost most.
pub fn lose_third_leg(tab: BrowserTab, history: History) {
  skate_unseen(tab, skate_late(history.ground_in(1985), 18), 800)
  end_here(tab)
}

pub fn end_here(tab: BrowserTab, after: Duration = 0ms) {
  wait(after)
  tab.click("Pause")
  tab.click("End the run here")
}

pub fn press_when_ready(tab: BrowserTab, button: Str) {
  wait(past_first_second)
  tab.click(button)
}

// Coasts to a stall among the trees, where the camera is on the skater, and returns the same run.
pub fn coast_to_a_stall(tab: BrowserTab, is_rematch: Bool = false) -> Run {
  tab.tap("Steer for me")
  if is_rematch { tab.tap("See the map") }
  tab.tap(if is_rematch { "Skate 1980 again" } else { "Skate 1980" })
  shrink_window(tab)
  tab.set_frame_rate(lowest_frame_rate)
  expect becomes_true(60s, () => tab.is_visible("Out of speed."))
  var run = Run(coached_history(2).ground)
  while not run.has_stalled() { run.advance(Control { steering: coach.steering(run) }) }
  run
}

pub fn is_inside(box: BoundingBox, outer: BoundingBox) -> Bool {
  outer.x <= box.x
    and box.x + box.width <= outer.x + outer.width
    and outer.y <= box.y
    and box.y + box.height <= outer.y + outer.height
}
