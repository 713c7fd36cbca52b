import test_tabs { BoundingBox, BrowserTab, css, wait }
import ./helpers {
  begin_rematch, coast_to_a_stall, is_inside, lowest_frame_rate, open_on_phone, past_aging,
  past_countdown, past_first_second, readouts, saved_in, shrink_window, unseen,
}

with test_tabs

fn held_pads(tab: BrowserTab) -> List<Text> {
  Button.all
    .filter(button => tab.attribute(css(".pad-{button.name}"), "aria-pressed") == "true")
    .map(button => "{button.name}")
}

test "two thumbs can hold two pads, which let go when a thumb lifts elsewhere or a call comes" {
  set_time_limit(120s)
  tab = open_on_phone(390, 800)
  tab.tap("Skate 1980")
  tab.finger_down("Carve right", 20.0, 20.0, finger: 1)
  tab.finger_down("Hold to crouch", 20.0, 20.0, finger: 2)
  expect held_pads(tab) == ["right", "crouch"]
  tab.finger_move("Carve right", 20.0, -200.0, finger: 1)
  tab.finger_up(finger: 1)
  expect held_pads(tab) == ["crouch"]
  tab.cancel_touch()
  expect held_pads(tab).is_empty()
}

test "a thumb that was on a pad when the rematch ended presses nothing as it lifts" {
  set_time_limit(10m)
  tab = open_on_phone(568, 320)
  tab.tap("See the map")
  tab.tap("Skate 1970 again")
  shrink_window(tab)
  tab.set_frame_rate(lowest_frame_rate)
  wait(122800ms)
  tab.resize(568, 320)
  pad = tab.bounding_box(css(".pad-right"))
  tab.finger_down("Carve right", 40.0, 40.0)
  wait(1500ms)
  thumb = BoundingBox { x: pad.x + 40.0, y: pad.y + 40.0, width: 1.0, height: 1.0 }
  expect is_inside(thumb, tab.bounding_box("Back to the map"))
  tab.finger_up()
  expect tab.is_visible("Again")
  tab.tap("Back to the map")
  expect tab.is_visible("Skate 1980")
}

// Any other finger is number 1.
const pad_thumb = 2

test "Pause works with a thumb on any pad or on none, and the menu stays when the thumb lifts" {
  set_time_limit(120s)
  pad: Text? = each("Hold to crouch", "Carve left", "Carve right", none)
  tab = open_on_phone(568, 320)
  tab.tap("Skate 1980")
  wait(4s)
  if pad is some(label) { tab.finger_down(label, 20.0, 20.0, finger: pad_thumb) }
  tab.finger_down("Pause", 20.0, 20.0)
  tab.finger_up()
  paused = readouts(tab)
  wait(500ms)
  expect tab.is_visible("Paused") and readouts(tab) == paused
  if pad is not none { tab.finger_up(finger: pad_thumb) }
  wait(500ms)
  expect tab.is_visible("Paused") and readouts(tab) == paused
}

test "both buttons on the notice of a stall act once, with a thumb on a pad or without" {
  set_time_limit(6m)
  (button, outcome) = each(("Restart (R)", ".countdown"), ("End the run here", ".aging"))
  has_thumb = each(true, false)
  tab = open_on_phone(568, 320)
  _ = coast_to_a_stall(tab)
  tab.resize(568, 320)
  if has_thumb {
    tab.finger_down("Hold to crouch", 20.0, 20.0, finger: pad_thumb)
  }

  tab.finger_down(button, 20.0, 20.0)
  tab.finger_up()
  expect tab.is_visible(css(outcome))
  if button == "Restart (R)" {
    expect tab.texts(css(".countdown")) == ["3"] and readouts(tab) == ["1980", "0/8", "0.00 s", "0"]
    expect saved_in(tab).tapes.size == 2
    if has_thumb {
      expect held_pads(tab) == ["crouch"]
      tab.finger_up(finger: pad_thumb)
    }

    expect held_pads(tab).is_empty()
  } else {
    if has_thumb { tab.finger_up(finger: pad_thumb) }
    wait(past_aging)
    expect tab.is_visible("Skate 1985") and saved_in(tab).tapes.size == 3
  }
}

test "a thumb that slides from its pad and lifts on Pause presses nothing" {
  set_time_limit(120s)
  tab = open_on_phone(568, 320)
  tab.tap("Skate 1980")
  wait(4s)
  tab.finger_down("Hold to crouch", 20.0, 20.0)
  tab.finger_move("Pause", 20.0, 20.0)
  tab.finger_up()
  expect tab.is_visible("Pause") and not tab.is_visible("Paused") and held_pads(tab).is_empty()
}

// This presses the buttons by keys, so that no pointer has been on the screen that they lead to.
fn reach_screen(tab: BrowserTab, buttons: [Text]) {
  begin_rematch(tab)
  for button in buttons {
    if button == "Pause" { tab.press("p") } else { tab.press_in(button, "enter") }
  }

  if tab.is_visible("Again") { unseen(tab, () => wait(past_first_second)) }
}

// Under a dialog no pad can be touched, so there it rests on some words.
fn rest_thumb(tab: BrowserTab) {
  place = if tab.is_visible(css("dialog")) { ".carve, .verdict" } else { ".pad-crouch" }
  tab.finger_down(css(place), 9.0, 9.0, finger: pad_thumb)
}

type Overlap = alone | thumb_throughout | thumb_lands | thumb_lifts

// The finger shifts a little, as a real one does.
fn tap_beside_thumb(tab: BrowserTab, button: Str, overlap: Overlap) {
  if overlap is :thumb_throughout | :thumb_lifts { rest_thumb(tab) }

  tab.finger_down(button, 20.0, 15.0)
  if overlap == :thumb_lands { rest_thumb(tab) }
  if overlap == :thumb_lifts { tab.finger_up(finger: pad_thumb) }
  tab.finger_move(button, 24.0, 18.0)
  tab.finger_up()
  if overlap is :thumb_throughout | :thumb_lands { tab.finger_up(finger: pad_thumb) }
}

// The clock may be a tick out from one rematch to the next, so this leaves out the figures.
fn words_shown(tab: BrowserTab) -> List<Text> { tab.texts(css("button, h1, h2 small, .countdown")) }

test "whatever a thumb does meanwhile, a tap does just what a click does, and a slide nothing" {
  set_time_limit(10m)
  (before, button): (List<Text>, Text) = each(
    ([], "Pause"),
    (["Pause"], "Resume"),
    (["Pause"], "Restart"),
    (["Pause"], "End the run here"),
    (["Pause"], "Back to the map"),
    (["Pause", "End the run here"], "Again"),
    (["Pause", "End the run here"], "Back to the map"),
  )
  tab = open_on_phone(568, 320, runs: 1)
  tab.click("See the map")
  reach_screen(tab, before)
  untouched = words_shown(tab)
  for has_thumb in [false, true] {
    if has_thumb { rest_thumb(tab) }
    for ending in ["off", "back on", "interrupted"] {
      tab.finger_down(button, 20.0, 15.0)
      if ending != "interrupted" { tab.finger_move(button, -20.0, 15.0) }
      if ending == "back on" { tab.finger_move(button, 20.0, 15.0) }
      if ending == "interrupted" { tab.cancel_touch() } else { tab.finger_up() }
      expect (has_thumb, ending, words_shown(tab)) == (has_thumb, ending, untouched)
    }
  }

  tab.point_at(button, 20.0, 15.0)
  tab.pointer_down()
  tab.point_at(button, -3.0, 15.0)
  tab.pointer_up()
  expect words_shown(tab) == untouched

  tab.click(button)
  clicked = words_shown(tab)
  expect clicked != untouched
  for overlap in Overlap.all {
    reach_screen(tab, before)
    tap_beside_thumb(tab, button, overlap)
    expect (overlap, words_shown(tab)) == (overlap, clicked)
  }
}

test "with a thumb down, a run that hasn't begun still can't be ended" {
  set_time_limit(120s)
  tab = open_on_phone(568, 320)
  tab.tap("Skate 1980")
  tab.finger_down("Hold to crouch", 20.0, 20.0, finger: pad_thumb)
  tab.press("p")

  // A test can't aim at a disabled button, so this aims at its place in the menu.
  (menu, button) = (tab.bounding_box(css("dialog")), tab.bounding_box("End the run here"))
  tab.finger_down(css("dialog"), button.x - menu.x + 20.0, button.y - menu.y + 15.0)
  tab.finger_up()
  expect tab.is_disabled("End the run here") and saved_in(tab).tapes.size == 2
}

test "of two fingers on two buttons, only the first to lift presses one" {
  set_time_limit(120s)
  tab = open_on_phone(568, 320)
  tab.tap("Skate 1980")
  wait(past_countdown)
  tab.tap("Pause")
  tab.finger_down("Restart", 20.0, 15.0, finger: 1)
  tab.finger_down("End the run here", 20.0, 15.0, finger: 2)
  for finger in [1, 2] { tab.finger_up(finger: finger) }
  expect tab.texts(css(".countdown")) == ["3"] and saved_in(tab).tapes.size == 2
}

test "a lone thumb that's on a pad when the run is paused presses nothing as it lifts" {
  set_time_limit(120s)
  tab = open_on_phone(568, 320)
  tab.tap("Skate 1980")
  for pad in ["Carve left", "Carve right", "Hold to crouch"] {
    tab.finger_down(pad, 20.0, 20.0)
    tab.press("p")
    tab.finger_up()
    expect (pad, tab.is_visible("Paused")) == (pad, true)
    tab.tap("Resume")
  }
}
