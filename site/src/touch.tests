import test_tabs { BoundingBox, BrowserTab, becomes_true, css, in_row, wait }
import ./draw/camera { Camera }
import ./helpers {
  begin_rematch, hex_at, lose_third_leg, lowest_frame_rate, open_on_phone, open_plaza, past_aging,
  past_countdown, past_first_second, readouts, save_of, saved_in, shrink_window, unseen,
}
import ./rules/coach
import ./rules/control { Control }
import ./rules/run { Run }
import ./rules/samples { coached_history, gold_history }

with test_tabs

fn held_pads(tab: BrowserTab) -> List<Text> {
  Button.all
    .filter(button => tab.attribute(css(".pad-{button.name}"), "aria-pressed") == "true")
    .map(button => "{button.name}")
}

test "two thumbs can hold two pads, which let go when a thumb lifts elsewhere or a call comes" {
  set_time_limit(120s)
  tab = open_on_phone(390, 800)
  tab.tap("Skate 1980")
  tab.finger_down("Carve right", 20.0, 20.0, finger: 1)
  tab.finger_down("Hold to crouch", 20.0, 20.0, finger: 2)
  expect held_pads(tab) == ["right", "crouch"]
  tab.finger_move("Carve right", 20.0, -200.0, finger: 1)
  tab.finger_up(finger: 1)
  expect held_pads(tab) == ["crouch"]
  tab.cancel_touch()
  expect held_pads(tab).is_empty()
}

test "the map and the controls fit a phone that's held either way" {
  set_time_limit(120s)
  (width, height) = each((360, 740), (740, 360))
  tab = open_on_phone(width, height)
  tab.tap("See the map")
  expect not tab.overflows_horizontally(css(".review"))
  tab.tap("Skate 1980")
  boxes = tab.bounding_boxes(css(".hud .panel"))
  expect boxes.size == 7
  for i, box in boxes { expect not boxes[..i].any(other => other.overlaps(box)) }
}

// Coasts to a stall among the trees, where the camera is on the skater, and returns the same run.
fn coast_to_a_stall(tab: BrowserTab, is_rematch: Bool = false) -> Run {
  tab.tap("Steer for me")
  if is_rematch { tab.tap("See the map") }
  tab.tap(if is_rematch { "Skate 1980 again" } else { "Skate 1980" })
  shrink_window(tab)
  tab.set_frame_rate(lowest_frame_rate)
  expect becomes_true(60s, () => tab.is_visible("Out of speed."))
  var run = Run(coached_history(2).ground)
  while not run.has_stalled() { run.advance(Control { steering: coach.steering(run) }) }
  run
}

// A standing skater takes up about 1.4 m by 2.8 m of the picture.
fn skater_on_screen(run: Run, width: Int, height: Int) -> BoundingBox {
  screen = Vector(F64(width), F64(height))
  lens = Camera.following(run.rider(), screen)
  feet = camera.on_ground(run.rider().place, run.ground)
  corner = lens.to_screen(feet - Vector(0.7, 2.5), screen)
  BoundingBox { x: corner.x, y: corner.y, width: 1.4 * lens.scale, height: 2.8 * lens.scale }
}

test "on screens of any shape, the notice of a stall hides neither the skater nor a control" {
  set_time_limit(6m)
  tab = open_on_phone(740, 360)
  run = coast_to_a_stall(tab)
  for (width, height) in [
    (640, 360), (740, 360), (932, 430), (640, 480), (1024, 500), (1280, 600), (1024, 768),
    (360, 640),
  ] {
    tab.resize(width, height)
    notice = tab.bounding_box(css(".notice"))
    needed = tab.bounding_boxes(css(".readouts, .pause, .side-view, .pad"))
      + [skater_on_screen(run, width, height)]
    expect not needed.any(box => box.overlaps(notice))
    expect not tab.overflows_horizontally(css(".notice"))
  }
}

test "at 568 by 320 the notice of a stall hides nothing, and both of its buttons can be pressed" {
  set_time_limit(6m)
  (button, outcome) = each(("Restart (R)", ".countdown"), ("End the run here", ".aging"))
  tab = open_on_phone(568, 320)
  run = coast_to_a_stall(tab)
  tab.resize(568, 320)
  notice = tab.bounding_box(css(".notice"))
  needed = tab.bounding_boxes(css(".readouts, .pause, .side-view, .pad"))
    + [skater_on_screen(run, 568, 320)]
  expect notice.height > 80.0 and needed.size == 7
  expect not needed.any(box => box.overlaps(notice))
  tab.tap(button)
  expect tab.is_visible(css(outcome))
}

// The camera may have moved up or down, so this looks for the top of the skater's red shirt, which
// is half a meter below the top of their head.
fn find_skater(tab: BrowserTab, run: Run, width: Int, height: Int) -> BoundingBox {
  box = skater_on_screen(run, width, height)
  for y in height / 8..height by 3 {
    if hex_at(tab, ".stage", box.x + box.width / 2.0, F64(y)) == "#f5452c" {
      return BoundingBox { ..box, y: F64(y) - 0.2 * box.height }
    }
  }

  panic("the skater isn't on the screen")
}

// After a hundred seconds the skater is at rest, and the readouts are at their widest.
test "from 568 by 320 up, the notice of a stall hides no readout, control or skater" {
  set_time_limit(10m)
  is_rematch = each(false, true)
  tab = open_on_phone(568, 320, runs: if is_rematch { 3 } else { 2 })
  var run = coast_to_a_stall(tab, is_rematch)
  wait(Duration.from_ms(100_000 - run.ticks() * 1000 / 60))
  while run.ticks() < 6000 { run.advance(Control { steering: coach.steering(run) }) }
  for (width, height) in [
    (568, 320), (600, 320), (660, 320), (844, 330), (1400, 320), (1280, 641), (960, 641),
    (700, 641), (568, 567), (568, 569), (360, 640), (320, 568),
  ] {
    tab.resize(width, height)
    wait(1500ms)
    notice = tab.bounding_box(css(".notice"))
    others = tab.bounding_boxes(css(".readouts, .split-time, .pause, .side-view, .pad"))
    skater = find_skater(tab, run, width, height)
    expect others.size == 7 and not tab.overflows_horizontally(css(".notice"))
    expect (width, height, (others + [skater]).count(box => box.overlaps(notice)))
      == (width, height, 0)
    expect (width, height, others.count(box => box.overlaps(skater))) == (width, height, 0)
  }
}

// A test can't read the colors of anything but a canvas, so those are checked in pictures.
fn is_unlike_the_pads(tab: BrowserTab) -> Bool {
  cue = tab.bounding_box(css(".cue"))
  pads = tab.bounding_boxes(css(".pad"))
  pads.size == 3 and pads.all(pad => cue.height < pad.height / 2.0 and not cue.overlaps(pad))
}

test "the cue to crouch is a line of words, and not a block like the pad" {
  set_time_limit(120s)
  tab = open_on_phone(568, 320)
  tab.tap("Skate 1980")
  expect tab.texts(css(".cue")) == ["Crouch"]
  for (width, height) in [(568, 320), (800, 390)] {
    tab.resize(width, height)
    expect is_unlike_the_pads(tab)
  }
}

test "neither cue looks like a pad, whichever way a phone or a tablet is held" {
  set_time_limit(240s)
  tab = open_on_phone(568, 320)
  tab.tap("Skate 1980")
  for cue in ["Crouch", "Stand"] {
    expect becomes_true(10s, () => tab.texts(css(".cue")) == [cue])
    for (width, height) in [(320, 568), (390, 800), (768, 1024), (1024, 768), (568, 320)] {
      tab.resize(width, height)
      expect is_unlike_the_pads(tab) and not tab.overflows_horizontally(css(".cue"))
    }
  }
}

fn is_inside(box: BoundingBox, outer: BoundingBox) -> Bool {
  outer.x <= box.x
    and box.x + box.width <= outer.x + outer.width
    and outer.y <= box.y
    and box.y + box.height <= outer.y + outer.height
}

fn window_of(width: Int, height: Int) -> BoundingBox {
  BoundingBox { x: 0.0, y: 0.0, width: F64(width), height: F64(height) }
}

test "on a phone the map shows twelve medals, and both buttons of each row" {
  set_time_limit(10m)
  (width, height) = each((360, 640), (568, 320))
  tab = open_on_phone(width, height, runs: 12)
  tab.tap("See the map")
  expect not tab.overflows_horizontally(css(".review"))
  expect not tab.overflows_horizontally(css("div:has(> table)"))

  // The map scrolls up and down, so a row only has to fit from side to side.
  for year in 1970..=2025 by 5 {
    boxes = tab.bounding_boxes(in_row("{year}", css(".year-box, .medal, button")))
    expect boxes.size == 4 and tab.texts(in_row("{year}", css(".medal"))) == ["Gold"]
    for i, box in boxes {
      expect 0.0 <= box.x and box.x + box.width <= F64(width)
      expect not boxes[..i].any(other => other.overlaps(box))
    }

    // This is the size of the look's small buttons on a touch screen.
    expect boxes[2..].all(button => button.width >= 36.0 and button.height >= 36.0)
  }

  tab.tap("Watch 2025")
  tab.tap("Back to the map")
  tab.tap("Skate 1970 again")
  tab.tap("Pause")
  expect tab.bounding_boxes(css("dialog button"))
      .count(button => is_inside(button, tab.bounding_box(css("dialog"))))
    == 4
}

test "on screens of any shape, the targets hide no readout, control or skater" {
  set_time_limit(10m)
  tab = open_on_phone(568, 320, runs: 3)
  tab.tap("See the map")
  tab.tap("Skate 1980 again")
  run = Run(coached_history(2).ground)
  for (width, height) in [
    (568, 320), (660, 320), (1400, 320), (568, 567), (568, 569), (700, 641), (960, 641),
    (1280, 800), (390, 740), (360, 640),
  ] {
    tab.resize(width, height)
    tab.press("r")
    wait(2s)
    boxes =
      tab.bounding_boxes(css(".hud .panel, .countdown")) + [find_skater(tab, run, width, height)]
    targets = tab.bounding_box(css(".targets"))
    expect boxes.size == 9 and is_inside(targets, window_of(width, height))

    // The only box that they overlap is their own.
    expect (width, height, boxes.count(box => box.overlaps(targets))) == (width, height, 1)
  }
}

test "on a phone the card shows all eight legs, and a tap that comes too soon does nothing" {
  set_time_limit(10m)
  (width, height) = each((360, 640), (568, 320))
  tab = open_on_phone(width, height, runs: 12)
  tab.tap("See the map")
  tab.tap("Skate 1985 again")
  expect becomes_true(10s, () => readouts(tab)[1] == "1/8")
  tab.tap("Pause")
  tab.tap("End the run here")
  wait(500ms)
  tab.tap("Again")

  card = tab.bounding_box(css("dialog"))
  parts = tab.bounding_boxes(css("dialog :is(header, tbody tr, button)"))
  expect parts.size == 11
    and is_inside(card, window_of(width, height))
    and tab.is_visible("Lost most")
  expect parts.all(part => is_inside(part, card)) and not tab.overflows_horizontally(css(".legs"))

  wait(1500ms)
  tab.tap("Again")
  expect tab.is_visible("Rematch") and readouts(tab) == ["1985", "0/8", "0.00 s", "0"]
}

test "a thumb that was on a pad when the rematch ended presses nothing as it lifts" {
  set_time_limit(10m)
  tab = open_on_phone(568, 320)
  tab.tap("See the map")
  tab.tap("Skate 1970 again")
  shrink_window(tab)
  tab.set_frame_rate(lowest_frame_rate)
  wait(122800ms)
  tab.resize(568, 320)
  pad = tab.bounding_box(css(".pad-right"))
  tab.finger_down("Carve right", 40.0, 40.0)
  wait(1500ms)
  thumb = BoundingBox { x: pad.x + 40.0, y: pad.y + 40.0, width: 1.0, height: 1.0 }
  expect is_inside(thumb, tab.bounding_box("Back to the map"))
  tab.finger_up()
  expect tab.is_visible("Again")
  tab.tap("Back to the map")
  expect tab.is_visible("Skate 1980")
}

// The camera glides to the gate, so this looks all round the middle of the screen for the blue
// shorts of a skater who's crouched.
fn find_crouched_skater(tab: BrowserTab, width: Int, height: Int) -> BoundingBox {
  scale = F64(width * height).sqrt() / 22.0
  for y in height / 2 - 30..height / 2 + 60 by 3 {
    for x in width / 2 - 30..width / 2 + 30 by 3 {
      if hex_at(tab, ".stage", F64(x), F64(y)) == "#2a62c9" {
        (left, top) = (F64(x) - 1.0 * scale, F64(y) - 1.3 * scale)
        return BoundingBox { x: left, y: top, width: 2.0 * scale, height: 2.3 * scale }
      }
    }
  }

  panic("the skater isn't on the screen")
}

test "on a phone the card fits its third button, and the countdown at that gate shows the skater" {
  set_time_limit(10m)
  (width, height) = each((360, 640), (568, 320))
  history = gold_history()
  tab = open_plaza(save: save_of(history), touch_screen: (width, height))
  for target in ["Steer for me", "See the map", "Skate 1985 again"] { tab.tap(target) }
  lose_third_leg(tab, history)
  tab.resize(width, height)
  wait(500ms)
  tab.tap("From gate 2")

  card = tab.bounding_box(css("dialog"))
  parts = tab.bounding_boxes(css("dialog :is(header, tbody tr, button)"))
  expect parts.size == 12 and is_inside(card, window_of(width, height))
  expect parts.all(part => is_inside(part, card)) and not tab.overflows_horizontally(css(".legs"))

  // That tap did nothing, and nor does one that begins within the second and ends after it.
  tab.finger_down("From gate 2", 20.0, 20.0)
  wait(600ms)
  tab.finger_up()
  expect tab.is_visible("From gate 2")

  wait(900ms)
  tab.tap("From gate 2")
  for _ in 0..3 {
    wait(900ms)
    expect readouts(tab) == ["1985", "2/8", "7.95 s", "23"]
    skater = find_crouched_skater(tab, width, height)
    others = tab.bounding_boxes(css(".hud .panel, .countdown"))
    expect others.size == 8 and not others.any(box => box.overlaps(skater))
  }
}

// Any other finger is number 1.
const pad_thumb = 2

test "Pause works with a thumb on any pad or on none, and the menu stays when the thumb lifts" {
  set_time_limit(120s)
  pad: Text? = each("Hold to crouch", "Carve left", "Carve right", none)
  tab = open_on_phone(568, 320)
  tab.tap("Skate 1980")
  wait(4s)
  if pad is some(label) { tab.finger_down(label, 20.0, 20.0, finger: pad_thumb) }
  tab.finger_down("Pause", 20.0, 20.0)
  tab.finger_up()
  paused = readouts(tab)
  wait(500ms)
  expect tab.is_visible("Paused") and readouts(tab) == paused
  if pad is not none { tab.finger_up(finger: pad_thumb) }
  wait(500ms)
  expect tab.is_visible("Paused") and readouts(tab) == paused
}

test "both buttons on the notice of a stall act once with a thumb on a pad" {
  set_time_limit(6m)
  button = each("Restart (R)", "End the run here")
  tab = open_on_phone(568, 320)
  _ = coast_to_a_stall(tab)
  tab.resize(568, 320)
  tab.finger_down("Hold to crouch", 20.0, 20.0, finger: pad_thumb)
  tab.finger_down(button, 20.0, 20.0)
  tab.finger_up()
  if button == "Restart (R)" {
    expect tab.texts(css(".countdown")) == ["3"] and readouts(tab) == ["1980", "0/8", "0.00 s", "0"]
    expect held_pads(tab) == ["crouch"] and saved_in(tab).tapes.size == 2
    tab.finger_up(finger: pad_thumb)
    expect held_pads(tab).is_empty()
  } else {
    tab.finger_up(finger: pad_thumb)
    wait(past_aging)
    expect tab.is_visible("Skate 1985") and saved_in(tab).tapes.size == 3
  }
}

test "a thumb that slides from its pad and lifts on Pause presses nothing" {
  set_time_limit(120s)
  tab = open_on_phone(568, 320)
  tab.tap("Skate 1980")
  wait(4s)
  tab.finger_down("Hold to crouch", 20.0, 20.0)
  tab.finger_move("Pause", 20.0, 20.0)
  tab.finger_up()
  expect tab.is_visible("Pause") and not tab.is_visible("Paused") and held_pads(tab).is_empty()
}

// This presses the buttons by keys, so that no pointer has been on the screen that they lead to.
fn reach_screen(tab: BrowserTab, buttons: [Text]) {
  begin_rematch(tab)
  for button in buttons {
    if button == "Pause" { tab.press("p") } else { tab.press_in(button, "enter") }
  }

  if tab.is_visible("Again") { unseen(tab, () => wait(past_first_second)) }
}

// Under a dialog no pad can be touched, so there it rests on some words.
fn rest_thumb(tab: BrowserTab) {
  place = if tab.is_visible(css("dialog")) { ".carve, .verdict" } else { ".pad-crouch" }
  tab.finger_down(css(place), 9.0, 9.0, finger: pad_thumb)
}

type Overlap = alone | thumb_throughout | thumb_lands | thumb_lifts

// The finger shifts a little, as a real one does.
fn tap_beside_thumb(tab: BrowserTab, button: Str, overlap: Overlap) {
  if overlap is :thumb_throughout | :thumb_lifts { rest_thumb(tab) }

  tab.finger_down(button, 20.0, 15.0)
  if overlap == :thumb_lands { rest_thumb(tab) }
  if overlap == :thumb_lifts { tab.finger_up(finger: pad_thumb) }
  tab.finger_move(button, 24.0, 18.0)
  tab.finger_up()
  if overlap is :thumb_throughout | :thumb_lands { tab.finger_up(finger: pad_thumb) }
}

// The clock may be a tick out from one rematch to the next, so this leaves out the figures.
fn words_shown(tab: BrowserTab) -> List<Text> { tab.texts(css("button, h1, h2 small, .countdown")) }

test "whatever a thumb does meanwhile, a tap does just what a click does, and a slide nothing" {
  set_time_limit(10m)
  (before, button): (List<Text>, Text) = each(
    ([], "Pause"),
    (["Pause"], "Resume"),
    (["Pause"], "Restart"),
    (["Pause"], "End the run here"),
    (["Pause"], "Back to the map"),
    (["Pause", "End the run here"], "Again"),
    (["Pause", "End the run here"], "Back to the map"),
  )
  tab = open_on_phone(568, 320, runs: 1)
  tab.click("See the map")
  reach_screen(tab, before)
  untouched = words_shown(tab)
  for has_thumb in [false, true] {
    if has_thumb { rest_thumb(tab) }
    for ending in ["off", "back on", "interrupted"] {
      tab.finger_down(button, 20.0, 15.0)
      if ending != "interrupted" { tab.finger_move(button, -20.0, 15.0) }
      if ending == "back on" { tab.finger_move(button, 20.0, 15.0) }
      if ending == "interrupted" { tab.cancel_touch() } else { tab.finger_up() }
      expect (has_thumb, ending, words_shown(tab)) == (has_thumb, ending, untouched)
    }
  }

  tab.point_at(button, 20.0, 15.0)
  tab.pointer_down()
  tab.point_at(button, -3.0, 15.0)
  tab.pointer_up()
  expect words_shown(tab) == untouched

  tab.click(button)
  clicked = words_shown(tab)
  expect clicked != untouched
  for overlap in Overlap.all {
    reach_screen(tab, before)
    tap_beside_thumb(tab, button, overlap)
    expect (overlap, words_shown(tab)) == (overlap, clicked)
  }
}

test "with a thumb down, a run that hasn't begun still can't be ended" {
  set_time_limit(120s)
  tab = open_on_phone(568, 320)
  tab.tap("Skate 1980")
  tab.finger_down("Hold to crouch", 20.0, 20.0, finger: pad_thumb)
  tab.press("p")

  // A test can't aim at a disabled button, so this aims at its place in the menu.
  (menu, button) = (tab.bounding_box(css("dialog")), tab.bounding_box("End the run here"))
  tab.finger_down(css("dialog"), button.x - menu.x + 20.0, button.y - menu.y + 15.0)
  tab.finger_up()
  expect tab.is_disabled("End the run here") and saved_in(tab).tapes.size == 2
}

test "of two fingers on two buttons, only the first to lift presses one" {
  set_time_limit(120s)
  tab = open_on_phone(568, 320)
  tab.tap("Skate 1980")
  wait(past_countdown)
  tab.tap("Pause")
  tab.finger_down("Restart", 20.0, 15.0, finger: 1)
  tab.finger_down("End the run here", 20.0, 15.0, finger: 2)
  for finger in [1, 2] { tab.finger_up(finger: finger) }
  expect tab.texts(css(".countdown")) == ["3"] and saved_in(tab).tapes.size == 2
}

test "a lone thumb that's on a pad when the run is paused presses nothing as it lifts" {
  set_time_limit(120s)
  tab = open_on_phone(568, 320)
  tab.tap("Skate 1980")
  for pad in ["Carve left", "Carve right", "Hold to crouch"] {
    tab.finger_down(pad, 20.0, 20.0)
    tab.press("p")
    tab.finger_up()
    expect (pad, tab.is_visible("Paused")) == (pad, true)
    tab.tap("Resume")
  }
}
