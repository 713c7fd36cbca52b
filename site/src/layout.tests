// What fits on small screens, and what nothing may hide.
import test_tabs { BoundingBox, BrowserTab, becomes_true, css, in_row, wait }
import ./draw/camera { Camera }
import ./helpers {
  coast_to_a_stall, hex_at, is_inside, lose_third_leg, open_on_phone, open_plaza, readouts, save_of,
}
import ./rules/coach
import ./rules/control { Control }
import ./rules/run { Run }
import ./rules/samples { coached_history, gold_history }
import ./rules/vector { Vector }

with test_tabs

fn window_of(width: Int, height: Int) -> BoundingBox {
  BoundingBox { x: 0.0, y: 0.0, width: F64(width), height: F64(height) }
}

// A standing skater takes up about 1.4 m by 2.8 m of the picture.
fn skater_on_screen(run: Run, width: Int, height: Int) -> BoundingBox {
  screen = Vector(F64(width), F64(height))
  lens = Camera.following(run.rider(), screen)
  feet = camera.on_ground(run.rider().place, run.ground)
  corner = lens.to_screen(feet - Vector(0.7, 2.5), screen)
  BoundingBox { x: corner.x, y: corner.y, width: 1.4 * lens.scale, height: 2.8 * lens.scale }
}

// The camera may have moved up or down, so this looks for the top of the skater's red shirt, which
// is half a meter below the top of their head.
fn find_skater(tab: BrowserTab, run: Run, width: Int, height: Int) -> BoundingBox {
  box = skater_on_screen(run, width, height)
  for y in height / 8..height by 3 {
    if hex_at(tab, ".stage", box.x + box.width / 2.0, F64(y)) == "#f5452c" {
      return BoundingBox { ..box, y: F64(y) - 0.2 * box.height }
    }
  }

  panic("the skater isn't on the screen")
}

// The camera glides to the gate, so this looks all round the middle of the screen for the blue
// shorts of a skater who's crouched.
fn find_crouched_skater(tab: BrowserTab, width: Int, height: Int) -> BoundingBox {
  scale = F64(width * height).sqrt() / 22.0
  for y in height / 2 - 30..height / 2 + 60 by 3 {
    for x in width / 2 - 30..width / 2 + 30 by 3 {
      if hex_at(tab, ".stage", F64(x), F64(y)) == "#2a62c9" {
        (left, top) = (F64(x) - 1.0 * scale, F64(y) - 1.3 * scale)
        return BoundingBox { x: left, y: top, width: 2.0 * scale, height: 2.3 * scale }
      }
    }
  }

  panic("the skater isn't on the screen")
}

test "the map and the controls fit a phone that's held either way" {
  set_time_limit(120s)
  (width, height) = each((360, 740), (740, 360))
  tab = open_on_phone(width, height)
  tab.tap("See the map")
  expect not tab.overflows_horizontally(css(".review"))
  tab.tap("Skate 1980")
  boxes = tab.bounding_boxes(css(".hud .panel"))
  expect boxes.size == 7
  for i, box in boxes { expect not boxes[..i].any(other => other.overlaps(box)) }
}

test "on a phone the map shows twelve medals, and both buttons of each row" {
  set_time_limit(10m)
  (width, height) = each((360, 640), (568, 320))
  tab = open_on_phone(width, height, runs: 12)
  tab.tap("See the map")
  expect not tab.overflows_horizontally(css(".review"))
  expect not tab.overflows_horizontally(css("div:has(> table)"))

  // The map scrolls up and down, so a row only has to fit from side to side.
  for year in 1970..=2025 by 5 {
    boxes = tab.bounding_boxes(in_row("{year}", css(".year-box, .medal, button")))
    expect boxes.size == 4 and tab.texts(in_row("{year}", css(".medal"))) == ["Gold"]
    for i, box in boxes {
      expect 0.0 <= box.x and box.x + box.width <= F64(width)
      expect not boxes[..i].any(other => other.overlaps(box))
    }

    // This is the size of the look's small buttons on a touch screen.
    expect boxes[2..].all(button => button.width >= 36.0 and button.height >= 36.0)
  }

  tab.tap("Watch 2025")
  tab.tap("Back to the map")
  tab.tap("Skate 1970 again")
  tab.tap("Pause")
  expect tab.bounding_boxes(css("dialog button"))
      .count(button => is_inside(button, tab.bounding_box(css("dialog"))))
    == 4
}

test "as it first comes, the notice of a stall hides no readout, control or skater" {
  set_time_limit(6m)
  tab = open_on_phone(740, 360)
  run = coast_to_a_stall(tab)
  for (width, height) in [
    (640, 360), (740, 360), (932, 430), (640, 480), (1024, 500), (1280, 600), (1024, 768),
    (360, 640), (568, 320),
  ] {
    tab.resize(width, height)
    notice = tab.bounding_box(css(".notice"))
    needed = tab.bounding_boxes(css(".readouts, .pause, .side-view, .pad"))
      + [skater_on_screen(run, width, height)]
    if height == 320 { expect notice.height > 80.0 }
    expect needed.size == 7 and not needed.any(box => box.overlaps(notice))
    expect not tab.overflows_horizontally(css(".notice"))
  }
}

// After a hundred seconds the skater is at rest, and the readouts are at their widest.
test "late in a run or a rematch, the notice of a stall hides no readout, control or skater" {
  set_time_limit(10m)
  is_rematch = each(false, true)
  tab = open_on_phone(568, 320, runs: if is_rematch { 3 } else { 2 })
  var run = coast_to_a_stall(tab, is_rematch)
  wait(Duration.from_ms(100_000 - run.ticks() * 1000 / 60))
  while run.ticks() < 6000 { run.advance(Control { steering: coach.steering(run) }) }
  for (width, height) in [
    (568, 320), (600, 320), (660, 320), (844, 330), (1400, 320), (1280, 641), (960, 641),
    (700, 641), (568, 567), (568, 569), (360, 640), (320, 568),
  ] {
    tab.resize(width, height)
    wait(1500ms)
    notice = tab.bounding_box(css(".notice"))
    others = tab.bounding_boxes(css(".readouts, .split-time, .pause, .side-view, .pad"))
    skater = find_skater(tab, run, width, height)
    expect others.size == 7 and not tab.overflows_horizontally(css(".notice"))
    expect (width, height, (others + [skater]).count(box => box.overlaps(notice)))
      == (width, height, 0)
    expect (width, height, others.count(box => box.overlaps(skater))) == (width, height, 0)
  }
}

test "on screens of any shape, the targets hide no readout, control or skater" {
  set_time_limit(10m)
  tab = open_on_phone(568, 320, runs: 3)
  tab.tap("See the map")
  tab.tap("Skate 1980 again")
  run = Run(coached_history(2).ground)
  for (width, height) in [
    (568, 320), (660, 320), (1400, 320), (568, 567), (568, 569), (700, 641), (960, 641),
    (1280, 800), (390, 740), (360, 640),
  ] {
    tab.resize(width, height)
    tab.press("r")
    wait(2s)
    boxes =
      tab.bounding_boxes(css(".hud .panel, .countdown")) + [find_skater(tab, run, width, height)]
    targets = tab.bounding_box(css(".targets"))
    expect boxes.size == 9 and is_inside(targets, window_of(width, height))

    // The only box that they overlap is their own.
    expect (width, height, boxes.count(box => box.overlaps(targets))) == (width, height, 1)
  }
}

test "on a phone the card shows all eight legs, and a tap that comes too soon does nothing" {
  set_time_limit(10m)
  (width, height) = each((360, 640), (568, 320))
  tab = open_on_phone(width, height, runs: 12)
  tab.tap("See the map")
  tab.tap("Skate 1985 again")
  expect becomes_true(10s, () => readouts(tab)[1] == "1/8")
  tab.tap("Pause")
  tab.tap("End the run here")
  wait(500ms)
  tab.tap("Again")

  card = tab.bounding_box(css("dialog"))
  parts = tab.bounding_boxes(css("dialog :is(header, tbody tr, button)"))
  expect parts.size == 11
    and is_inside(card, window_of(width, height))
    and tab.is_visible("Lost most")
  expect parts.all(part => is_inside(part, card)) and not tab.overflows_horizontally(css(".legs"))

  wait(1500ms)
  tab.tap("Again")
  expect tab.is_visible("Rematch") and readouts(tab) == ["1985", "0/8", "0.00 s", "0"]
}

test "on a phone the card fits its third button, and the countdown at that gate shows the skater" {
  set_time_limit(10m)
  (width, height) = each((360, 640), (568, 320))
  history = gold_history()
  tab = open_plaza(save: save_of(history), touch_screen: (width, height))
  for target in ["Steer for me", "See the map", "Skate 1985 again"] { tab.tap(target) }
  lose_third_leg(tab, history)
  tab.resize(width, height)
  wait(500ms)
  tab.tap("From gate 2")

  card = tab.bounding_box(css("dialog"))
  parts = tab.bounding_boxes(css("dialog :is(header, tbody tr, button)"))
  expect parts.size == 12 and is_inside(card, window_of(width, height))
  expect parts.all(part => is_inside(part, card)) and not tab.overflows_horizontally(css(".legs"))

  // That tap did nothing, and nor does one that begins within the second and ends after it.
  tab.finger_down("From gate 2", 20.0, 20.0)
  wait(600ms)
  tab.finger_up()
  expect tab.is_visible("From gate 2")

  wait(900ms)
  tab.tap("From gate 2")
  for _ in 0..3 {
    wait(900ms)
    expect readouts(tab) == ["1985", "2/8", "7.95 s", "23"]
    skater = find_crouched_skater(tab, width, height)
    others = tab.bounding_boxes(css(".hud .panel, .countdown"))
    expect others.size == 8 and not others.any(box => box.overlaps(skater))
  }
}
