import test_tabs { BrowserTab, css, open_blank_tab }
import ./helpers { coached_history, save_of }

with test_tabs

fn open_on_phone(width: Int, height: Int) -> BrowserTab {
  tab = open_blank_tab()
  tab.add_touch_screen()
  tab.resize(width, height)
  tab.set_frame_rate(10)
  tab.store(:local, "plaza", save_of(coached_history(2)))
  tab.visit("/")
  tab
}

fn held_pads(tab: BrowserTab) -> List<Text> {
  Button.all
    .filter(button => tab.attribute(css(".pad-{button.name}"), "aria-pressed") == "true")
    .map(button => "{button.name}")
}

test "two thumbs can hold two pads, which let go when a thumb lifts elsewhere or a call comes" {
  set_time_limit(120s)
  tab = open_on_phone(390, 800)
  tab.tap("Skate 1980")
  tab.finger_down("Carve right", 20.0, 20.0, finger: 1)
  tab.finger_down("Hold to crouch", 20.0, 20.0, finger: 2)
  expect held_pads(tab) == ["right", "crouch"]
  tab.finger_move("Carve right", 20.0, -200.0, finger: 1)
  tab.finger_up(finger: 1)
  expect held_pads(tab) == ["crouch"]
  tab.cancel_touch()
  expect held_pads(tab).is_empty()
}

test "the map and the controls fit a phone that's held either way" {
  set_time_limit(120s)
  (width, height) = each((360, 740), (740, 360))
  tab = open_on_phone(width, height)
  tab.tap("See the map")
  expect not tab.overflows_horizontally(css(".review"))
  tab.tap("Skate 1980")
  boxes = tab.bounding_boxes(css(".hud .panel"))
  expect boxes.size == 6
  for i, box in boxes { expect not boxes[..i].any(other => other.overlaps(box)) }
}
