import test_tabs { BrowserTab, css, wait }
import ./helpers {
  begin_rematch, end_here, open_plaza, open_rematch, past_countdown, past_first_second, readouts,
  save_of,
}
import ./rules/samples { coached_history }

with test_tabs

test "the card ignores every press for its first second, and then takes them" {
  set_time_limit(6m)
  (press, next) = each(
    ("space", ".countdown"),
    ("enter", ".countdown"),
    ("escape", ".review"),
    ("Again", ".countdown"),
    ("Back to the map", ".review"),
  )
  tab = open_rematch(coached_history(2), 1970)
  end_here(tab, after: past_countdown)
  for delay in [0ms, 500ms, 400ms, 200ms] {
    expect tab.is_visible("Again")
    wait(delay)
    if press is "Again" | "Back to the map" { tab.click(press) } else { tab.press(press) }
  }

  expect tab.is_visible(css(next)) and not tab.is_visible("Again")
}

test "a press that begins too early does nothing, whatever comes before it's let go" {
  set_time_limit(6m)

  // The times are from when the card comes, so a press at 0 is one that's held from the run.
  (press, begins, other_key): (Text, Duration, (Text, Duration)?) = each(
    ("space", 0ms, none),
    ("space", 900ms, none),
    ("Again", 900ms, none),
    ("space", 600ms, ("left", 1100ms)),
    ("space", 600ms, ("escape", 800ms)),
    ("Back to the map", 600ms, ("left", 1100ms)),
  )
  tab = open_rematch(coached_history(2), 1970)
  wait(past_countdown)
  if begins == 0ms { tab.key_down(press) }
  end_here(tab)
  wait(begins)
  if press != "space" {
    tab.point_at(press, 10.0, 10.0)
    tab.pointer_down()
  } else if begins > 0ms {
    tab.key_down(press)
  }

  // A held key repeats only until another is pressed.
  if other_key is some((key, comes)) {
    wait(comes - begins)
    tab.press(key)
    wait(1300ms - comes)
  } else {
    wait(1200ms - begins)
    if press == "space" { tab.key_repeat(press) }
  }

  if press == "space" { tab.key_up(press) } else { tab.pointer_up() }
  expect tab.is_visible("Again")
  tab.press("space")
  if press == "Back to the map" {
    expect tab.is_visible(css(".review"))
  } else {
    expect readouts(tab) == ["1970", "0/8", "0.00 s", "0"]
  }
}

// Each of the first five presses something on the card, if it's given the chance.
type Press = space | enter | escape | mouse | finger | left | idle_finger

fn Press.begin(self, tab: BrowserTab) {
  match self {
    :mouse => {
      tab.point_at("Again", 10.0, 10.0)
      tab.pointer_down()
    }
    :finger => tab.finger_down("Again", 20.0, 20.0, finger: 1)
    :idle_finger => tab.finger_down(css(".verdict"), 9.0, 9.0, finger: 2)
    else => tab.key_down(@name)
  }
}

fn Press.end(self, tab: BrowserTab) {
  match self {
    :mouse => tab.pointer_up()
    :finger => tab.finger_up(finger: 1)
    :idle_finger => tab.finger_up(finger: 2)
    else => tab.key_up(@name)
  }
}

fn Press.acts(self) -> Bool { self is not (:left | :idle_finger) }

test "of any two presses that overlap, just those that began after the first second count" {
  set_time_limit(10m)
  first = each(Press.space, :escape, :mouse, :finger, :left)
  tab = open_rematch(coached_history(1), 1970)
  for second in Press.all.filter(it => it != first) {
    for (is_second_late, lifts) in [
      (false, [second, first]),
      (true, [second, first]),
      (true, [first, second]),
    ] {
      begin_rematch(tab)
      end_here(tab)
      wait(600ms)
      first.begin(tab)
      wait(if is_second_late { 500ms } else { 200ms })
      second.begin(tab)
      wait(300ms)
      for press in lifts { press.end(tab) }
      is_gone = not tab.is_visible("Again")
      expect (lifts, is_second_late, is_gone)
        == (lifts, is_second_late, is_second_late and second.acts())
      if is_gone and second != :escape { expect readouts(tab) == ["1970", "0/8", "0.00 s", "0"] }
    }
  }
}

test "keys alone start a rematch, end it and go back to the map" {
  set_time_limit(6m)
  tab = open_plaza(save: save_of(coached_history(1)))
  tab.click("See the map")
  tab.focus("Watch 1970")
  for key in ["tab", "enter"] { tab.press(key) }
  wait(past_countdown)
  for key in ["p", "tab", "tab", "enter"] { tab.press(key) }
  wait(past_first_second)
  expect tab.is_focused("Again")
  for key in ["tab", "enter"] { tab.press(key) }
  expect tab.is_focused("Skate 1975")
}
