import test_tabs { css }
import ./helpers { open_plaza, save_of }
import ./rules/samples { coached_history }

with test_tabs

test "the switches are remembered" {
  set_time_limit(120s)
  tab = open_plaza()
  tab.click("Steer for me")
  tab.click("Sound")
  tab.reload()
  expect tab.is_checked("Steer for me") and not tab.is_checked("Sound")
}

test "switches that can't be read go back to their defaults, and leave the plaza alone" {
  set_time_limit(120s)
  save = save_of(coached_history(6))
  tab = open_plaza(save: save)
  tab.click("Steer for me")
  tab.click("Sound")
  tab.store(:local, "choices", "?")
  tab.reload()
  expect not tab.is_checked("Steer for me") and tab.is_checked("Sound")
  expect tab.is_visible("Skate 2000") and tab.count(css(".title .alert")) == 0
  expect tab.stored(:local, "plaza") == save
}
