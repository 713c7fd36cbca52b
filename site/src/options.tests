import test_tabs
import ./helpers { open_plaza }

with test_tabs

test "the switches are remembered" {
  set_time_limit(120s)
  tab = open_plaza()
  tab.click("Steer for me")
  tab.click("Sound")
  tab.reload()
  expect tab.is_checked("Steer for me") and not tab.is_checked("Sound")
}
