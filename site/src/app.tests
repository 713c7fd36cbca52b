import test_tabs
import ./helpers { open_plaza, save_of }
import ./rules/samples { coached_history }

with test_tabs

test "clicking and typing at random breaks nothing" {
  set_time_limit(240s)
  tab = open_plaza(save: save_of(coached_history(2)))
  tab.set_frame_rate(2)
  tab.click("See the map")
  tab.run_random_steps(40)
}
