import test_tabs

import ./player { Ears, open_first_routine }

with test_tabs, Speakers = Ears {}

test "random clicks and keys never make the page panic" {
  set_time_limit(180s)
  tab = open_first_routine()
  tab.set_frame_rate(2)
  tab.run_random_steps(60)
}
