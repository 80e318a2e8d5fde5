import test_tabs { wait }

import ./player { marquee, open_first_routine, tap_gaps }

// The browser throws if a node is built or scheduled wrongly, and that would end the dance.
test "real Web Audio takes every kind of sound" with test_tabs {
  set_time_limit(120s)
  tab = open_first_routine()
  tab.set_frame_rate(2)
  tab.click("Dance your breaks")
  tap_gaps(tab, [2, 3])
  tab.click("Put it in lights")
  wait(4s)
  expect marquee(tab, :player, "lit") == "NET"
}
