import test_tabs

import ./player { marquee, open_first_routine, tap_gaps }

with test_tabs

test "the marquee has Ruby's word, and a draft of the player's" {
  tab = open_first_routine()
  expect marquee(tab, "lead", "lit") == "TEA" and marquee(tab, "partner", "dim") == ""
  tap_gaps(tab, [2, 2])
  expect marquee(tab, "partner", "dim") == "N A" and marquee(tab, "partner", "lit") == ""
}
