import test_tabs { css }

import ./player { Ears, choose_number, gap, open_first_routine, players_letters, tap_gaps }
import ./speakers { Speakers }

with test_tabs, Speakers = Ears {}

test "the arrow keys reach each gap, and start over in a shorter routine" {
  tab = open_first_routine()
  choose_number(tab, "SPLASH")
  tab.press_in(gap(1), "end")
  expect tab.is_focused(gap(19))
  choose_number(tab, "TEA")
  for key in ["right", "space", "right", "right", "enter"] { tab.press(key) }
  expect players_letters(tab) == "NET" and tab.count(css(".gap[tabindex='0']")) == 1
}

test "a break is dragged to another gap, and an interrupted drag puts it back" {
  set_time_limit(120s)
  tab = open_first_routine()
  tab.set_frame_rate(2)
  tap_gaps(tab, [1])
  width = tab.bounding_box(gap(1)).width
  tab.finger_down(gap(1), width / 2.0, 30.0)
  tab.finger_move(gap(1), width * 1.5, 30.0)
  expect players_letters(tab) == "NA"
  tab.cancel_touch()
  expect players_letters(tab) == "TU"

  // It stops short of the break after step 3.
  tap_gaps(tab, [3])
  tab.point_at(gap(1), width / 2.0, 30.0)
  tab.pointer_down()
  tab.point_at(gap(1), width * 2.5, 30.0)
  tab.pointer_up()
  expect players_letters(tab) == "NET"
  tap_gaps(tab, [1])
  expect players_letters(tab) == "TEET"
}

test "each break is drawn between its steps, and each bracket spans its letter's steps" {
  set_time_limit(120s)
  tab = open_first_routine()
  tap_gaps(tab, [2, 3])
  steps = tab.bounding_boxes(css(".step"))
  for at, button in tab.bounding_boxes(css(".gap")) {
    expect (button.x + button.width / 2.0 - steps[at + 1].x).abs() < 1.0
  }

  middles = steps.map(step => step.x + step.width / 2.0)
  for (line, expected) in [("ruby", [1, 1, 2]), ("player", [2, 1, 1])] {
    brackets = tab.bounding_boxes(css(".rhythm .{line} .letter"))
    spans = brackets.map(box => middles.count(x => box.x < x < box.x + box.width))
    expect spans == expected.list()
  }
}
