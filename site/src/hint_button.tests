// What the show's Hint button does and says. hints.tests has the rules behind it.
import test_tabs { css }

import ./player {
  Ears, choose_number, gap_labels, give_answer, open_first_routine, players_letters, steps_shown,
  tap_gaps, type_keys, verdict,
}
import ./speakers { Speakers }

with test_tabs, Speakers = Ears {}

test "hints fill in the clued answer a break at a time, and then stop" {
  tab = open_first_routine()
  tab.click("Hint")
  expect verdict(tab) == "Ruby winks, and puts a letter break after step 2."
  expect tab.name_of(css(".hinted")) == "After step 2: letter break"
  tab.click("Hint")
  expect verdict(tab) == "NET! Same steps, different word." and tab.is_disabled("Hint")
}

test "a hint keeps a break that an answer has, and says so when it has to take one away" {
  tab = open_first_routine()
  tap_gaps(tab, [3, 1])
  tab.click("Hint")
  expect verdict(tab) == "No answer has all those breaks, so the one after step 1 is gone."
  expect players_letters(tab) == "DT"
  tap_gaps(tab, [3])
  tab.click("Hint")
  expect verdict(tab)
    == "No answer has all those breaks, so the one after step 3 is now a letter break."
}

test "hints leave the letters alone if only a space is in the way of an answer" {
  tab = open_first_routine()
  choose_number(tab, "HAT")
  type_keys(tab, each("he m", "h e m"))
  while tab.is_enabled("Hint") { tab.click("Hint") }
  expect verdict(tab) == "HEM works! The clue is to a different answer."
}

// HAT's clue is to SEAT, and SEW lies on the way to it.
test "Hint stays on past an answer only while it leads to a new one" {
  tab = open_first_routine()
  choose_number(tab, "HAT")
  type_keys(tab, "sew")
  expect players_letters(tab) == "SEW" and tab.is_enabled("Hint")
  tab.click("Hint")
  expect players_letters(tab) == "SEAT" and tab.is_disabled("Hint")
  give_answer(tab, "SEAT")
  for _ in 0..2 { tab.click("Take back") }
  expect players_letters(tab) == "SEW" and tab.is_disabled("Hint")
}

test "wherever the breaks are, each press of Hint changes a gap, until there's an answer" {
  taps: List<Int> = each([1, 2, 3, 4, 5, 6], [1, 1, 2, 2, 3, 3, 4, 4, 5, 5, 6, 6], [6, 6], [4, 5])
  tab = open_first_routine()
  choose_number(tab, "HAT")
  tap_gaps(tab, taps)
  for _ in 0..6 {
    if tab.is_disabled("Hint") { break }
    before = gap_labels(tab)
    tab.click("Hint")
    expect gap_labels(tab).count(label => not before.has(label)) == 1
  }

  expect tab.is_disabled("Hint") and tab.is_enabled("Put it in lights")
  expect steps_shown(tab) == ".....--"
}

test "hints lead to a new answer once the clued one has been found" {
  tab = open_first_routine()
  choose_number(tab, "HAT")
  for expected in ["SEAT", "HEM"] {
    while tab.is_enabled("Hint") { tab.click("Hint") }
    expect players_letters(tab) == expected
    tab.click("Put it in lights")
    tab.click("Clear")
  }
}
