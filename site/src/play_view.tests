import test_tabs { css }

import ./player {
  Ears, choose_number, gap, open_first_routine, players_letters, rubys_letters, steps_shown,
  tap_gaps, type_keys, verdict,
}
import ./speakers { Speakers }

with test_tabs, Speakers = Ears {}

test "new breaks in TEA's steps spell NET" {
  tab = open_first_routine()
  expect tab.texts(css(".play h2")) == ["It catches a falling acrobat (3)"]
  expect (rubys_letters(tab), steps_shown(tab)) == ("TEA", "-..-")
  tap_gaps(tab, [2])
  expect players_letters(tab) == "NA" and verdict(tab) == "NA isn’t in the word book."
  tap_gaps(tab, [3])
  expect players_letters(tab) == "NET" and verdict(tab) == "NET! Same steps, different word."
  expect (rubys_letters(tab), steps_shown(tab)) == ("TEA", "-..-")
}

test "Ruby's own breaks aren't an answer, even with a space among them" {
  tab = open_first_routine()
  for gaps in [[1, 2], [1, 2]] {
    tap_gaps(tab, gaps)
    expect verdict(tab) == "Those are Ruby’s own letters. Move a break to spell something else."
  }

  expect tab.name_of(gap(1)) == "After step 1: word break"
}

test "the page says which steps aren't a letter, and when there are too many words" {
  tab = open_first_routine()
  choose_number(tab, "STEP")
  type_keys(tab, "i")
  expect verdict(tab) == "Steps 3 to 9 aren’t a letter yet."
  type_keys(tab, " a i me")
  expect verdict(tab) == "All real words, but the marquee holds only 3."
}

test "a double click on Put it in lights doesn't skip the duet" {
  tab = open_first_routine()
  tap_gaps(tab, [2, 3])
  tab.double_click("Put it in lights")
  expect rubys_letters(tab) == "TEA"
  tab.click("Next routine")
  expect (rubys_letters(tab), steps_shown(tab), players_letters(tab)) == ("HAT", ".....--", "?")
}
