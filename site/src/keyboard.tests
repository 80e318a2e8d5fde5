import test_tabs { css }

import ./player {
  Ears, chart_key, choose_number, gap, lead_letters, open_first_routine, tap_gaps, verdict,
}
import ./speakers { Speakers }

with test_tabs, Speakers = Ears {}

test "Enter puts an answer in lights that was made by clicks, and then goes on" {
  tab = open_first_routine()
  for target in each([gap(2), gap(3)], ["Hint", "Hint"], [chart_key("n"), chart_key("e")]) {
    tab.click(target)
  }

  tab.press("enter")
  expect tab.texts(css(".found .eyebrow, .found li")) == ["Found 1 of 1", "NET"]
  expect tab.name_of(css(".found .star")) == "Gold star" and tab.is_visible("Encore")
  tab.press("enter")
  expect lead_letters(tab) == "HAT"
}

test "Space ends a word that was clicked in the chart" {
  tab = open_first_routine()
  choose_number(tab, "SING")
  for letter in ["s", "u", "e"] { tab.click(chart_key(letter)) }
  tab.press("space")
  for letter in ["m", "e"] { tab.click(chart_key(letter)) }
  tab.press("enter")
  expect tab.texts(css(".found li")) == ["SUE ME"] and tab.is_visible("Encore")
}

test "Space ends a letter that was clicked on the pads, and Enter sets the word" {
  tab = open_first_routine()
  tab.click("Your own word")
  tab.click("Toe")
  tab.press("space")
  tab.click("Heel")
  expect verdict(tab) == "ET has 1 other reading."
  tab.press("enter")
  expect tab.is_visible("Watch Ruby dance") and lead_letters(tab) == "ET"
}

test "the arrow keys go on from the gap that was clicked, and the next is pressed by keys" {
  tab = open_first_routine()
  tap_gaps(tab, [2])
  tab.press("right")
  tab.press("enter")
  expect tab.name_of(gap(3)) == "After step 3: letter break"
  tab.press("space")
  expect tab.name_of(gap(3)) == "After step 3: word break"
  expect tab.texts(css(".found .eyebrow")) == ["Found 0 of 1"]
}
