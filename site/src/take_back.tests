// Backspace, Take back and Clear.
import test_tabs

import ./player {
  Ears, breaks_shown, chart_key, choose_number, gap, open_first_routine, players_letters, tap_gaps,
  type_keys, verdict,
}
import ./speakers { Speakers }

with test_tabs, Speakers = Ears {}

test "breaks can be taken back, or cleared" {
  tab = open_first_routine()
  expect tab.is_disabled("Take back") and tab.is_disabled("Clear")
  tap_gaps(tab, [3, 1, 2])
  expect players_letters(tab) == "TEET"
  tab.click("Take back")
  expect players_letters(tab) == "TEA"
  tab.click("Clear")
  expect players_letters(tab) == "X"
}

test "Backspace takes back the last letter, and leaves the one before it" {
  tab = open_first_routine()
  choose_number(tab, "HAT")
  type_keys(tab, "sew")
  tab.press("backspace")
  expect breaks_shown(tab) == "...|.|.--" and verdict(tab) == "Took back W."
  type_keys(tab, "at")
  expect players_letters(tab) == "SEAT" and verdict(tab) == "SEAT! Same steps, different word."
}

test "Take back takes the last letter first, unless it was made by clicking gaps" {
  tab = open_first_routine()
  choose_number(tab, "HAT")
  if each(true, false) {
    type_keys(tab, "sew")
    tab.click("Take back")
  } else {
    tap_gaps(tab, [3, 4])
  }

  tab.click("Take back")
  expect breaks_shown(tab) == "...|..--"
}

test "Backspace takes back a space, and then the letter before it" {
  tab = open_first_routine()
  choose_number(tab, "SING")
  type_keys(tab, "sue ")
  tab.press("backspace")
  expect breaks_shown(tab) == "...|..-|.|--."
  tab.press("backspace")
  expect breaks_shown(tab) == "...|..-|.--." and players_letters(tab) == "SUP"
}

test "a letter that has all the steps can be taken back, though the board has no breaks" {
  tab = open_first_routine()
  tab.click(chart_key("x"))
  tab.click("Take back")
  expect verdict(tab) == "Took back X." and tab.is_disabled("Take back")
}

test "a placed word's last letter is taken back, and that's said until the next move or dance" {
  (next, line) = each(
    ("Watch Ruby dance", "NET! Same steps, different word."),
    ("Dance your breaks", "NET! Same steps, different word."),
    ("Put it in lights", "NET! Same steps, different word."),
    ("Take back", "NA isn’t in the word book."),
    (gap(1), "TEET isn’t in the word book."),
  )

  tab = open_first_routine()
  for target in ["Only words that fit", "Place NET", "Take back"] { tab.click(target) }
  expect verdict(tab) == "Took back T." and breaks_shown(tab) == "-.|.|-"
  tab.click(next)
  expect verdict(tab) == line
}
