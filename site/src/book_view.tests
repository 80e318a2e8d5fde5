import test_tabs { css }

import ./player {
  Ears, choose_number, open_first_routine, open_number, players_letters, tap_gaps, type_keys,
}
import ./speakers { Speakers }

with test_tabs, Speakers = Ears {}

test "the book opens at the word that's being spelled, shortest first" {
  tab = open_first_routine()
  expect tab.count(css(".entry")) == 0
  type_keys(tab, "ne")
  expect tab.texts(css(".entry")).first_items(3) == ["NEE", "NET", "NEW"]
  tab.press("space")
  expect tab.count(css(".entry")) == 0
}

test "the book lists just the 60 shortest words, and says so" {
  tab = open_number("HAT")
  type_keys(tab, "se")
  expect tab.texts(css(".tally")) == ["132 words beginning with SE (the 60 shortest)"]
  entries = tab.texts(css(".entry"))
  expect entries.size == 60 and entries.first_items(4) == ["SEA", "SEE", "SET", "SEW"]
}

test "looking up a word shows its steps, and doesn't touch the board" {
  tab = open_first_routine()
  tab.type("Look up a word", "kitte")
  expect tab.texts(css(".tally")) == ["2 words beginning with KITTE"]
  expect tab.texts(css(".entry")) == ["KITTEN", "KITTENS"]
  expect tab.name_of(css("li:first-child .entry .steps"))
    == "dash dot dash dot dot dash dash dot dash dot"
  expect players_letters(tab) == "X"
  tab.type("Look up a word", "a?")
  expect tab.texts(css(".tally")) == ["No words beginning with A?"]
  choose_number(tab, "HAT")
  expect tab.value("Look up a word") == ""
}

test "a word that fits can be placed, over the breaks that were there" {
  tab = open_first_routine()
  tab.click("Only words that fit")
  expect tab.texts(css(".tally")) == ["3 words to fit the steps here"]
  expect tab.texts(css(".entry")) == ["NET", "TEA", "TEE"]
  tap_gaps(tab, [1])
  expect tab.texts(css(".entry")) == ["TEA", "TEE"]
  tab.type("Look up a word", "n")
  tab.click("Place NET")
  expect players_letters(tab) == "NET" and tab.value("Look up a word") == ""
}
