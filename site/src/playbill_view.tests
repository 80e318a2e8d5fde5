import test_tabs { css }

import ./player {
  Ears, choose_number, give_answer, lead_letters, open_first_routine, own_letters, type_keys,
  verdict,
}
import ./speakers { Speakers }

with test_tabs, Speakers = Ears {}

test "any answer earns silver, the clued one earns gold, and each is counted once" {
  tab = open_first_routine()
  choose_number(tab, "CAKE")
  expect tab.texts(css(".play .eyebrow")) == ["Act I · No. 5 of 18", "Found 0 of 5"]
  give_answer(tab, "TEN A TEN")
  expect verdict(tab) == "TEN A TEN works! The clue is to a different answer."
  expect tab.name_of(css(".found .star")) == "Silver star"
  give_answer(tab, "KITTEN")
  tab.click("Encore")
  expect tab.name_of(css(".found .star")) == "Gold star"
  expect tab.texts(css(".found .eyebrow, .found li")) == ["Found 2 of 5", "KITTEN", "TEN A TEN"]
}

test "an answer counts only once it's in lights" {
  tab = open_first_routine()
  type_keys(tab, "net")
  tab.click("Dance your breaks")
  expect tab.texts(css(".found .eyebrow")) == ["Found 0 of 1"]
}

test "the playbill shows each number's best answer, and a later visit takes up the show" {
  tab = open_first_routine()
  give_answer(tab, "NET")
  tab.click("Next routine")
  give_answer(tab, "SEW")
  later = open_first_routine()
  expect lead_letters(later) == "STEP"
  later.click("Playbill")
  expect later.texts(css(".billing .best")).first_items(3) == ["NET", "SEW", "?"]
  expect (later.count(css(".billing .gold")), later.count(css(".billing .silver"))) == (1, 1)
}

test "hints lead to a new answer once the clued one has been found" {
  tab = open_first_routine()
  choose_number(tab, "HAT")
  for expected in ["SEAT", "HEM"] {
    while tab.is_enabled("Hint") { tab.click("Hint") }
    expect own_letters(tab) == expected
    tab.click("Put it in lights")
    tab.click("Clear")
  }
}

test "a saved answer that isn't one is left out" {
  tab = open_first_routine()
  tab.store(:local, "progress", `{"found":{"TEA":["COFFEE"]}}`)
  expect tab.texts(css(".found .eyebrow, .found li")) == ["Found 0 of 1"]
}
