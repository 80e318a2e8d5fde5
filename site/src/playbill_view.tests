import test_tabs { css }

import ./player {
  Ears, choose_number, found, give_answer, is_in_lights, open_first_routine, players_letters,
  rubys_letters, star, type_keys, verdict,
}
import ./speakers { Speakers }

with test_tabs, Speakers = Ears {}

test "any answer earns silver, the clued one earns gold, and each is counted once" {
  tab = open_first_routine()
  choose_number(tab, "CAKE")
  expect tab.texts(css(".play .eyebrow")) == ["Act I · No. 5 of 18", "Found 0 of 5"]
  give_answer(tab, "TEN A TEN")
  expect verdict(tab) == "TEN A TEN works! The clue is to a different answer."
  expect star(tab) == "Silver star"
  give_answer(tab, "KITTEN")
  tab.click("Encore")
  expect star(tab) == "Gold star"
  expect found(tab) == ["Found 2 of 5", "KITTEN", "TEN A TEN"]
}

test "an answer counts only once it's in lights" {
  tab = open_first_routine()
  type_keys(tab, "net")
  tab.click("Dance your breaks")
  expect found(tab) == ["Found 0 of 1"]
}

test "the playbill shows each number's best answer, and a later visit takes up the show" {
  tab = open_first_routine()
  give_answer(tab, "NET")
  tab.click("Next routine")
  give_answer(tab, "SEW")
  later = open_first_routine()
  expect rubys_letters(later) == "STEP"
  later.click("Playbill")
  expect later.texts(css(".billing .best")).first_items(3) == ["NET", "SEW", "?"]
  expect (later.count(css(".billing .gold")), later.count(css(".billing .silver"))) == (1, 1)
}

test "choosing the number that's being played doesn't wipe its breaks" {
  tab = open_first_routine()
  type_keys(tab, "n")
  choose_number(tab, "TEA")
  expect players_letters(tab) == "NA"
}

test "a saved answer that isn't one is left out" {
  tab = open_first_routine()
  tab.store(:local, "progress", `{"found":{"TEA":["COFFEE"]}}`)
  expect found(tab) == ["Found 0 of 1"]
  expect star(tab) == "No star yet"
  tab.click("Playbill")
  expect tab.texts(css(".billing .best")).first() == "?"
  expect tab.count(css(".billing .unearned")) == 18

  tab.reload()
  tab.click("Start the show")
  expect rubys_letters(tab) == "TEA"
  choose_number(tab, "SPLASH")
  give_answer(tab, "SAD DASH")
  tab.click("Next routine")
  expect tab.texts(css(".takings")) == ["1 gold and 0 silver, from 18 routines"]
  tab.click("Go back for gold")
  expect rubys_letters(tab) == "TEA"
}

test "real answers still count among false ones, and one that's saved twice counts once" {
  tab = open_first_routine()
  tab.store(:local, "progress", `{"found":{"TEA":["NET","NET"],"HAT":["CAP","SEW","HEM"]}}`)
  expect found(tab) == ["Found 1 of 1", "NET"]
  tab.click("Playbill")
  expect tab.texts(css(".billing .best")).first_items(3) == ["NET", "SEW", "?"]
}

test "two tabs keep each other's answers, and leave saved what they can't use" {
  (one, other) = (open_first_routine(), open_first_routine())
  one.store(:local, "progress", `{"found":{"HAT":["CAP"]}}`)
  for tab in [one, other] { choose_number(tab, "HAT") }
  type_keys(one, "sew")
  type_keys(other, "hem")
  for tab in [one, other] { tab.click("Put it in lights") }
  for tab in [one, other] { expect found(tab) == ["Found 2 of 5", "HEM", "SEW"] }
  expect one.stored(:local, "progress") == `{"found":{"HAT":["CAP","SEW","HEM"]}}`
}

test "breaks that aren't an answer can't be put in lights by Enter" {
  tab = open_first_routine()
  type_keys(tab, each("n", "tea"))
  tab.press("enter")
  expect tab.stored(:local, "progress") is none and rubys_letters(tab) == "TEA"
  expect tab.is_disabled("Put it in lights")
}

test "NUKED has DANCE's steps, and earns a silver star" {
  tab = open_first_routine()
  choose_number(tab, "DANCE")
  type_keys(tab, "nuked")
  expect verdict(tab) == "NUKED works! The clue is to a different answer."
  tab.press("enter")
  expect found(tab) == ["Found 1 of 34", "NUKED"] and is_in_lights(tab)
  expect star(tab) == "Silver star"
}
