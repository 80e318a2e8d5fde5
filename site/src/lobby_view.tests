import test_tabs { css, open_blank_tab, open_tab, wait }

import ./player {
  Ears, breaks_shown, choose_number, found, give_answer, lights, marquee, open_first_routine,
  players_letters, rubys_letters, star, steps_shown, type_keys,
}
import ./speakers { Speakers }

with test_tabs, Speakers = Ears {}

test "the first screen is silent, and its example can be watched" {
  tab = open_tab("/")
  expect marquee(tab, :ruby, "lit") == "SAME STEPS" and Speakers.play.calls.is_empty()
  expect (rubys_letters(tab), steps_shown(tab), players_letters(tab)) == ("TAP", "-.-.--.", "KEG")
  tab.click("Watch TAP become KEG")
  wait(5s)
  expect lights(tab) == ("TAP", "KEG")
}

test "the first screen says what Space, Backspace and Enter do" {
  expect open_tab("/").texts(css(".keys")) == [
    "Drag a break to move it. With a keyboard, type letters to spell them. Space ends a word, "
      + "Backspace takes back the last letter, space or break, and Enter puts an answer in lights.",
  ]
}

test "the show starts with Ruby's dance, and keys pressed before that do nothing" {
  tab = open_tab("/")
  type_keys(tab, "n")
  tab.click("Start the show")
  expect marquee(tab, :ruby, "dark") == "TEA" and players_letters(tab) == "X"
}

test "a look at the instructions doesn't lose the player's breaks" {
  tab = open_first_routine()
  type_keys(tab, "n")
  tab.click("How to play")
  tab.click("On with the show")
  expect players_letters(tab) == "NA"
}

test "the curtain call counts the stars, and offers a number that has none" {
  tab = open_first_routine()
  give_answer(tab, "NET")
  choose_number(tab, "SPLASH")
  give_answer(tab, "SATE RUSH")
  tab.click("Next routine")
  expect tab.texts(css(".takings")) == ["1 gold and 1 silver, from 18 routines"]
  tab.click("Go back for gold")
  expect rubys_letters(tab) == "HAT"
}

test "the whole show can be played by typing the clued answers" {
  set_time_limit(120s)
  tab = open_first_routine()
  for number in playbill.numbers {
    expect rubys_letters(tab) == number.word
    give_answer(tab, number.answer)
    tab.click("Next routine")
  }

  expect tab.is_visible("A standing ovation! Every clue is answered.")
  expect tab.texts(css(".takings")) == ["18 gold and 0 silver, from 18 routines"]
  tab.click(css(".curtain-call button", text: "Dance-off"))
  expect tab.is_visible("Play my lead")
}

test "with every gold star, the curtain call offers the show from the top" {
  tab = open_blank_tab()
  golds = playbill.numbers.map(number => "\"{number.word}\":[\"{number.answer}\"]")
  tab.store(:local, "progress", `{"found":{` + golds.join(",") + `}}`)
  tab.visit("/")
  choose_number(tab, "SPLASH")
  give_answer(tab, "SAD DASH")
  tab.click("Next routine")
  expect tab.texts(css(".curtain-call .primary")) == ["From the top"]
  tab.click("From the top")
  expect (rubys_letters(tab), breaks_shown(tab)) == ("TEA", "-..-")
  expect star(tab) == "Gold star" and found(tab) == ["Found 1 of 1", "NET"]
}
