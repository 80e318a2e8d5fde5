import test_tabs { css, open_blank_tab, open_tab, wait }

import ./player {
  Ears, are_both_dancing, choose_number, found, go_to_dance_off, heading, is_dancing, lights,
  open_first_routine, record_shown, rubys_letters, standing, star, steps_shown, tap_gaps, verdict,
}

with test_tabs, Speakers = Ears {}

test "the first routine plays as README.md shows" {
  tab = open_tab("/")
  tab.click("Start the show")
  expect (rubys_letters(tab), steps_shown(tab)) == ("TEA", "-..-") and is_dancing(tab)
  expect tab.texts(css(".play h2")) == ["It catches a falling acrobat (3)"]
  tap_gaps(tab, [2])
  expect verdict(tab) == "NA isn’t in the word book."
  tap_gaps(tab, [3])
  expect verdict(tab) == "NET! Same steps, different word."
  tab.click("Put it in lights")
  wait(3s)
  expect lights(tab) == ("TEA", "NET") and are_both_dancing(tab)
  expect star(tab) == "Gold star" and found(tab) == ["Found 1 of 1", "NET"]
}

test "everything that's saved is taken up as the page loads" {
  tab = open_blank_tab()
  for (key, text) in [
    ("progress", `{"found":{"HAT":["I I AT","SEW"]}}`),
    ("two-words-at-most", "true"),
    ("muted", "true"),
    ("dance-off", `{"played":["TAP","KEG","GEM"],"is_settled":false,"hints":1,"suggestions":0}`),
    ("dance-off-record", `{"wins":2,"losses":1,"ties":0}`),
  ] {
    tab.store(:local, key, text)
  }

  tab.visit("/")
  expect tab.attribute("Mute", "aria-pressed") == "true"
  choose_number(tab, "HAT")
  expect found(tab) == ["Found 1 of 4", "SEW"]
  go_to_dance_off(tab)
  expect standing(tab) == "Round 2 of 6, You 0 · Ruby 3"
  expect heading(tab) == "Ruby leads GEM. Answer with one word."
  expect record_shown(tab) == "Your record: 2 wins, 1 loss, 0 ties"
}

test "random clicks and keys never make the page panic" {
  set_time_limit(180s)
  tab = open_first_routine()
  tab.set_frame_rate(2)
  tab.run_random_steps(60)
}
