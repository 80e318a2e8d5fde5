// Spelling an answer by its letters, and the keys that are left to the browser.
import test_tabs { css, open_tab }

import ./player {
  Ears, are_both_dancing, choose_number, is_in_lights, key_target, open_first_routine,
  players_letters, rubys_letters, type_keys, verdict,
}
import ./speakers { Speakers }

with test_tabs, Speakers = Ears {}

test "a routine can be played by typing, even after a button has had the focus" {
  tab = open_first_routine()
  tab.click("Hint")
  type_keys(tab, "q")
  expect verdict(tab) == "Q doesn’t fit the next steps. The letters that do are lit in the chart."
  type_keys(tab, "e ")
  expect verdict(tab) == "NE isn’t in the word book."
  for _ in 0..2 { tab.press("backspace") }
  tab.press("ctrl+e")
  expect players_letters(tab) == "NA"
  type_keys(tab, "et")
  tab.press("enter")
  tab.press("enter")
  expect rubys_letters(tab) == "HAT"
}

test "a space after the last word doesn't split it, or stop its duet" {
  tab = open_first_routine()
  type_keys(tab, "net ")
  expect verdict(tab) == "NET! Same steps, different word."
  tab.press("enter")
  tab.press("space")
  expect is_in_lights(tab) and are_both_dancing(tab)
}

test "a stray key isn't complained of after Space, or while the answer is danced" {
  tab = open_first_routine()
  type_keys(tab, "netq")
  tab.press(each("space", "enter"))
  expect verdict(tab) == "NET! Same steps, different word."
}

test "once the player goes on to anything else, a stray key makes no difference to what's said" {
  buttons: List<Text> = each(
    ["Watch Ruby dance"],
    ["Dance your breaks"],
    ["Put it in lights"],
    ["Put it in lights", "Encore"],
    ["Put it in lights", "Next routine"],
    ["Take back"],
    ["Clear"],
    ["Take back", "Take back", "Hint"],
    ["How to play", "On with the show"],
    ["Your own word", "Back to the show"],
  )

  var said = List<Text>()
  for stray in ["", "q"] {
    tab = open_tab("/", browser: "player {stray}")
    tab.click("Start the show")
    type_keys(tab, "net")
    for button in buttons {
      if tab.is_visible("Watch Ruby dance") { type_keys(tab, stray) }
      tab.click(button)
    }

    said.push(verdict(tab))
  }

  expect said[0] == said[1]
}

test "on each screen, a key with Alt, Ctrl or Meta is left to the browser" {
  tab = open_first_routine()
  match each("routine", "rehearsal") {
    "routine" => type_keys(tab, "ne")
    else => {
      tab.click("Your own word")
      type_keys(tab, "te.-")
    }
  }

  before = tab.screen()
  for modifier in ["alt", "ctrl", "meta"] {
    for key in ["left", "right", "home", "end", "space", "enter", "backspace", "e", "."] {
      tab.press("{modifier}+{key}")
      expect tab.is_focused(key_target()) and tab.screen() == before
    }
  }
}

test "typing brings the steps back into view, and gives them the keys" {
  set_time_limit(120s)
  tab = open_tab("/")
  tab.set_frame_rate(2)
  tab.resize(360, 400)
  choose_number(tab, "HAT")
  for _ in 0..30 {
    if not tab.is_focused(css(".entries")) { tab.press("tab") }
  }

  before = tab.bounding_box(key_target())
  expect tab.is_focused(css(".entries")) and before.y + before.height <= 0.0
  type_keys(tab, "s")
  after = tab.bounding_box(key_target())
  expect 0.0 <= after.y and after.y + after.height <= 400.0
  expect tab.is_focused(key_target()) and players_letters(tab) == "S?"
}
