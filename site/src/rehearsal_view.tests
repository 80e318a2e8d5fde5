import test_tabs { BrowserTab, css, open_tab }

import ./player {
  Ears, chart_key, give_answer, marquee, rubys_letters, steps_shown, type_keys, verdict,
}
import ./speakers { Speakers }

with test_tabs, Speakers = Ears {}

fn open_rehearsal() -> BrowserTab {
  tab = open_tab("/")
  tab.click("Your own word")
  tab
}

test "a word is tapped out in toes and heels, set, and answered" {
  tab = open_rehearsal()
  expect tab.is_disabled("Set the routine") and tab.is_disabled("End letter")
  for pad in ["Heel", "End letter", "Toe", "Heel", "End letter"] { tab.click(pad) }
  tab.click(chart_key("p"))
  expect (rubys_letters(tab), steps_shown(tab), marquee(tab, :ruby, "lit"))
    == ("TAP", "-.-.--.", "TAP")
  expect verdict(tab) == "TAP has 2 other readings."
  tab.click("Set the routine")
  give_answer(tab, "KEG")
  expect verdict(tab) == "KEG! Same steps, different word."
  expect tab.texts(css(".play .eyebrow")) == ["Your own word", "Found 1 of 2"]
  tab.click("Next routine")
  expect rubys_letters(tab) == "TEA"
}

test "a word with no other reading can't be set, by the button or by Enter" {
  tab = open_rehearsal()
  type_keys(tab, "zero")
  expect verdict(tab) == "ZERO has no other reading, so Ruby won’t dance it."
  tab.press("enter")
  expect tab.is_disabled("Set the routine")
}

test "the keys tap steps, and stop at a step that makes no letter and at eight letters" {
  tab = open_rehearsal()
  type_keys(tab, "..... -")
  expect rubys_letters(tab) == "HT"
  tab.press("backspace")
  type_keys(tab, "abcdefgh.")
  expect rubys_letters(tab) == "HABCDEFG"
    and tab.is_disabled("Toe")
    and tab.is_disabled(chart_key("a"))
}

test "a half-tapped word is still there after a look at the show" {
  tab = open_rehearsal()
  type_keys(tab, "ru")
  tab.click("Back to the show")
  expect rubys_letters(tab) == "TEA"
  tab.click("Your own word")
  expect rubys_letters(tab) == "RU"
}
