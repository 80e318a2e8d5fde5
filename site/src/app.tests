import test_tabs { css }

import ./player {
  Ears, are_both_dancing, breaks_shown, chart_key, choose_number, gap, gap_labels, give_answer,
  is_in_lights, key_target, lead_letters, open_first_routine, own_letters, steps_shown, tap_gaps,
  type_keys, verdict,
}

with test_tabs, Speakers = Ears {}

test "new breaks in TEA's steps spell NET" {
  tab = open_first_routine()
  expect tab.texts(css(".play h2")) == ["It catches a falling acrobat (3)"]
  expect (lead_letters(tab), steps_shown(tab)) == ("TEA", "-..-")
  tap_gaps(tab, [2])
  expect own_letters(tab) == "NA" and verdict(tab) == "NA isn’t in the word book."
  tap_gaps(tab, [3])
  expect own_letters(tab) == "NET" and verdict(tab) == "NET! Same steps, different word."
  expect (lead_letters(tab), steps_shown(tab)) == ("TEA", "-..-")
}

test "Ruby's own breaks aren't an answer, even with a space among them" {
  tab = open_first_routine()
  for gaps in [[1, 2], [1, 2]] {
    tap_gaps(tab, gaps)
    expect verdict(tab) == "Those are Ruby’s own letters. Move a break to spell something else."
  }

  expect tab.name_of(gap(1)) == "After step 1: word break"
}

test "breaks can be taken back, or cleared" {
  tab = open_first_routine()
  expect tab.is_disabled("Take back") and tab.is_disabled("Clear")
  tap_gaps(tab, [3, 1, 2])
  expect own_letters(tab) == "TEET"
  tab.click("Take back")
  expect own_letters(tab) == "TEA"
  tab.click("Clear")
  expect own_letters(tab) == "X"
}

test "hints fill in the clued answer a break at a time, and then stop" {
  tab = open_first_routine()
  tab.click("Hint")
  expect verdict(tab) == "Ruby winks, and puts a letter break after step 2."
  expect tab.name_of(css(".hinted")) == "After step 2: letter break"
  tab.click("Hint")
  expect verdict(tab) == "NET! Same steps, different word." and tab.is_disabled("Hint")
}

test "a hint keeps a break that an answer has, and says so when it has to take one away" {
  tab = open_first_routine()
  tap_gaps(tab, [3, 1])
  tab.click("Hint")
  expect verdict(tab) == "No answer has all those breaks, so the one after step 1 is gone."
  expect own_letters(tab) == "DT"
  tap_gaps(tab, [3])
  tab.click("Hint")
  expect verdict(tab)
    == "No answer has all those breaks, so the one after step 3 is now a letter break."
}

test "hints leave the letters alone if only a space is in the way of an answer" {
  tab = open_first_routine()
  choose_number(tab, "HAT")
  type_keys(tab, each("he m", "h e m"))
  while tab.is_enabled("Hint") { tab.click("Hint") }
  expect verdict(tab) == "HEM works! The clue is to a different answer."
}

// HAT's clue is to SEAT, and SEW lies on the way to it.
test "Hint stays on past an answer only while it leads to a new one" {
  tab = open_first_routine()
  choose_number(tab, "HAT")
  type_keys(tab, "sew")
  expect own_letters(tab) == "SEW" and tab.is_enabled("Hint")
  tab.click("Hint")
  expect own_letters(tab) == "SEAT" and tab.is_disabled("Hint")
  give_answer(tab, "SEAT")
  for _ in 0..2 { tab.click("Take back") }
  expect own_letters(tab) == "SEW" and tab.is_disabled("Hint")
}

test "wherever the breaks are, each press of Hint changes a gap, until there's an answer" {
  taps: List<Int> = each([1, 2, 3, 4, 5, 6], [1, 1, 2, 2, 3, 3, 4, 4, 5, 5, 6, 6], [6, 6], [4, 5])
  tab = open_first_routine()
  choose_number(tab, "HAT")
  tap_gaps(tab, taps)
  for _ in 0..6 {
    if tab.is_disabled("Hint") { break }
    before = gap_labels(tab)
    tab.click("Hint")
    expect gap_labels(tab).count(label => not before.has(label)) == 1
  }

  expect tab.is_disabled("Hint") and tab.is_enabled("Put it in lights")
  expect steps_shown(tab) == ".....--"
}

test "a double click on Put it in lights doesn't skip the duet" {
  tab = open_first_routine()
  tap_gaps(tab, [2, 3])
  tab.double_click("Put it in lights")
  expect lead_letters(tab) == "TEA"
  tab.click("Next routine")
  expect (lead_letters(tab), steps_shown(tab), own_letters(tab)) == ("HAT", ".....--", "?")
}

test "the chart gives each letter's steps, and lights those that fit next" {
  tab = open_first_routine()
  expect tab.count(css(".chart button")) == 26
  expect tab.name_of(css(".chart [data-letter=q] .steps")) == "dash dash dot dash"
  expect tab.texts(css(".chart button:enabled")) == ["D", "N", "T", "X"]
  tab.click(chart_key("n"))
  expect tab.texts(css(".chart button:enabled")) == ["A", "E"]
  tab.click(chart_key("e"))
  expect own_letters(tab) == "NET"
}

test "a routine can be played by typing, even after a button has had the focus" {
  tab = open_first_routine()
  tab.click("Hint")
  type_keys(tab, "q")
  expect verdict(tab) == "Q doesn’t fit the next steps. The letters that do are lit in the chart."
  type_keys(tab, "e ")
  expect verdict(tab) == "NE isn’t in the word book."
  for _ in 0..2 { tab.press("backspace") }
  tab.press("ctrl+e")
  expect own_letters(tab) == "NA"
  type_keys(tab, "et")
  tab.press("enter")
  tab.press("enter")
  expect lead_letters(tab) == "HAT"
}

test "a space after the last word doesn't split it, or stop its duet" {
  tab = open_first_routine()
  type_keys(tab, "net ")
  expect verdict(tab) == "NET! Same steps, different word."
  tab.press("enter")
  tab.press("space")
  expect is_in_lights(tab) and are_both_dancing(tab)
}

test "a stray key isn't complained of after Space, or while the answer is danced" {
  tab = open_first_routine()
  type_keys(tab, "netq")
  tab.press(each("space", "enter"))
  expect verdict(tab) == "NET! Same steps, different word."
}

test "on each screen, a key with Alt, Ctrl or Meta is left to the browser" {
  tab = open_first_routine()
  match each("routine", "rehearsal") {
    "routine" => type_keys(tab, "ne")
    else => {
      tab.click("Your own word")
      type_keys(tab, "te.-")
    }
  }

  before = tab.screen()
  for modifier in ["alt", "ctrl", "meta"] {
    for key in ["left", "right", "home", "end", "space", "enter", "backspace", "e", "."] {
      tab.press("{modifier}+{key}")
      expect tab.is_focused(key_target()) and tab.screen() == before
    }
  }
}

test "random clicks and keys never make the page panic" {
  set_time_limit(180s)
  tab = open_first_routine()
  tab.set_frame_rate(2)
  tab.run_random_steps(60)
}

test "the page says which steps aren't a letter, and when there are too many words" {
  tab = open_first_routine()
  choose_number(tab, "STEP")
  type_keys(tab, "i")
  expect verdict(tab) == "Steps 3 to 9 aren’t a letter yet."
  type_keys(tab, " a i me")
  expect verdict(tab) == "All real words, but the marquee holds only 3."
}

test "Backspace takes back the last letter, and leaves the one before it" {
  tab = open_first_routine()
  choose_number(tab, "HAT")
  type_keys(tab, "sew")
  tab.press("backspace")
  expect breaks_shown(tab) == "...|.|.--" and verdict(tab) == "Took back W."
  type_keys(tab, "at")
  expect own_letters(tab) == "SEAT" and verdict(tab) == "SEAT! Same steps, different word."
}

test "Take back takes the last letter first, unless it was made by clicking gaps" {
  tab = open_first_routine()
  choose_number(tab, "HAT")
  if each(true, false) {
    type_keys(tab, "sew")
    tab.click("Take back")
  } else {
    tap_gaps(tab, [3, 4])
  }

  tab.click("Take back")
  expect breaks_shown(tab) == "...|..--"
}

test "Backspace takes back a space, and then the letter before it" {
  tab = open_first_routine()
  choose_number(tab, "SING")
  type_keys(tab, "sue ")
  tab.press("backspace")
  expect breaks_shown(tab) == "...|..-|.|--."
  tab.press("backspace")
  expect breaks_shown(tab) == "...|..-|.--." and own_letters(tab) == "SUP"
}

test "a letter that has all the steps can be taken back, though the board has no breaks" {
  tab = open_first_routine()
  tab.click(chart_key("x"))
  tab.click("Take back")
  expect verdict(tab) == "Took back X." and tab.is_disabled("Take back")
}

test "a placed word's last letter is taken back, and that's said until the next move or dance" {
  (next, line) = each(
    ("Watch Ruby dance", "NET! Same steps, different word."),
    ("Dance your breaks", "NET! Same steps, different word."),
    ("Put it in lights", "NET! Same steps, different word."),
    ("Take back", "NA isn’t in the word book."),
    (gap(1), "TEET isn’t in the word book."),
  )

  tab = open_first_routine()
  for target in ["Only words that fit", "Place NET", "Take back"] { tab.click(target) }
  expect verdict(tab) == "Took back T." and breaks_shown(tab) == "-.|.|-"
  tab.click(next)
  expect verdict(tab) == line
}
