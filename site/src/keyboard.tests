// Who has the keys after a click, a tap or Tab.
import test_tabs { BrowserTab, css, open_tab, wait }

import ./player {
  Ears, chart_key, choose_number, found, gap, gap_labels, heading, is_in_lights, key_target,
  open_dance_off, open_first_routine, open_number, play, play_rounds, players_letters,
  rubys_letters, standing, star, tap_gaps, type_keys, verdict,
}
import ./speakers { Speakers }

with test_tabs, Speakers = Ears {}

test "Enter puts an answer in lights that was made by clicks, and then goes on" {
  tab = open_first_routine()
  for target in each([gap(2), gap(3)], ["Hint", "Hint"], [chart_key("n"), chart_key("e")]) {
    tab.click(target)
  }

  tab.press("enter")
  expect found(tab) == ["Found 1 of 1", "NET"]
  expect star(tab) == "Gold star" and is_in_lights(tab)
  tab.press("enter")
  expect rubys_letters(tab) == "HAT"
}

test "Space ends a word that was clicked in the chart" {
  tab = open_first_routine()
  choose_number(tab, "SING")
  for letter in ["s", "u", "e"] { tab.click(chart_key(letter)) }
  tab.press("space")
  for letter in ["m", "e"] { tab.click(chart_key(letter)) }
  tab.press("enter")
  expect found(tab) == ["Found 1 of 23", "SUE ME"] and is_in_lights(tab)
}

test "Space ends a letter that was clicked on the pads, and Enter sets the word" {
  tab = open_first_routine()
  tab.click("Your own word")
  tab.click("Toe")
  tab.press("space")
  tab.click("Heel")
  expect verdict(tab) == "ET has 1 other reading."
  tab.press("enter")
  expect tab.is_visible("Watch Ruby dance") and rubys_letters(tab) == "ET"
}

test "the arrow keys go on from the gap that was clicked, and the next is pressed by keys" {
  tab = open_first_routine()
  tap_gaps(tab, [2])
  tab.press("right")
  tab.press("enter")
  expect tab.name_of(gap(3)) == "After step 3: letter break"
  tab.press("space")
  expect tab.name_of(gap(3)) == "After step 3: word break"
  expect found(tab) == ["Found 0 of 1"]
}

// Each start ends by going to a gap, which a key would press if a click left the focus there.
const hat_starts: List<List<Text>> = [
  ["s", "e", "home"],
  ["s", "e", "w", "enter", "home"],
  ["h", "space", "home"],
]

fn open_with_fitting_words(browser: Str) -> BrowserTab {
  tab = open_tab("/", browser: browser)
  choose_number(tab, "HAT")
  tab.click("Only words that fit")
  tab
}

// Typing leaves the focus on the steps.
fn press_as_after_typing(tab: BrowserTab, key: Str) { tab.press_in(key_target(), key) }

fn start_hat(tab: BrowserTab, keys: [Text]) {
  if rubys_letters(tab) != "HAT" { choose_number(tab, "HAT") }
  if tab.is_enabled("Clear") { tab.click("Clear") }
  for key in keys { press_as_after_typing(tab, key) }
}

fn lit_chart_keys(tab: BrowserTab) -> List<Text> {
  tab.texts(css(".chart button:enabled")).map(letter => chart_key(letter.lower_ascii()))
}

// Every button that can be clicked in the routine as it stands, and some things that aren't
// buttons.
fn routine_targets(tab: BrowserTab) -> List<Text> {
  var buttons = tab.texts(css(".controls button:enabled")) + lit_chart_keys(tab)
  buttons.append(["Watch Ruby dance", "Dance your breaks"])
  buttons.append(List.filled_by(tab.count(css(".gap")), at => gap(at + 1)))
  buttons.append(tab.texts(css("button.entry")).map(word => "Place {word}"))
  expect buttons.size == tab.count(css("main button:enabled"))
  buttons + [css(".play h2"), css(".tally"), css(".stage")]
}

test "whatever was clicked in a routine, Enter leaves the breaks, and puts an answer in lights" {
  set_time_limit(300s)
  keys = each(hat_starts)
  tab = open_with_fitting_words("tab")
  start_hat(tab, keys)
  for target in routine_targets(tab) {
    start_hat(tab, keys)
    tab.click(target)
    (lead, breaks) = (rubys_letters(tab), gap_labels(tab))
    (was_lit, was_answer) = (is_in_lights(tab), tab.is_enabled(css(".onward .primary")))
    tab.press("enter")
    if was_lit {
      expect rubys_letters(tab) == "STEP"
    } else {
      expect (rubys_letters(tab), gap_labels(tab)) == (lead, breaks)
      expect is_in_lights(tab) == was_answer
    }
  }
}

test "whatever was clicked in a routine, Space does what it does after typing" {
  set_time_limit(300s)
  keys = each(hat_starts)
  (clicker, typist) = (open_with_fitting_words("clicker"), open_with_fitting_words("typist"))
  start_hat(clicker, keys)
  for target in routine_targets(clicker) {
    for tab in [clicker, typist] {
      start_hat(tab, keys)
      tab.click(target)
    }

    clicker.press("space")
    press_as_after_typing(typist, "space")
    expect (gap_labels(clicker), verdict(clicker)) == (gap_labels(typist), verdict(typist))
  }
}

test "whatever was clicked in Your own word, Space and Enter do what they do after typing" {
  set_time_limit(120s)
  key = each("space", "enter")
  (clicker, typist) = (open_tab("/", browser: "clicker"), open_tab("/", browser: "typist"))
  for target in ["Toe", "Heel", "End letter", "Take back", chart_key("t"), css(".rehearsal h2")] {
    for tab in [clicker, typist] {
      tab.click("Your own word")
      while tab.is_enabled("Take back") { tab.click("Take back") }
      type_keys(tab, "te.")
      tab.click(target)
    }

    clicker.press(key)
    press_as_after_typing(typist, key)

    // This shows whether the letter was ended.
    for tab in [clicker, typist] { type_keys(tab, ".") }
    expect (rubys_letters(clicker), verdict(clicker)) == (rubys_letters(typist), verdict(typist))
  }
}

test "Enter puts an answer in lights after a tap, a drag, a right click or a dim button" {
  set_time_limit(120s)
  tab = open_first_routine()
  tab.set_frame_rate(2)
  width = tab.bounding_box(gap(1)).width
  for way in ["tap", "mouse drag", "finger drag", "right click", "dim click", "dim tap"] {
    if tab.is_enabled("Clear") { tab.click("Clear") }
    tap_gaps(tab, if way.ends_with("drag") { [1, 3] } else { [2, 3] })
    tab.focus("Look up a word")
    match way {
      "tap" => for _ in 0..3 { tab.tap(gap(2)) }
      "mouse drag" => {
        tab.point_at(gap(1), width / 2.0, 30.0)
        tab.pointer_down()
        tab.point_at(gap(1), width * 1.5, 30.0)
        tab.pointer_up()
      }
      "finger drag" => {
        tab.finger_down(gap(1), width / 2.0, 30.0)
        tab.finger_move(gap(1), width * 1.5, 30.0)
        tab.finger_up()
      }
      "right click" => tab.right_click(gap(2))

      // The chart begins with A, which doesn't fit.
      "dim click" => {
        tab.point_at(css(".chart"), 10.0, 10.0)
        tab.pointer_down()
        tab.pointer_up()
      }
      else => {
        tab.finger_down(css(".chart"), 10.0, 10.0)
        tab.finger_up()
      }
    }

    tab.press("enter")
    expect (way, players_letters(tab), is_in_lights(tab)) == (way, "NET", true)
  }
}

test "a button that's reached by Tab is pressed by Space or Enter, again and again" {
  key = each("space", "enter")
  tab = open_first_routine()
  tap_gaps(tab, [1])
  tab.click("Clear")
  for _ in 0..30 {
    if not tab.is_focused("Hint") { tab.press("tab") }
  }

  for expected in ["NA", "NET"] {
    tab.press(key)
    expect players_letters(tab) == expected
  }

  expect not is_in_lights(tab)
}

test "the search box, its switch, the top bar and the playbill keep their keys after a click" {
  tab = open_first_routine()
  tap_gaps(tab, [2, 3])
  tab.click("Look up a word")
  type_keys(tab, "a b")
  tab.press("enter")
  expect tab.value("Look up a word") == "a b"
  for switch in ["Only words that fit", css(".book label")] {
    tab.click(switch)
    tab.press("space")
    expect not tab.is_checked("Only words that fit")
  }

  tab.click("Mute")
  tab.press("enter")
  expect tab.attribute("Mute", "aria-pressed") == "false"
  tab.click("Playbill")
  tab.click(css(".playbill h2"))
  for key in ["space", "escape"] { tab.press(key) }
  expect tab.is_focused("Playbill")
  expect players_letters(tab) == "NET" and not is_in_lights(tab)
}

test "Space and Enter go to the steps after Two words at most, or its label, is clicked or tapped" {
  set_time_limit(120s)
  (target, is_tap) = (each("Two words at most", css(".found label")), each(false, true))
  tab = open_number("SING")
  tab.set_frame_rate(2)
  type_keys(tab, "sue")
  tab.focus("Look up a word")

  // Asking for a box moves the test to Chromium, where a label hands the focus to its switch.
  expect tab.bounding_box(target).width > 0.0
  for (key, is_on) in [("space", true), ("enter", false)] {
    if is_tap { tab.tap(target) } else { tab.click(target) }
    tab.press(key)
    expect tab.is_checked("Two words at most") == is_on
    if key == "space" { type_keys(tab, "me") }
  }

  expect found(tab) == ["Found 1 of 23", "SUE ME"] and is_in_lights(tab)
}

test "Space turns Two words at most again and again, if it's reached by Tab" {
  tab = open_first_routine()
  for _ in 0..30 {
    if not tab.is_focused("Two words at most") { tab.press("shift+tab") }
  }

  for is_on in [true, false] {
    tab.press("space")
    expect tab.is_checked("Two words at most") == is_on
  }
}

test "the chart stays under a thumb, though the steps are off the top of a phone" {
  set_time_limit(120s)
  tab = open_first_routine()
  tab.set_frame_rate(2)
  tab.resize(360, 400)
  if each(false, true) { tab.click("Your own word") }
  tab.focus(chart_key("x"))
  before = tab.bounding_box(css(".chart"))
  expect tab.bounding_box(key_target()).y < 0.0
  tab.tap(chart_key("t"))
  tab.click(chart_key("e"))
  expect tab.bounding_box(css(".chart")) == before
}

test "Enter puts an answer to one's own word in lights, after Copy link was clicked" {
  tab = open_tab("/?word=TAP")
  tab.click("Answer TAP")
  type_keys(tab, "keg")
  tab.click("Copy link")
  tab.press("enter")
  expect found(tab) == ["Found 1 of 2", "KEG"] and is_in_lights(tab)
}

test "in a dance-off, Space and Enter never press again what was clicked" {
  tab = open_dance_off()
  for target in ["Start over", "Heel", "Suggest"] {
    tab.click(target)
    tab.press("space")
    expect tab.is_focused(key_target())
  }

  tab.press("enter")
  tab.click("Encore")
  dances = Speakers.play.calls.size
  for key in ["space", "ctrl+enter", "alt+enter"] { tab.press(key) }
  expect Speakers.play.calls.size == dances and standing(tab).starts_with("Round 1")
  tab.click(css(".scorecard td b.ruby"))
  tab.press("enter")
  tab.click("Hint")
  for key in ["space", "enter"] { tab.press(key) }
  expect tab.has_text(css(".help"), "Your help: 1 hint, 1 suggestion")
}

// The top bar moves if the page scrolls, which a key may take a moment to do.
fn expect_no_change(tab: BrowserTab, key: Str) {
  before = (tab.screen(), tab.bounding_box(css(".bar")))
  tab.press(key)
  wait(1s)
  expect (tab.screen(), tab.bounding_box(css(".bar"))) == before
}

test "Space doesn't scroll or go on from a settled round, and nor does either key at the finish" {
  set_time_limit(120s)
  tab = open_dance_off()
  tab.set_frame_rate(2)
  tab.resize(360, 400)
  play(tab, "ate")
  expect heading(tab) == "Ruby answers AN for 1."
  expect verdict(tab) == "AN scores 1, as just one word has a break after step 3."
  expect_no_change(tab, "space")
  tab.click("Start over")
  play_rounds(tab, "tap meat tweet tempt tea kept")
  expect tab.texts(css(".finish .result")) == ["You win by 11 to 8!"]
  for key in ["space", "enter"] { expect_no_change(tab, key) }
}
