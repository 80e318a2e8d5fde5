// Whether the page fits its window, down to the narrowest phone.
import test_tabs { BrowserTab, css, open_blank_tab }

import ./player {
  Ears, choose_number, give_answer, open_dance_off, open_first_routine, open_number, set_own_word,
  type_keys,
}
import ./speakers { Speakers }

with test_tabs, Speakers = Ears {}

test "the longest routine on the playbill fits a phone, and so does every screen" {
  set_time_limit(120s)
  tab = open_first_routine()
  tab.resize(360, 740)
  choose_number(tab, "SPLASH")
  expect not tab.overflows_horizontally(css("html, .track"))
  for screen in ["Your own word", "How to play", "Playbill"] {
    tab.click(screen)
    expect not tab.overflows_horizontally(css("html"))
  }
}

test "Two words at most fits a phone, beside a clue or one's own word" {
  set_time_limit(120s)
  tab = open_number("SPLASH")
  tab.set_frame_rate(2)
  tab.resize(360, 740)
  for own_word in ["", "joyful"] {
    if own_word != "" { set_own_word(tab, own_word) }
    (words, label) = (tab.bounding_box(css(".play hgroup")), tab.bounding_box(css(".found label")))
    expect words.x + words.width <= label.x and label.x + label.width <= 360.0
    expect label.height >= 24.0 and not tab.overflows_horizontally(css("html, .play hgroup"))
  }
}

// CLASHING is the longest lead in the book, with 24 steps.
test "each stage of a dance-off fits a phone" {
  set_time_limit(180s)
  tab = open_dance_off()
  tab.set_frame_rate(2)
  tab.resize(360, 740)
  for word in "clashing mast trapping masts spelling gone".words() {
    type_keys(tab, word)
    for _ in 0..2 {
      expect not tab.overflows_horizontally(css("html, .track, .scorecard, .scorecard div"))
      tab.press("enter")
    }
  }

  expect tab.is_visible("Dance again") and not tab.overflows_horizontally(css("html, .round"))
}

fn open_on_device(has_touch: Bool) -> BrowserTab {
  tab = open_blank_tab()
  if has_touch { tab.add_touch_screen() }
  tab.visit("/")
  tab.set_frame_rate(2)
  tab
}

fn check_bar(tab: BrowserTab, width: Int, least_button: F64) {
  expect (width, tab.overflows_horizontally(css("html, .bar h1"))) == (width, false)
  (title, buttons) = (tab.bounding_box(css(".bar h1")), tab.bounding_boxes(css(".bar button")))
  expect buttons.size == 5 and not buttons.any(box => box.overlaps(title))
  for box in buttons + [title] { expect 0.0 <= box.x and box.x + box.width <= F64(width) }
  for box in buttons { expect min(box.width, box.height) >= least_button }
}

test "on a narrow touch screen, the whole top bar is in view, with buttons for a finger" {
  set_time_limit(120s)
  width = each(320, 360)
  tab = open_on_device(true)
  tab.resize(width, 740)
  for screen in ["How to play", "SPLASH", "Your own word", "Dance-off"] {
    if screen == "SPLASH" { choose_number(tab, screen) } else { tab.click(screen) }
    check_bar(tab, width, 44.0)
  }
}

test "from 320 pixels up, the top bar is in view and the page doesn't slide sideways" {
  set_time_limit(180s)
  (has_touch, least_button) = each((true, 44.0), (false, 32.0))
  tab = open_on_device(has_touch)
  choose_number(tab, "SPLASH")

  // The steps grow with the width, since a narrow window has the least to spare.
  var width = 320
  while width < 1400 {
    tab.resize(width, 740)
    check_bar(tab, width, least_button)
    width += 4 + (width - 320) / 8
  }
}

test "no screen slides sideways on the narrowest touch screen" {
  set_time_limit(180s)
  tab = open_on_device(true)
  tab.resize(320, 740)
  choose_number(tab, "SPLASH")
  give_answer(tab, "SAD DASH")
  for button in ["Encore", "Next routine", "Your own word"] {
    tab.click(button)
    check_bar(tab, 320, 44.0)
  }

  tab.click("Dance-off")
  for word in "clashing mast trapping masts spelling gone".words() {
    type_keys(tab, word)
    for _ in 0..2 {
      check_bar(tab, 320, 44.0)
      tab.press("enter")
    }
  }

  expect tab.is_visible("Dance again")
  check_bar(tab, 320, 44.0)
}
