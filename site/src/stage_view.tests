import test_tabs { css, wait }

import ./bulbs
import ./player {
  Ears, choose_number, give_answer, is_dancing, lights, marquee, open_first_routine, tap_gaps,
}
import ./speakers { Speakers }

with test_tabs, Speakers = Ears {}

test "the marquee has Ruby's word, and a draft of the player's" {
  tab = open_first_routine()
  expect marquee(tab, :ruby, "lit") == "TEA" and marquee(tab, :player, "dim") == ""
  tap_gaps(tab, [2, 2])
  expect marquee(tab, :player, "dim") == "N A" and marquee(tab, :player, "lit") == ""
}

// TEA's steps land at 0.6, 1.4, 2.0 and 2.2 seconds.
test "Ruby's letters light up as she finishes each, and her steps splash and click" {
  tab = open_first_routine()
  tab.click("Watch Ruby dance")
  expect marquee(tab, :ruby, "dark") == "TEA"
  wait(700ms)
  expect marquee(tab, :ruby, "lit") == "T"
  expect (tab.count(css(".ruby .splash")), tab.count(css(".click"))) == (1, 0)
  expect tab.count(css(".player .splash")) == 0
  wait(1400ms)
  expect marquee(tab, :ruby, "lit") == "TE"
  expect (tab.count(css(".splash")), tab.count(css(".ruby .click"))) == (0, 1)
  expect tab.count(css(".step.landing")) == 1
    and tab.count(css(".step:nth-of-type(3).landing")) == 1
  wait(2s)
  expect marquee(tab, :ruby, "lit") == "TEA" and not is_dancing(tab)
}

// The duet's steps land at 0.8, 1.6, 2.2 and 2.8 seconds.
test "both readings go up in lights as the dancers perform together" {
  tab = open_first_routine()
  tap_gaps(tab, [2, 3])
  expect marquee(tab, :player, "dim") == "NET"
  tab.click("Put it in lights")
  wait(900ms)
  expect lights(tab) == ("T", "")
  expect (tab.count(css(".ruby .splash")), tab.count(css(".player .splash"))) == (1, 1)
  wait(1400ms)
  expect lights(tab) == ("TE", "NE")
  wait(5s)
  expect lights(tab) == ("TEA", "NET")
}

// The ninth step of this duet lands at 4.8 seconds, and the tenth at 5.6.
test "a phrase keeps the space between its words as it lights up" {
  tab = open_first_routine()
  choose_number(tab, "SING")
  give_answer(tab, "SUE ME")
  wait(5s)
  expect (marquee(tab, :ruby, "lit"), marquee(tab, :ruby, "dark")) == ("SIN", "G")
  expect (marquee(tab, :player, "lit"), marquee(tab, :player, "dark")) == ("SUE M", "E")
  expect tab.texts(css(".rhythm .ends-word")) == ["E"]
}

test "a move during the duet stops it, and takes the answer out of lights" {
  tab = open_first_routine()
  tap_gaps(tab, [2, 3])
  tab.click("Put it in lights")
  wait(2s)
  tab.click("Take back")
  expect not is_dancing(tab) and tab.is_disabled("Put it in lights")
  wait(5s)
  expect marquee(tab, :ruby, "lit") == "TEA" and marquee(tab, :player, "dim") == "NA"
}

test "nonsense can be danced, but doesn't stay in lights" {
  tab = open_first_routine()
  tap_gaps(tab, [1])
  tab.click("Dance your breaks")
  wait(2s)
  expect marquee(tab, :player, "lit") == "TU"
  wait(2s)
  expect marquee(tab, :player, "dim") == "TU"
}

test "the bulbs are those of the letter" {
  tab = open_first_routine()
  for at, char in "TEA".bytes {
    glass = css(".marquee .ruby .sign:nth-child({at + 1}) .glass")
    expect tab.attribute(glass, "d") == bulbs.path(Char(char))
  }
}

test "Ruby's foot is drawn on its heel for a dash, while the player's stays flat" {
  tab = open_first_routine()
  tab.click("Watch Ruby dance")
  wait(700ms)
  for (dancer, expected) in [
    ("ruby", "translate(58.0 -11.0) rotate(-42.0)"),
    ("player", "translate(-9.0 -9.0) rotate(0.0)"),
  ] {
    expect tab.attribute(css(".dancer.{dancer} .body .near > g"), "transform") == expected
  }
}
