import test_tabs { css, open_tab, role }

import ./player { Ears, choose_number, found, rubys_letters, set_own_word }
import ./speakers { Speakers }

with test_tabs, Speakers = Ears {}

test "a word of one's own can be sent to a friend" {
  tab = open_tab("/")
  set_own_word(tab, "fred")
  tab.click("Copy link")
  expect tab.copied() is some(link) and link.starts_with("http") and link.ends_with("/?word=FRED")

  friend = open_tab(tab.address(), browser: "friend")
  expect friend.count(role(:alert)) == 0
  friend.click("Answer FRED")
  expect rubys_letters(friend) == "FRED"
  choose_number(friend, "HAT")
  expect friend.address() == "/"
}

test "a link may be in small letters, and Copy link says that it has worked" {
  tab = open_tab("/?word=weird")
  expect tab.count(role(:alert)) == 0 and tab.texts(css(".lobby .primary")) == ["Answer WEIRD"]
  tab.click("Answer WEIRD")
  expect found(tab) == ["Found 0 of 44"]
  tab.click("Copy link")
  expect tab.is_visible("The link is copied. Send it to a friend.")
}

test "a link can't set a routine that the page itself would refuse" {
  for word in ["zero", "", "r2d2", "umbrellas", "%F0%9F%92%83"] {
    tab = open_tab("/?word={word}")
    expect tab.texts(role(:alert))
      == ["The word in this link can’t be set as a routine, so here’s tonight’s show."]
    tab.click("Start the show")
    expect rubys_letters(tab) == "TEA"
  }
}
