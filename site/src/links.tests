import test_tabs { open_tab, role }

import ./player { Ears, choose_number, lead_letters, set_own_word }
import ./speakers { Speakers }

with test_tabs, Speakers = Ears {}

test "a word of one's own can be sent to a friend" {
  tab = open_tab("/")
  set_own_word(tab, "fred")
  tab.click("Copy link")
  expect tab.copied() is some(link) and link.starts_with("http") and link.ends_with("/?word=FRED")

  friend = open_tab(tab.address(), browser: "friend")
  expect friend.count(role(:alert)) == 0
  friend.click("Answer FRED")
  expect lead_letters(friend) == "FRED"
  choose_number(friend, "HAT")
  expect friend.address() == "/"
}

test "a link can't set a routine that the page itself would refuse" {
  for word in ["zero", "", "r2d2", "umbrellas", "%F0%9F%92%83"] {
    tab = open_tab("/?word={word}")
    expect tab.texts(role(:alert))
      == ["The word in this link can’t be set as a routine, so here’s tonight’s show."]
    tab.click("Start the show")
    expect lead_letters(tab) == "TEA"
  }
}
