import test_tabs { css }

import ./player { Ears, chart_key, open_first_routine, players_letters }
import ./speakers { Speakers }

with test_tabs, Speakers = Ears {}

test "the chart gives each letter's steps, and lights those that fit next" {
  tab = open_first_routine()
  expect tab.count(css(".chart button")) == 26
  expect tab.name_of(css(".chart [data-letter=q] .steps")) == "dash dash dot dash"
  expect tab.texts(css(".chart button:enabled")) == ["D", "N", "T", "X"]
  tab.click(chart_key("n"))
  expect tab.texts(css(".chart button:enabled")) == ["A", "E"]
  tab.click(chart_key("e"))
  expect players_letters(tab) == "NET"
}
