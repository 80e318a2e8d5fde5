import test_tabs { BrowserTab, css }

import ./player {
  Ears, choose_number, gap_labels, give_answer, open_first_routine, players_letters, rubys_letters,
  set_own_word, tap_gaps, type_keys,
}
import ./speakers { Speakers }

with test_tabs, Speakers = Ears {}

// Two routines are on the playbill, and FRED isn't.
type Lead = tea | hat | fred

type Errand = choose(Lead) | tap_out(Lead) | read_instructions | visit_rehearsal

const errands: List<Errand> = [
  :choose(:tea),
  :choose(:hat),
  :tap_out(:tea),
  :tap_out(:hat),
  :tap_out(:fred),
  :read_instructions,
  :visit_rehearsal,
]

fn go(tab: BrowserTab, errand: Errand) {
  match errand {
    :choose(lead) => choose_number(tab, lead.name.upper_ascii())
    :tap_out(lead) => set_own_word(tab, lead.name)
    :read_instructions => {
      tab.click("How to play")
      tab.click(css(".lobby .primary"))
    }
    :visit_rehearsal => {
      tab.click("Your own word")
      tab.click("Back to the show")
    }
  }
}

test "wherever the player goes, each routine's breaks are as they were left" {
  set_time_limit(300s)
  tab = open_first_routine()
  tap_gaps(tab, [1])
  var left = Map<Text, List<Text>>()
  every_pair = errands.flat_map(first => errands.flat_map(second => [first, second].list()))
  for at, errand in every_pair {
    left[rubys_letters(tab)] = gap_labels(tab)
    go(tab, errand)
    if left.get(rubys_letters(tab)) is some(labels) {
      expect gap_labels(tab) == labels
    } else {
      expect tab.is_disabled("Clear")
    }

    tap_gaps(tab, [at % 2 + 2])
  }
}

test "a routine that was left in lights starts afresh" {
  tab = open_first_routine()
  type_keys(tab, "n")
  for word in ["HAT", "TEA"] { choose_number(tab, word) }
  give_answer(tab, "NET")
  if each(false, true) { tab.click("Next routine") }
  choose_number(tab, "TEA")
  expect players_letters(tab) == "X"
}
