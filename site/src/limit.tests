// The switch for answers of two words at most.
import random
import test_tabs { css, wait }

import ./player {
  Ears, breaks_shown, choose_number, found, give_answer, go_to_dance_off, heading, is_dancing,
  is_in_lights, marquee, open_number, play, set_own_word, star, tap_gaps, type_keys, verdict,
}
import ./speakers { Speakers }

with test_tabs, Speakers = Ears {}

const switch = "Two words at most"
const barred_line = "I I AT would work, but “Two words at most” is on."

test "the switch is off at first, is for every routine, and outlasts a reload" {
  tab = open_number("SPLASH")
  expect found(tab) == ["Found 0 of 244"] and not tab.is_checked(switch)
  tab.click(switch)
  expect found(tab) == ["Found 0 of 32"]
  choose_number(tab, "BALLET")
  expect found(tab) == ["Found 0 of 30"]
  tab.reload()
  choose_number(tab, "BALLET")
  expect found(tab) == ["Found 0 of 30"] and tab.is_checked(switch)
  tab.click(switch)
  expect found(tab) == ["Found 0 of 134"]
}

test "three words go in lights only once the switch is off" {
  tab = open_number("HAT")
  tab.click(switch)
  type_keys(tab, "i i at")
  tab.press("enter")
  expect tab.is_disabled("Put it in lights") and not is_in_lights(tab)
  expect verdict(tab) == barred_line and tab.stored(:local, "progress") is none
  tab.click(switch)
  expect breaks_shown(tab) == "../../.-|-"
  tab.click("Put it in lights")
  expect found(tab) == ["Found 1 of 5", "I I AT"] and star(tab) == "Silver star"
}

test "turning it on takes three words out of lights, and hides them, but keeps their star" {
  tab = open_number("HAT")
  give_answer(tab, "I I AT")
  wait(1s)
  expect is_dancing(tab) and is_in_lights(tab)
  hushes = Speakers.hush.calls.size
  tab.click(switch)
  expect not is_dancing(tab) and Speakers.hush.calls.size > hushes
  expect not is_in_lights(tab) and tab.count(css(".celebrating")) == 0
  expect (marquee(tab, :player, "lit"), marquee(tab, :player, "dim")) == ("", "I I AT")
  expect breaks_shown(tab) == "../../.-|-" and verdict(tab) == barred_line
  expect found(tab) == ["Found 0 of 4"] and star(tab) == "Silver star"
  tab.reload()
  choose_number(tab, "HAT")
  expect found(tab) == ["Found 0 of 4"] and star(tab) == "Silver star"
  tab.click(switch)
  expect found(tab) == ["Found 1 of 5", "I I AT"]
}

test "a shorter answer stays in lights, and dances on" {
  tab = open_number("CAKE")
  give_answer(tab, "KIT TEN")
  wait(1s)
  for count in ["Found 1 of 5", "Found 1 of 4", "Found 1 of 5"] {
    expect found(tab) == [count, "KIT TEN"] and is_in_lights(tab) and is_dancing(tab)
    tab.click(switch)
  }
}

test "a routine that was left half done keeps its breaks, and its hints follow the switch" {
  tab = open_number("TANGO")
  tap_gaps(tab, [4, 4])
  choose_number(tab, "STEP")
  tab.click(switch)
  choose_number(tab, "TANGO")
  expect breaks_shown(tab) == "-.--/.--.---" and found(tab) == ["Found 0 of 4"]
  while tab.is_enabled("Hint") {
    tab.click("Hint")
    expect breaks_shown(tab).replace("|", "") == "-.--/.--.---"
  }

  expect verdict(tab) == "TAT EGO works! The clue is to a different answer."
}

test "the switch goes for one's own word, and for a link" {
  tab = open_number("TEA")
  tab.click(switch)
  set_own_word(tab, "rain")
  expect found(tab) == ["Found 0 of 2"]
  give_answer(tab, "A FETE")
  expect is_in_lights(tab)
  tab.click("Clear")
  play(tab, "a i tin")
  expect tab.is_disabled("Put it in lights") and found(tab) == ["Found 1 of 2", "A FETE"]
  tab.visit("/?word=WEIRD")
  tab.click("Answer WEIRD")
  expect found(tab) == ["Found 0 of 16"]
}

test "a dance-off has no switch, and isn't changed by it" {
  tab = open_number("TEA")
  tab.click(switch)
  go_to_dance_off(tab)
  expect not tab.is_visible(switch)
  play(tab, "tap")
  expect heading(tab) == "Ruby answers KEG for 2."
  tab.press("enter")
  expect heading(tab) == "Ruby leads GEM. Answer with one word." and not tab.is_visible(switch)
  expect tab.texts(css(".invitation"))[0].starts_with("An answer is just one of these")
  type_keys(tab, "meat")
  expect verdict(tab) == "MEAT would score 3."
}

test "the word book says how many words an answer has" {
  tab = open_number("HAT")
  for how_many in ["one to three", "one or two", "one to three"] {
    expect tab.texts(css(".invitation"))[0].starts_with("An answer is {how_many} of these")
    tab.click(switch)
  }
}

test "the status line names the switch, whatever move made the three words" {
  tab = open_number("HAT")
  match each("hint", "stray key", "take back") {
    "hint" => {
      type_keys(tab, "i i ")
      tab.click("Hint")
    }
    "stray key" => type_keys(tab, "i i atq")
    else => {
      type_keys(tab, "i i at")
      tab.press("backspace")
    }
  }

  tab.click(switch)
  expect verdict(tab) == barred_line
}

test "the status line names the switch when a hint passes through three words" {
  tab = open_number("HAT")
  tab.click(switch)
  type_keys(tab, "ee i at")
  tab.click("Hint")
  expect verdict(tab) == barred_line and tab.is_enabled("Hint")
}

test "Backspace still takes back the last letter, after the switch has been turned" {
  tab = open_number("HAT")
  type_keys(tab, "i i at")
  tab.click(switch)
  tab.click("Take back")
  expect verdict(tab) == "Took back T." and breaks_shown(tab) == "../../.-|-"
}

test "a routine whose answers all have three words says so, and keeps its breaks" {
  no_answer_line =
    "Every answer to RHYTHM has three words. Turn off “Two words at most” to find one."
  tab = open_number("TEA")
  way = each("own word", "link", "turned on later")
  if way != "turned on later" { tab.click(switch) }
  if way == "link" {
    tab.visit("/?word=RHYTHM")
    tab.click("Answer RHYTHM")
  } else {
    set_own_word(tab, "rhythm")
  }

  type_keys(tab, "as")
  breaks = breaks_shown(tab)
  if way == "turned on later" { tab.click(switch) }
  expect found(tab) == ["Found 0 of 0"] and tab.is_disabled("Hint")
  expect verdict(tab) == no_answer_line
  tab.click(switch)
  expect found(tab) == ["Found 0 of 32"] and breaks_shown(tab) == breaks
  while tab.is_enabled("Hint") { tab.click("Hint") }
  expect tab.is_enabled("Put it in lights")
  tab.click(switch)
  expect tab.is_disabled("Put it in lights") and verdict(tab) == no_answer_line
}

test "Your own word says how many of a word's readings the switch allows" {
  (word, line) = each(
    ("rain", "RAIN has 5 other readings. “Two words at most” allows 2."),
    ("rhythm", "RHYTHM has 32 other readings. “Two words at most” allows none."),
    ("tea", "TEA has 1 other reading."),
  )

  tab = open_number("TEA")
  for target in [switch, "Your own word"] { tab.click(target) }
  type_keys(tab, word)
  expect verdict(tab) == line
}

test "the switch isn't blamed for words that wouldn't do anyway" {
  (keys, line) = each(
    ("i a i me", "All real words, but the marquee holds only 2."),
    ("s t ep", "Those are Ruby’s own letters. Move a break to spell something else."),
    ("i a ig", "IG isn’t in the word book."),
  )

  tab = open_number("STEP")
  tab.click(switch)
  type_keys(tab, keys)
  expect verdict(tab) == line
}

test "the playbill and How to play follow the switch, and the stars don't" {
  tab = open_number("HAT")
  tab.store(:local, "progress", `{"found":{"HAT":["I I AT"],"CAKE":["TEN A TEN","KIT TEN"]}}`)
  for (hat, cake, ending) in [("?", "KIT TEN", "two."), ("I I AT", "TEN A TEN", "up to three.")] {
    for target in [switch, "How to play"] { tab.click(target) }
    expect tab.texts(css(".lobby li"))[1].ends_with("make another word, or {ending}")
    tab.click("Playbill")
    expect tab.texts(css(".billing .best")).first_items(5) == ["?", hat, "?", "?", cake]
    expect tab.count(css(".billing .silver")) == 2
    tab.click(css(".billing b", text: "HAT"))
  }
}

test "another tab's switch takes three words out of lights, and stops only their dance" {
  (tab, other) = (open_number("HAT"), open_number("TEA"))
  give_answer(tab, "I I AT")
  is_away = each(false, true)
  if is_away {
    go_to_dance_off(tab)
    play(tab, "tap")
  }

  wait(1s)
  other.click(switch)
  expect is_dancing(tab) == is_away
  if is_away {
    for target in ["How to play", "On with the show"] { tab.click(target) }
  }

  expect tab.is_checked(switch) and not is_in_lights(tab) and verdict(tab) == barred_line
  other.click(switch)
  expect found(tab) == ["Found 1 of 5", "I I AT"] and not is_in_lights(tab)
}

test "the switch works until a reload, even if it can't be saved" {
  tab = open_number("HAT")
  give_answer(tab, "I I AT")
  tab.set_storage_full(true)
  tab.click(switch)
  expect tab.is_checked(switch) and not is_in_lights(tab) and found(tab) == ["Found 0 of 4"]
}

table Answer | text: Str   | is_long: Bool {
  kitten     | "KITTEN"    | false
  kit_ten    | "KIT TEN"   | false
  ten_a_ten  | "TEN A TEN" | true
}

type Move = spell(Answer) | light | turn | turn_in_other_tab | leave_and_return

const moves: List<Move> = [
  :spell(:kitten), :spell(:kit_ten), :spell(:ten_a_ten), :spell(:ten_a_ten), :light, :light, :light,
  :turn, :turn_in_other_tab, :leave_and_return,
]

test "through random moves on CAKE, the page agrees with a plain list of answers" {
  set_time_limit(120s)
  (tab, other) = (open_number("CAKE"), open_number("TEA"))
  var is_on = false, is_lit = false, saved = List<Answer>()
  var spelled: Answer? = none
  var rng = random.new(each(1, 2, 3))
  for _ in 0..80 {
    move = moves[rng.below(moves.size)]
    breaks = breaks_shown(tab)
    match move {
      :spell(answer) => {
        if spelled is not none { tab.click("Clear") }
        type_keys(tab, answer.text.lower_ascii())
        (spelled, is_lit) = (some(answer), false)
      }
      :light => if not is_lit {
        tab.press("enter")
        if spelled is some(answer) and not (is_on and answer.is_long) {
          is_lit = true
          if not saved.has(answer) { saved.insert(0, answer) }
        }
      }
      :turn | :turn_in_other_tab => {
        if move == :turn { tab.click(switch) } else { other.click(switch) }
        is_on = not is_on
        if spelled?.is_long == true { is_lit = false }
      }
      :leave_and_return => {
        for word in ["HAT", "CAKE"] { choose_number(tab, word) }
        if is_lit { (spelled, is_lit) = (none, false) }
      }
    }

    if move is not :spell(_) and spelled is not none { expect breaks_shown(tab) == breaks }
    shown = saved.filter(it => not (is_on and it.is_long)).map(it => "{it.text}")
    expect found(tab) == ["Found {shown.size} of {if is_on { 4 } else { 5 }}"] + shown
    expect is_in_lights(tab) == is_lit
    expect (star(tab) == "No star yet") == saved.is_empty()
    expect (star(tab) == "Gold star") == saved.has(:kitten)
  }
}
