import test_tabs { BrowserTab, css, open_tab, role, wait }

import ./player {
  Ears, breaks_shown, choose_number, found, go_to_dance_off, heading, is_dancing, lights,
  open_dance_off, open_first_routine, play, play_rounds, players_letters, record_shown,
  rubys_letters, standing, star, type_keys, verdict,
}
import ./speakers { Speakers }

with test_tabs, Speakers = Ears {}

fn pairs(tab: BrowserTab) -> List<Text> {
  tab.texts(css(".scorecard td")).chunks(4).map(cells => cells.join(" "))
}

fn help(tab: BrowserTab) -> List<Text> { tab.texts(css(".help span")) }

fn reload(tab: BrowserTab) {
  tab.reload()
  go_to_dance_off(tab)
}

test "the scorecard has each pair and the help, and outlasts a reload" {
  tab = open_dance_off()
  expect tab.is_visible("No words yet.") and tab.is_visible("How a dance-off works")
  expect help(tab) == ["Your help: 0 hints, 0 suggestions", "Ruby 0"]
  play_rounds(tab, "tap meat tweet tempt")
  expect standing(tab) == "Round 5 of 6, You 7 · Ruby 6"
  type_keys(tab, "te")
  tab.click("Suggest")
  expect players_letters(tab) == "TEA"
  reload(tab)
  expect standing(tab) == "Round 5 of 6, You 7 · Ruby 7"
  expect tab.texts(css(".scorecard header p")) == ["Round 5 of 6", "You 7 · Ruby 7"]
  expect pairs(tab)
    == ["1 TAP KEG Ruby 2", "2 GEM MEAT You 3", "3 TWEET TAX Ruby 4", "4 YAK TEMPT You 4"]
  expect tab.texts(css(".scorecard td b.player")) == ["TAP", "MEAT", "TWEET", "TEMPT"]
  expect help(tab) == ["Your help: 0 hints, 1 suggestion", "Ruby 1"]
}

test "a settled round, Ruby's lead and a hint's point each outlast a reload" {
  tab = open_dance_off()
  play(tab, "tap")
  reload(tab)
  expect heading(tab) == "Ruby answers KEG for 2."
  tab.press("enter")
  tab.click("Hint")
  reload(tab)
  expect rubys_letters(tab) == "GEM" and help(tab) == ["Your help: 1 hint, 0 suggestions", "Ruby 1"]
  play(tab, "meat")
  expect standing(tab) == "Round 2 of 6, You 3 · Ruby 3"
}

test "Start over begins afresh" {
  tab = open_dance_off()
  play(tab, "hats")
  expect heading(tab) == "Ruby answers SIZE for 6."
  tab.press("enter")
  expect rubys_letters(tab) == "EACH"
  tab.click("Hint")
  tab.click("Start over")
  expect standing(tab) == "Round 1 of 6, You 0 · Ruby 0" and not is_dancing(tab)
  type_keys(tab, "ha")
  tab.click("Start over")
  play_rounds(tab, "hats")
  expect pairs(tab) == ["1 HATS SIZE Ruby 6"] and not breaks_shown(tab).has('|')
}

test "a dance-off and the show each keep their own unfinished work, even in the same routine" {
  tab = open_tab("/?word=GEM")
  tab.click("Answer GEM")
  type_keys(tab, "t")
  tab.click("Your own word")
  type_keys(tab, "ru")
  go_to_dance_off(tab)
  type_keys(tab, "ta")
  tab.click("Back to the show")
  go_to_dance_off(tab)
  play_rounds(tab, "p")
  type_keys(tab, "me")
  choose_number(tab, "HAT")
  go_to_dance_off(tab)
  expect breaks_shown(tab) == "--|.|.--"
  play(tab, "at")
  tab.click("Your own word")
  expect rubys_letters(tab) == "RU"
  for _ in 0..2 { tab.press("backspace") }
  play(tab, "gem")
  expect breaks_shown(tab) == "-|-..--" and found(tab) == ["Found 0 of 3"]
  expect tab.stored(:local, "progress") is none
}

test "an answer that's in lights in the show is still there after a dance-off's moves" {
  tab = open_first_routine()
  play(tab, "net")
  go_to_dance_off(tab)
  play_rounds(tab, "tap meat")
  tab.click("Back to the show")
  expect players_letters(tab) == "NET" and tab.is_visible("Next routine")
  expect tab.stored(:local, "progress") == `{"found":{"TEA":["NET"]}}`
}

test "a saved dance-off that breaks the rules is dropped, and the page says so" {
  text = each(
    `{"played":["TWEET","YEA"],"is_settled":true,"hints":0,"suggestions":0}`,
    `{"played":["TAP","KEG"],"is_settled":true,"hints":0,"suggestions":-2}`,
    `{"played":"TAP"}`,
    `{}`,
    "nonsense",
  )

  tab = open_tab("/")
  tab.store(:local, "dance-off", text)
  reload(tab)
  expect tab.texts(role(:alert))
    == ["Your saved dance-off broke the rules, so it was dropped. Here’s a new one."]
  expect standing(tab) == "Round 1 of 6, You 0 · Ruby 0"
  if each(true, false) { play(tab, "tap") } else { tab.click("Start over") }
  expect tab.count(role(:alert)) == 0
}

test "two tabs play one dance-off, and a round that both answer is scored once" {
  (one, other) = (open_dance_off(), open_dance_off())
  play_rounds(one, "tap")
  type_keys(other, "mitt")
  type_keys(one, "m")
  one.click("Hint")
  expect verdict(other) == "MITT would score 3."
  play(one, "at")
  other.press("enter")
  for tab in [one, other] {
    expect pairs(tab) == ["1 TAP KEG Ruby 2", "2 GEM MEAT You 3"]
    expect standing(tab).ends_with("You 3 · Ruby 3")
  }
}

test "a tab that has an answer ready follows another into a later round" {
  tab = open_dance_off()
  play_rounds(tab, "tap")
  type_keys(tab, "meat")
  is_away = each(false, true)
  if is_away { tab.click("How to play") }
  played = `["TAP","KEG","GEM","MITT","TWEET","TAX","YAK"]`
  tab.store(
    :local,
    "dance-off",
    `{"played":` + played + `,"is_settled":false,"hints":0,"suggestions":0}`,
  )
  if is_away { go_to_dance_off(tab) }
  expect rubys_letters(tab) == "YAK" and tab.is_disabled("Put it in lights")
  play(tab, "tempt")
  expect standing(tab) == "Round 4 of 6, You 7 · Ruby 6"
}

test "a tab that's still in round 1 gets a board for a lead that Ruby made in another" {
  tab = open_dance_off()
  type_keys(tab, "hat")
  way = each("heard", "away", "missed until Suggest", "missed until a lead")
  if way == "away" { tab.click("How to play") }
  notes = `{"played":["TAP","KEG","GEM"],"is_settled":false,"hints":0,"suggestions":0}`
  tab.store(:local, "dance-off", notes, is_heard: not way.starts_with("missed"))
  match way {
    "away" => go_to_dance_off(tab)
    "missed until Suggest" => {
      type_keys(tab, "q")
      tab.click("Suggest")
    }
    "missed until a lead" => tab.press("enter")
    else => {}
  }

  expect (rubys_letters(tab), breaks_shown(tab)) == ("GEM", "--..--")
  play(tab, "meat")
  expect standing(tab) == "Round 2 of 6, You 3 · Ruby 2"
}

test "a dance-off goes on when the browser can't save it" {
  tab = open_dance_off()
  tab.set_storage_full(true)
  play_rounds(tab, "tap meat")
  expect standing(tab) == "Round 3 of 6, You 3 · Ruby 2"
}

// The player wins these six rounds by 11 to 8, less a point for each hint in the last.
fn play_to_the_last_answer(tab: BrowserTab, hint_count: Int) {
  play_rounds(tab, "tap meat tweet tempt tea")
  for _ in 0..hint_count {
    tab.click("Hint")
    tab.click("Clear")
  }

  type_keys(tab, "kept")
}

test "a win is recorded once, and earns no star" {
  tab = open_dance_off()
  play_rounds(tab, "tap meat tweet tempt")
  type_keys(tab, "te")
  tab.click("Suggest")
  reload(tab)
  play(tab, "tea")
  expect heading(tab) == "Ruby answers NET for 2."
  tab.press("enter")
  type_keys(tab, "taunt")
  expect rubys_letters(tab) == "TENANT" and verdict(tab) == "TAUNT would score 3."
  expect record_shown(tab) == "Your record: 0 wins, 0 losses, 0 ties"
  tab.click("Clear")
  play(tab, "kept")
  for _ in 0..3 {
    expect tab.texts(css(".result")) == ["You win by 11 to 9!"]
    expect record_shown(tab) == "Your record: 1 win, 0 losses, 0 ties" and pairs(tab).size == 6
    tab.click("Encore")
    reload(tab)
    tab.press("enter")
  }

  choose_number(tab, "TEA")
  expect found(tab) == ["Found 0 of 1"]
  expect star(tab) == "No star yet"
}

test "each outcome has a finish to see and hear" {
  (hint_count, result, lit, sides, counted) = each(
    (2, "You win by 11 to 10!", ("BRAVO", "YOU WIN"), "you", "1 win, 0 losses, 0 ties"),
    (3, "It’s a tie, at 11 all!", ("IT IS", "A TIE"), "Ruby you", "0 wins, 0 losses, 1 tie"),
    (4, "Ruby wins by 12 to 11.", ("RUBY WINS", "GOOD SHOW"), "Ruby", "0 wins, 1 loss, 0 ties"),
  )

  tab = open_dance_off()
  play_to_the_last_answer(tab, hint_count)
  tab.press("enter")
  tab.click("Take a bow")
  cues = Speakers.play.calls.last()?.args.cues else []
  expect cues.any(cue => cue.sound == :applause) and is_dancing(tab)
  expect cues.any(cue => cue.sound == :toe and cue.pan < 0.0) == sides.contains("Ruby")
  expect cues.any(cue => cue.sound == :toe and cue.pan > 0.0) == sides.contains("you")
  tab.set_frame_rate(2)
  wait(30s)
  expect lights(tab) == lit
  expect tab.texts(css(".finish p")) == [result, "Your record: {counted}"]
  tab.click("Dance again")
  expect standing(tab) == "Round 1 of 6, You 0 · Ruby 0"
  expect record_shown(tab) == "Your record: {counted}"
}

test "the record adds up, and neither Start over nor a dropped dance-off changes it" {
  tab = open_dance_off()
  for ending in ["enter", "left", "enter"] {
    play_to_the_last_answer(tab, 0)
    tab.press(ending)
    tab.click("Start over")
  }

  expect record_shown(tab) == "Your record: 2 wins, 0 losses, 0 ties"
  tab.store(:local, "dance-off", "nonsense")
  reload(tab)
  expect record_shown(tab) == "Your record: 2 wins, 0 losses, 0 ties"
}

test "a dance-off that two tabs finish is counted once" {
  (one, other) = (open_dance_off(), open_dance_off())
  play_to_the_last_answer(one, 0)
  type_keys(other, "taunt")
  for tab in [one, other] { tab.press("enter") }
  for tab in [one, other] {
    expect tab.texts(css(".result")) == ["You win by 11 to 8!"]
    expect record_shown(tab) == "Your record: 1 win, 0 losses, 0 ties"
  }
}

test "random clicks and keys never make a dance-off panic" {
  set_time_limit(180s)
  tab = open_dance_off()
  tab.set_frame_rate(2)
  play_rounds(tab, each("tap", "tap meat tweet tempt tea kept"))
  tab.run_random_steps(30)
}
