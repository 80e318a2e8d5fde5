// Holding Enter down does no more than pressing it once.
import test_tabs { BrowserTab, css, open_tab }

import ./player {
  Ears, go_to_dance_off, heading, key_target, open_dance_off, players_letters, standing, type_keys,
}
import ./speakers { Speakers }

with test_tabs, Speakers = Ears {}

test "holding Enter down plays one move" {
  tab = open_dance_off()
  type_keys(tab, "tap")
  tab.key_down("enter")
  for _ in 0..3 { tab.key_repeat("enter") }
  tab.key_up("enter")
  expect heading(tab) == "Ruby answers KEG for 2."
}

test "holding Enter on Suggest fills in a lead, and only a fresh press plays it" {
  tab = open_dance_off()
  tab.focus("Suggest")
  tab.key_down("enter")
  for _ in 0..10 { tab.key_repeat("enter") }
  tab.key_up("enter")
  expect (players_letters(tab), standing(tab)) == ("ABATE", "Round 1 of 6, You 0 · Ruby 1")
  tab.press("enter")
  expect heading(tab) == "Ruby answers PEEP for 5." and standing(tab).ends_with("You 0 · Ruby 6")
}

type Scene = lobby | answer | in_lights | own_word | no_lead | lead | settled | reply

// The board, Your own word and a dance-off are each one Enter from playing a word, so a repeat
// would play it wherever the first press leads.
fn open_scene(scene: Scene, browser: Str) -> BrowserTab {
  tab = open_tab("/?word=TAP", browser: browser)
  tab.click("Your own word")
  type_keys(tab, "rain")
  go_to_dance_off(tab)
  if scene != :no_lead { type_keys(tab, "tap") }
  tab.click("Back to the show")
  type_keys(tab, "keg")
  match scene {
    :lobby => tab.click("How to play")
    :answer => {}
    :in_lights => tab.press("enter")
    :own_word => tab.click("Your own word")
    :no_lead | :lead | :settled | :reply => go_to_dance_off(tab)
  }

  if scene is :settled | :reply { tab.press("enter") }
  if scene == :reply {
    tab.press("enter")
    type_keys(tab, "meat")
  }

  tab
}

// This changes just when a lead is played, a routine is set, an answer goes in lights or play goes
// on.
fn place_reached(tab: BrowserTab) -> List<Text> {
  tab.texts(css("main :is(.eyebrow, h2, .onward .primary)"))
}

test "wherever Enter is held, its repeats never play a word or go on" {
  set_time_limit(300s)
  scene = each(Scene.all)
  first = open_scene(scene, "first")
  buttons = first.texts(css("main :is(.controls, .pads) button:enabled"))
  others = ["Playbill", "Your own word", "Dance-off"].map(name => css(".bar [aria-label='{name}']"))
  steps: List<Text> = if scene == :lobby { [] } else { [key_target()] }
  for target in buttons.map(label => css("main button", text: label)) + others + steps {
    tab = open_scene(scene, target)
    tab.focus(target)
    tab.key_down("enter")
    reached = place_reached(tab)
    for _ in 0..3 {
      tab.key_repeat("enter")
      expect (target, place_reached(tab)) == (target, reached)
    }

    tab.close()
  }
}

// Stet itself keeps a repeat from pressing a button.
test "an Enter that was already held doesn't press a button that plays a word or goes on" {
  set_time_limit(120s)
  tab = open_scene(each(:lobby, :answer, :in_lights, :own_word, :lead, :settled, :reply), "tab")
  before = place_reached(tab)
  tab.focus("Mute")
  tab.key_down("enter")
  tab.focus(css("main .primary"))
  tab.key_repeat("enter")
  tab.key_up("enter")
  expect place_reached(tab) == before
  tab.press("enter")
  expect place_reached(tab) != before
}
