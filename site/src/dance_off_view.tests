import test_tabs { BrowserTab, css, open_tab, role, wait }

import ./player {
  Ears, chart_key, heading, lead_letters, marquee, open_dance_off, own_letters, play, standing,
  type_keys, verdict,
}
import ./speakers { Speakers }

with test_tabs, Speakers = Ears {}

fn lights(tab: BrowserTab) -> (Text, Text) {
  (marquee(tab, "lead", "lit"), marquee(tab, "partner", "lit"))
}

// The sides from which feet were heard in each dance so far. Ruby is on the left.
fn sides_heard() -> List<Text> {
  Speakers.play.calls.map(call => {
    feet = call.args.cues.filter(cue => cue.sound is :toe | :heel)
    (ruby, player) = (feet.any(cue => cue.pan < 0.0), feet.any(cue => cue.pan > 0.0))
    if ruby and player { "both" } else if ruby { "Ruby" } else { "you" }
  })
}

test "a lead is tapped out in the player's color, and Ruby's answer is secret until it's played" {
  tab = open_dance_off()
  expect standing(tab) == "Round 1 of 6, You 0 · Ruby 0" and tab.is_disabled("Play my lead")
  expect heading(tab) == "Your lead. Any letter will do."
  tab.click("Heel")
  tab.press("space")
  type_keys(tab, ".-")
  tab.click(chart_key("x"))
  tab.press("backspace")
  type_keys(tab, "p")
  expect (lead_letters(tab), own_letters(tab), marquee(tab, "partner", "dim")) == ("", "TAP", "TAP")
  expect verdict(tab) == "TAP can be played. What will Ruby make of it?"
  expect not tab.screen().contains("KEG") and tab.count(css(".marquee .lead .sign")) == 0
  expect sides_heard().all(side => side == "you")
  tab.click("Play my lead")
  expect heading(tab) == "Ruby answers KEG for 2." and standing(tab).ends_with("You 0 · Ruby 2")
}

// TAP's solo takes 4.6 seconds, and so does KEG's.
test "the player dances the lead, Ruby her answer, and then both dance together" {
  tab = open_dance_off()
  play(tab, "tap")
  expect lights(tab) == ("", "") and marquee(tab, "partner", "dark") == "TAP"
  wait(4s)
  expect lights(tab) == ("", "TAP") and tab.count(css(".dancer.lead.resting")) == 1
  wait(4500ms)
  expect lights(tab) == ("KEG", "TAP") and tab.count(css(".dancer.partner.resting")) == 1
  wait(2s)
  expect tab.count(css(".resting")) == 0
  wait(10s)
  expect lights(tab) == ("KEG", "TAP") and tab.count(css(".resting")) == 2
  expect sides_heard()[3..] == ["you", "Ruby", "both"]
}

test "the breaks that Ruby moved are marked" {
  tab = open_dance_off()
  play(tab, "tap")
  expect (lead_letters(tab), own_letters(tab)) == ("KEG", "TAP") and tab.count(css(".moved")) == 2
  expect tab.name_of(css(".moved.partner")) == "After step 1: only you have a break"
  expect tab.name_of(css(".moved.lead")) == "After step 4: only Ruby has a break"
  expect verdict(tab) == "KEG scores 2, as just one word has a break after steps 1 and 4."
}

test "DEATH has three best answers, and Ruby takes the first" {
  tab = open_dance_off()
  play(tab, "death")
  expect heading(tab) == "Ruby answers BEGS for 5."
}

test "Suggest fills in a lead for a point, and is off while the word is allowed" {
  (typed, suggested) = each(("", "ABATE"), ("te", "TEA"), ("t.", "TEA"), ("xq", "ABATE"))
  tab = open_dance_off()
  type_keys(tab, typed)
  tab.click("Suggest")
  expect own_letters(tab) == suggested and standing(tab).ends_with("Ruby 1")
  expect tab.is_disabled("Suggest") and tab.is_disabled("End letter")
  tab.press("enter")
  expect heading(tab).starts_with("Ruby answers")
}

test "a dance-off is offered on the opening screen" {
  tab = open_tab("/")
  tab.click(css(".lobby button", text: "Dance-off"))
  expect standing(tab) == "Round 1 of 6, You 0 · Ruby 0" and tab.count(role(:alert)) == 0
}
