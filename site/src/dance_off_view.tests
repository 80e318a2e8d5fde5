import test_tabs { css, open_tab, role, wait }

import ./player {
  Ears, are_both_dancing, breaks_shown, chart_key, gap, heading, is_dancing, is_resting, lights,
  marquee, open_dance_off, play, play_rounds, players_letters, rubys_letters, standing, tap_gaps,
  type_keys, verdict,
}
import ./speakers { Speakers }

with test_tabs, Speakers = Ears {}

// The sides from which feet were heard in each dance so far. Ruby is on the left.
fn sides_heard() -> List<Text> {
  Speakers.play.calls.map(call => {
    feet = call.args.cues.filter(cue => cue.sound is :toe | :heel)
    (ruby, player) = (feet.any(cue => cue.pan < 0.0), feet.any(cue => cue.pan > 0.0))
    if ruby and player { "both" } else if ruby { "Ruby" } else { "you" }
  })
}

test "a lead is tapped out in the player's color, and Ruby's answer is secret until it's played" {
  tab = open_dance_off()
  expect standing(tab) == "Round 1 of 6, You 0 · Ruby 0" and tab.is_disabled("Play my lead")
  expect heading(tab) == "Your lead. Any letter will do."
  tab.click("Heel")
  tab.press("space")
  type_keys(tab, ".-")
  tab.click(chart_key("x"))
  tab.press("backspace")
  type_keys(tab, "p")
  expect (rubys_letters(tab), players_letters(tab), marquee(tab, :player, "dim"))
    == ("", "TAP", "TAP")
  expect verdict(tab) == "TAP can be played. What will Ruby make of it?"
  expect not tab.screen().contains("KEG") and lights(tab) == ("YOUR LEAD", "")
  expect sides_heard().all(side => side == "you")
  tab.click("Play my lead")
  expect heading(tab) == "Ruby answers KEG for 2." and standing(tab).ends_with("You 0 · Ruby 2")
}

// TAP's solo takes 4.6 seconds, and so does KEG's.
test "the player dances the lead, Ruby her answer, and then both dance together" {
  tab = open_dance_off()
  play(tab, "tap")
  expect lights(tab) == ("", "") and marquee(tab, :player, "dark") == "TAP"
  wait(4s)
  expect lights(tab) == ("", "TAP") and is_resting(tab, :ruby)
  wait(4500ms)
  expect lights(tab) == ("KEG", "TAP") and is_resting(tab, :player)
  wait(2s)
  expect are_both_dancing(tab)
  wait(10s)
  expect lights(tab) == ("KEG", "TAP") and not is_dancing(tab)
  expect sides_heard()[3..] == ["you", "Ruby", "both"]
}

test "the breaks that Ruby moved are marked" {
  tab = open_dance_off()
  play(tab, "tap")
  expect (rubys_letters(tab), players_letters(tab)) == ("KEG", "TAP")
    and tab.count(css(".moved")) == 2
  expect tab.name_of(css(".moved.player")) == "After step 1: only you have a break"
  expect tab.name_of(css(".moved.ruby")) == "After step 4: only Ruby has a break"
  expect verdict(tab) == "KEG scores 2, as just one word has a break after steps 1 and 4."
}

test "DEATH has three best answers, and Ruby takes the first" {
  tab = open_dance_off()
  play(tab, "death")
  expect heading(tab) == "Ruby answers BEGS for 5."
  tab.click("Next round")
  expect heading(tab) == "Ruby leads SHAME. Answer with one word."
}

test "Suggest fills in a lead for a point, and is off while the word is allowed" {
  (typed, suggested) = each(("", "ABATE"), ("te", "TEA"), ("t.", "TEA"), ("xq", "ABATE"))
  tab = open_dance_off()
  type_keys(tab, typed)
  if each(true, false) { tab.click("Suggest") } else { tab.press_in("Suggest", "enter") }
  expect players_letters(tab) == suggested and standing(tab).ends_with("Ruby 1")
  expect tab.is_disabled("Suggest") and tab.is_disabled("End letter")
  tab.press("enter")
  expect heading(tab).starts_with("Ruby answers")
}

test "a dance-off is offered on the opening screen" {
  tab = open_tab("/")
  tab.click(css(".lobby button", text: "Dance-off"))
  expect standing(tab) == "Round 1 of 6, You 0 · Ruby 0" and tab.count(role(:alert)) == 0
}

test "Enter goes on during the dance, and Ruby dances her lead" {
  tab = open_dance_off()
  play_rounds(tab, "tap")
  expect standing(tab) == "Round 2 of 6, You 0 · Ruby 2" and marquee(tab, :ruby, "dark") == "GEM"
  expect verdict(tab).ends_with("The more breaks you move, the more you score.")
  wait(20s)
  expect sides_heard()[3..] == ["you", "Ruby"] and lights(tab) == ("GEM", "")
}

test "a phrase can't go in lights, a word scores once, and no move changes it after that" {
  tab = open_dance_off()
  play_rounds(tab, "tap")
  play(tab, "me at")
  expect verdict(tab) == "ME AT is 2 words, and an answer here is just one."
  expect tab.is_disabled("Put it in lights") and standing(tab) == "Round 2 of 6, You 0 · Ruby 2"
  tap_gaps(tab, [3, 3])
  expect verdict(tab) == "MEAT would score 3." and marquee(tab, :player, "dim") == "MEAT"
  tab.click("Put it in lights")
  tab.click("Encore")
  for key in ["backspace", "space", "e", "right"] { tab.press(key) }
  expect heading(tab) == "You answer MEAT for 3." and tab.count(css(".gap, .chart")) == 0
  expect standing(tab) == "Round 2 of 6, You 3 · Ruby 2"
  wait(10s)
  expect lights(tab) == ("GEM", "MEAT") and sides_heard().last() == "both"
}

test "steps that aren't a letter yet are pointed out, at no cost" {
  tab = open_dance_off()
  play_rounds(tab, "tap")
  tap_gaps(tab, [1])
  expect verdict(tab) == "Steps 2 to 6 aren’t a letter yet."
  expect standing(tab) == "Round 2 of 6, You 0 · Ruby 2"
}

test "a lead that isn't allowed can't be played, and the first reason is given" {
  tab = open_dance_off()
  play_rounds(tab, "tap meat")
  expect heading(tab) == "Your lead. It must begin with T."
  for (word, reason) in [
    ("hat", "HAT has the wrong first letter. This lead needs T."),
    ("tq", "TQ isn’t in the word book."),
    ("tap", "TAP has already been played."),
    ("table", "TABLE has no one-word answer left."),
  ] {
    play(tab, word)
    expect verdict(tab) == reason and tab.is_disabled("Play my lead")
    for _ in 0..word.size { tab.click("Take back") }
  }

  play(tab, "tweet")
  expect heading(tab) == "Ruby answers TAX for 4."
  tab.press("enter")
  expect rubys_letters(tab) == "YAK"
}

test "played words are refused, and hints pass them by" {
  tab = open_dance_off()
  play(tab, "see")
  expect heading(tab) == "Ruby answers EH for 3."
  tab.press("enter")
  for word in ["SEE", "EH", "HE"] {
    play(tab, word.lower_ascii())
    expect verdict(tab) == "{word} has already been played." and tab.is_disabled("Put it in lights")
    tab.click("Clear")
  }

  tab.click(gap(3))
  expect verdict(tab) == "SI isn’t in the word book."
  tab.click("Hint")
  expect breaks_shown(tab) == "....."
  tab.click("Hint")
  expect breaks_shown(tab) == "..|..." and verdict(tab) == "IS would score 2."
  expect tab.is_disabled("Hint") and standing(tab) == "Round 2 of 6, You 0 · Ruby 5"
  tab.press("enter")
  expect standing(tab) == "Round 2 of 6, You 2 · Ruby 5"
}

// After TEA, Ruby leads TENANT. KEPT scores 4 and TAUNT 3, and only TAUNT has a break after step 1.
test "hints head for Ruby's choice, unless only another answer has the player's breaks" {
  (taps, expected) = each((0, "KEPT would score 4."), (1, "TAUNT would score 3."))
  tab = open_dance_off()
  play_rounds(tab, "tea")
  for _ in 0..taps { tab.click(gap(1)) }
  while tab.is_enabled("Hint") { tab.click("Hint") }
  expect verdict(tab) == expected and standing(tab).ends_with("Ruby 5")
}

test "the chart and the word book work on the dance-off's board" {
  tab = open_dance_off()
  play_rounds(tab, "tap")
  expect tab.texts(css(".invitation"))[0].starts_with("An answer is just one of these")
  expect tab.texts(css(".chart button:enabled")) == ["G", "M", "T", "Z"]
  tab.click(chart_key("m"))
  for target in ["Only words that fit", "Place MITT"] { tab.click(target) }
  tab.press("backspace")
  expect verdict(tab) == "Took back T."
  tab.press("enter")
  expect heading(tab) == "You answer MITT for 3."
}

test "a double click on Play my lead or Put it in lights doesn't skip the round's dance" {
  set_time_limit(120s)
  tab = open_dance_off()
  tab.set_frame_rate(2)
  type_keys(tab, "tap")
  tab.double_click("Play my lead")
  tab.click("Next round")
  type_keys(tab, "meat")
  tab.double_click("Put it in lights")
  expect heading(tab) == "You answer MEAT for 3."
}

test "after a round with no lead left for its last letter, the player is told that any will do" {
  tab = open_dance_off()
  play_rounds(tab, "new tux")
  expect heading(tab) == "Your lead. None with X is left, so any letter will do."
  play(tab, "hats")
  expect heading(tab) == "Ruby answers SIZE for 6."
}
