import test_tabs { wait }

import ./player {
  Ears, are_both_dancing, choose_number, give_answer, open_first_routine, open_number, tap_gaps,
  type_keys,
}

with test_tabs, Speakers = Ears {}

fn last_steps_heard() -> Text {
  cues = Speakers.play.calls.last()?.args.cues else []
  cues
    .map(cue => match cue.sound {
      :toe => "."
      :heel => "-"
      else => ""
    })
    .join("")
}

test "Ruby's routine is heard, and so is each letter that the player closes" {
  tab = open_first_routine()
  tab.click("Watch Ruby dance")
  expect last_steps_heard() == "-..-"
  tap_gaps(tab, [2])
  expect last_steps_heard() == "-."
}

// What was last heard from one dancer's side, a character to a beat. A step sounds as it lands, so
// the second beat of a dash is blank.
fn last_rhythm_heard(pan: F64) -> Text {
  var rhythm = ""
  for cue in Speakers.play.calls.last()?.args.cues else [] {
    if cue.pan != pan or cue.sound is not :toe | :heel { continue }
    rhythm = rhythm.pad_end(cue.beat) + if cue.sound == :toe { "." } else { "-" }
  }

  rhythm
}

test "each solo rests at its dancer's breaks, and the duet at those of both" {
  (ruby, player) = (-0.4, 0.4)
  tab = open_first_routine()
  choose_number(tab, "SING")
  expect (last_rhythm_heard(ruby), last_rhythm_heard(player)) == ("   ...  ..  - .  - - .", "")
  type_keys(tab, "sue me")
  tab.click("Dance your breaks")
  expect (last_rhythm_heard(ruby), last_rhythm_heard(player)) == ("", "   ...  ..-   .    - -   .")
  tab.click("Put it in lights")
  for side in [ruby, player] {
    expect last_rhythm_heard(side) == "    ...  ..  -   .    - -   ."
  }
}

test "muting stops the sound at once, and lasts after a reload" {
  tab = open_first_routine()
  tab.click("Watch Ruby dance")
  wait(1s)
  (plays, hushes) = (Speakers.play.calls.size, Speakers.hush.calls.size)
  tab.click("Mute")
  expect Speakers.hush.calls.size == hushes + 1
  tab.reload()
  tab.click("Start the show")
  expect Speakers.play.calls.size == plays
  tab.click("Mute")
  tab.click("Watch Ruby dance")
  expect Speakers.play.calls.size == plays + 1
}

test "a duet goes on through Mute, and isn't heard again until Encore" {
  tab = open_number("SPLASH")
  give_answer(tab, "SAD DASH")
  wait(1s)
  plays = Speakers.play.calls.size
  for _ in 0..2 {
    tab.click("Mute")
    wait(1s)
    expect are_both_dancing(tab) and Speakers.play.calls.size == plays
  }

  tab.click("Encore")
  expect Speakers.play.calls.size == plays + 1
  expect Speakers.play.calls[plays].args.cues == Speakers.play.calls[plays - 1].args.cues
}

fn heard_a_horn() -> Bool {
  (Speakers.play.calls.last()?.args.cues else []).any(cue => cue.sound is :horn(_, _))
}

test "the sad horn is for a solo that isn't an answer" {
  tab = open_first_routine()
  tap_gaps(tab, [2])
  tab.click("Dance your breaks")
  expect heard_a_horn()
  tap_gaps(tab, [3])
  tab.click("Dance your breaks")
  expect last_steps_heard() == "-..-" and not heard_a_horn()
}
