// What the page's tests do and look at.
import test_tabs { BrowserTab, css, open_tab, wait }

import ./keyboard
import ./score { Dancer }
import ./soundtrack { Cue }
import ./speakers { Speakers }

// Stands in for Web Audio, so that a test needn't run in Chromium.
pub data Ears {}

pub Ears is Speakers {
  fn play(self, _cues: [Cue]) {}
  fn hush(self) {}
}

// Opens the page, and waits for Ruby to finish dancing the routine.
pub fn open_first_routine() -> BrowserTab {
  tab = open_tab("/")
  tab.click(css(".lobby .primary"))
  tab.set_frame_rate(1)
  wait(10s)
  tab.set_frame_rate(60)
  wait(1s)
  tab
}

pub fn open_number(word: Str) -> BrowserTab {
  tab = open_tab("/")
  choose_number(tab, word)
  tab
}

// What has the focus while Space and Enter play the game.
pub fn key_target() -> Text { css("#{keyboard.target_id}") }

// Gaps are counted from 1 here, as their labels count them.
pub fn gap(after_step: Int) -> Text { css(".gap[aria-label^='After step {after_step}:']") }

pub fn tap_gaps(tab: BrowserTab, after_steps: [Int]) {
  for after_step in after_steps { tab.click(gap(after_step)) }
}

// What each gap says that it holds.
pub fn gap_labels(tab: BrowserTab) -> List<Text> {
  List.filled_by(tab.count(css(".gap")), at => tab.name_of(gap(at + 1)))
}

pub fn rubys_letters(tab: BrowserTab) -> Text { tab.texts(css(".rhythm .ruby .letter")).join("") }

pub fn players_letters(tab: BrowserTab) -> Text {
  tab.texts(css(".rhythm .player .letter")).join("")
}

pub fn verdict(tab: BrowserTab) -> Text { tab.texts(css(".verdict")).join("") }

pub fn steps_shown(tab: BrowserTab) -> Text {
  var steps = ""
  for at in 0..tab.count(css(".rhythm .step")) {
    is_dot = tab.count(css(".rhythm .step:nth-of-type({at + 1}) .dot")) == 1
    steps.add(if is_dot { "." } else { "-" })
  }

  steps
}

// The steps, with a bar for each letter break and a slash for each word break.
pub fn breaks_shown(tab: BrowserTab) -> Text {
  var sketch = ""
  labels = gap_labels(tab)
  for at, step in steps_shown(tab).bytes {
    sketch.push(step)
    label = labels.get(at) else break
    if label.ends_with("letter break") { sketch.add("|") }
    if label.ends_with("word break") { sketch.add("/") }
  }

  sketch
}

// The characters on a dancer's line of the marquee that have this glow.
pub fn marquee(tab: BrowserTab, dancer: Dancer, glow: Str) -> Text {
  var text = ""
  for at in 0..tab.count(css(".marquee .{dancer.name} .sign")) {
    sign = ".marquee .{dancer.name} .sign:nth-child({at + 1})"
    if tab.count(css("{sign}.{glow}")) == 1 {
      text.add(tab.attribute(css(sign), "data-char") else "")
    }
  }

  text
}

// What's lit on Ruby's line of the marquee, and on the player's.
pub fn lights(tab: BrowserTab) -> (Text, Text) {
  (marquee(tab, :ruby, "lit"), marquee(tab, :player, "lit"))
}

pub fn is_in_lights(tab: BrowserTab) -> Bool { tab.is_visible("Encore") }

pub fn is_resting(tab: BrowserTab, dancer: Dancer) -> Bool {
  tab.count(css(".dancer.{dancer.name}.resting")) == 1
}

// Whether either dancer is.
pub fn is_dancing(tab: BrowserTab) -> Bool {
  not is_resting(tab, :ruby) or not is_resting(tab, :player)
}

pub fn are_both_dancing(tab: BrowserTab) -> Bool {
  not is_resting(tab, :ruby) and not is_resting(tab, :player)
}

// The count of found answers, and then their list.
pub fn found(tab: BrowserTab) -> List<Text> { tab.texts(css(".found .eyebrow, .found li")) }

pub fn star(tab: BrowserTab) -> Text { tab.name_of(css(".found .star")) }

pub fn type_keys(tab: BrowserTab, text: Str) {
  for char in text.chars {
    tab.press(if char == ' ' { "space" } else { "{char}" })
  }
}

pub fn chart_key(letter: Str) -> Text { css(".chart [data-letter={letter}]") }

pub fn choose_number(tab: BrowserTab, word: Str) {
  tab.click("Playbill")
  tab.click(css(".billing b", text: word))
}

pub fn set_own_word(tab: BrowserTab, word: Str) {
  tab.click("Your own word")
  type_keys(tab, word)
  tab.click("Set the routine")
}

pub fn give_answer(tab: BrowserTab, answer: Str) {
  if tab.is_enabled("Clear") { tab.click("Clear") }
  type_keys(tab, answer.lower_ascii())
  tab.click("Put it in lights")
}

pub fn open_dance_off() -> BrowserTab {
  tab = open_tab("/")
  go_to_dance_off(tab)
  tab
}

pub fn go_to_dance_off(tab: BrowserTab) { tab.click(css(".bar [aria-label=Dance-off]")) }

// Plays a lead or an answer.
pub fn play(tab: BrowserTab, word: Str) {
  type_keys(tab, word)
  tab.press("enter")
}

// Plays each of the words, and goes on from its round.
pub fn play_rounds(tab: BrowserTab, words: Str) {
  for word in words.words() {
    play(tab, word)
    tab.press("enter")
  }
}

pub fn heading(tab: BrowserTab) -> Text { tab.texts(css(".round h2")).join("") }

pub fn standing(tab: BrowserTab) -> Text { tab.texts(css(".round header p")).join(", ") }

pub fn record_shown(tab: BrowserTab) -> Text { tab.texts(css(".record")).join("") }
