// The panel in which the player taps out a word for Ruby to dance.
import icons { Icon }

import ./chart_view { Chart }
import ./draft { max_letters }
import ./game
import ./keyboard
import ./morse { Letter, Step }
import ./reading { Reading }
import ./rehearsal
import ./rhythm_view { Rhythm }

pub view Rehearsal() {
  live word = rehearsal.draft.word()
  live tapped = Reading.of(if @word is some(word) { [word] } else { [] })

  <section class="rehearsal panel" aria-label="Your own word">
    <hgroup>
      <p class="eyebrow">"Your own word"</p>
      <h2>"Teach Ruby a word of up to {max_letters} letters. Try your name."</h2>
    </hgroup>
    <div class="track" class.open={rehearsal.draft.is_open}>
      <Rhythm
        lead={@tapped}
        partner={none}
        id="rhythm"
        aria-label="Your word"
        tabindex="-1"
        on.keydown={if event.target_is_self { press_key_in_rhythm(event) }}
      ></Rhythm>
    </div>
    <div class="pads">
      <StepPad step={:dot} label="Toe"/>
      <StepPad step={:dash} label="Heel"/>
      <button disabled={not rehearsal.draft.is_open} on.click={rehearsal.pause()}>
        <Icon name={icons.pause}/>"End letter"
      </button>
    </div>
    <p class="verdict" role="status">{status_line()}</p>
    <div class="controls">
      <button disabled={@word is none} on.click={rehearsal.erase()}>
        <Icon name={icons.delete}/>"Take back"
      </button>
      <div class="onward">
        <button on.click={game.resume()}>"Back to the show"</button>
        <button
          class="primary"
          disabled={rehearsal.proposal is none}
          on.click={rehearsal.set_routine()}
        >
          "Set the routine"
        </button>
      </div>
    </div>
  </section>
  <aside class="aids panel for-lead">
    <Chart
      usable={if rehearsal.draft.is_full() { [] } else { Letter.all.list() }}
      caption="Or pick whole letters"
      on.pick={rehearsal.add(value)}
    />
    <p class="keys wide-only">
      "With a keyboard, "
      <kbd>"."</kbd>
      " is a toe click, "
      <kbd>"-"</kbd>
      " is a heel splash, and "
      <kbd>"Space"</kbd> " ends a letter. You can type whole letters too."
    </p>
  </aside>
}

view StepPad(step: Step, label: Str) {
  <button disabled={rehearsal.draft.letter_after(step) is none} on.click={rehearsal.tap(step)}>
    <i class="{step.name}"></i>{label}
  </button>
}

fn status_line() -> Text {
  word =
    rehearsal.draft.word() else return "Tap toes and heels, and end each letter before the next."
  routine =
    rehearsal.proposal else return "{word.text()} has no other reading, so Ruby won’t dance it."
  "{word.text()} has {routine.answers.size.with_noun("other reading", "other readings")}."
}

pub fn press_key(event: KeyEvent) {
  match event.key {
    "." => rehearsal.tap(:dot)
    "-" => rehearsal.tap(:dash)
    "Backspace" => rehearsal.erase()
    else => rehearsal.add(Letter.parse(event.key) else return)
  }

  event.prevent_default()
  Window.focus("rhythm")
}

fn press_key_in_rhythm(event: KeyEvent) {
  if keyboard.is_shortcut(event) { return }
  match event.key {
    " " => rehearsal.pause()
    "Enter" => rehearsal.set_routine()
    else => return
  }

  event.prevent_default()
}
