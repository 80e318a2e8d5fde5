// The parts of a panel in which a word is tapped out.
import icons { Icon }

import ./chart_view { Chart }
import ./keyboard
import ./morse { Letter, Step }
import ./rhythm_view { Rhythm }
import ./tapping { tapping }

pub view Pads(tapping: tapping, on.enter) {
  <div class="track for-{tapping.dancer.name}" class.open={tapping.draft.is_open}>
    <Rhythm
      ruby={if tapping.dancer == :ruby { tapping.reading } else { none }}
      player={if tapping.dancer == :player { tapping.reading } else { none }}
      id={keyboard.target_id}
      aria-label="Your word"
      tabindex="-1"
      on.keydown={keyboard.press_on_steps(event, () => tapping.pause(), () => on.enter())}
    ></Rhythm>
  </div>
  <div class="pads">
    <StepPad tapping={tapping} step={:dot} label="Toe"/>
    <StepPad tapping={tapping} step={:dash} label="Heel"/>
    <button disabled={not tapping.draft.is_open} on.click={tapping.pause()}>
      <Icon name={icons.pause}/>"End letter"
    </button>
  </div>
}

view StepPad(tapping: tapping, step: Step, label: Str) {
  <button disabled={tapping.draft.letter_after(step) is none} on.click={tapping.tap(step)}>
    <i class="{step.name}"></i>{label}
  </button>
}

pub view TakeBack(tapping: tapping) {
  <button disabled={tapping.word is none} on.click={tapping.erase()}>
    <Icon name={icons.delete}/>"Take back"
  </button>
}

pub view Alphabet(tapping: tapping) {
  <aside class="aids panel for-{tapping.dancer.name}">
    <Chart
      usable={if tapping.draft.is_full() { [] } else { Letter.all.list() }}
      caption="Or pick whole letters"
      on.pick={tapping.add(value)}
    />
    <p class="keys wide-only">
      "With a keyboard, "
      <kbd>"."</kbd>
      " is a toe click, "
      <kbd>"-"</kbd>
      " is a heel splash, and "
      <kbd>"Space"</kbd> " ends a letter. You can type whole letters too."
    </p>
  </aside>
}

pub fn press_key(tapping: tapping, event: KeyEvent) {
  match event.key {
    "." => tapping.tap(:dot)
    "-" => tapping.tap(:dash)
    "Backspace" => tapping.erase()
    else => tapping.add(Letter.parse(event.key) else return)
  }

  event.prevent_default()
  keyboard.focus_target()
}
