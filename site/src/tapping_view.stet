// The parts of a panel in which a word is tapped out.
import icons { Icon }

import ./chart_view { Chart }
import ./keyboard
import ./morse { Letter, Step }
import ./rhythm_view { Rhythm }
import ./tapping { tapping }

pub view Pads(current: tapping, on.enter) {
  <div class="track for-{current.dancer.name}" class.open={current.draft.is_open}>
    <Rhythm
      lead={if current.dancer == :lead { current.reading } else { none }}
      partner={if current.dancer == :partner { current.reading } else { none }}
      id={keyboard.target_id}
      aria-label="Your word"
      tabindex="-1"
      on.keydown={keyboard.press_on_steps(event, () => current.pause(), () => on.enter())}
    ></Rhythm>
  </div>
  <div class="pads">
    <StepPad current={current} step={:dot} label="Toe"/>
    <StepPad current={current} step={:dash} label="Heel"/>
    <button disabled={not current.draft.is_open} on.click={current.pause()}>
      <Icon name={icons.pause}/>"End letter"
    </button>
  </div>
}

view StepPad(current: tapping, step: Step, label: Str) {
  <button disabled={current.draft.letter_after(step) is none} on.click={current.tap(step)}>
    <i class="{step.name}"></i>{label}
  </button>
}

pub view TakeBack(current: tapping) {
  <button disabled={current.word is none} on.click={current.erase()}>
    <Icon name={icons.delete}/>"Take back"
  </button>
}

pub view Alphabet(current: tapping) {
  <aside class="aids panel for-{current.dancer.name}">
    <Chart
      usable={if current.draft.is_full() { [] } else { Letter.all.list() }}
      caption="Or pick whole letters"
      on.pick={current.add(value)}
    />
    <p class="keys wide-only">
      "With a keyboard, "
      <kbd>"."</kbd>
      " is a toe click, "
      <kbd>"-"</kbd>
      " is a heel splash, and "
      <kbd>"Space"</kbd> " ends a letter. You can type whole letters too."
    </p>
  </aside>
}

pub fn press_key(current: tapping, event: KeyEvent) {
  match event.key {
    "." => current.tap(:dot)
    "-" => current.tap(:dash)
    "Backspace" => current.erase()
    else => current.add(Letter.parse(event.key) else return)
  }

  event.prevent_default()
  keyboard.focus_target()
}
