// The parts of a panel in which a board is played.
import icons { Icon }

import ./attempt { attempt }
import ./book_view { Book }
import ./chart_view { Chart }
import ./gaps_view { Gaps }
import ./keyboard
import ./morse { Letter }
import ./wording

// The steps, and the status line. That has `verdict`, unless the latest move needs explaining.
pub view Floor(current: attempt, verdict: Str, on.enter) {
  <div class="floor">
    <button class="dance lead" aria-label="Watch Ruby dance" on.click={current.dance_lead()}>
      <Icon name={icons.play}/>"Ruby"
    </button>
    <div class="track">
      <Gaps key={current.word.text()} current={current} on.enter={on.enter()}/>
    </div>
    <button class="dance partner" aria-label="Dance your breaks" on.click={current.dance_own()}>
      <Icon name={icons.play}/>"You"
    </button>
  </div>
  <p class="verdict" class.is-answer={current.is_answer} role="status">
    {status_line(current, verdict)}
  </p>
}

fn status_line(current: attempt, verdict: Str) -> Text {
  if current.misfit is some(letter) { return wording.misfit_line(letter) }
  if current.taken_back is some(letter) { return wording.taken_back_line(letter) }
  if current.is_answer or current.is_over_the_limit { return verdict }
  if current.hint is some(hint) { return wording.hint_line(hint) }
  verdict
}

// The children are the buttons that go onward.
pub view Controls(current: attempt, has_hint: Bool, children: view(), on.hint) {
  <div class="controls">
    <button disabled={not has_hint} on.click={on.hint()}>
      <Icon name={icons.lightbulb}/>"Hint"
    </button>
    <button disabled={not current.board.can_take_back()} on.click={current.take_back()}>
      <Icon name={icons.delete}/>"Take back"
    </button>
    <button disabled={current.board.is_blank()} on.click={current.clear()}>
      <Icon name={icons.eraser}/>"Clear"
    </button>
    <div class="onward">children()</div>
  </div>
}

// `how_many` says how many words an answer has.
pub view Aids(current: attempt, how_many: Str) {
  <aside class="aids panel">
    <Chart
      usable={Letter.all.filter(letter => current.board.fits_letter(letter))}
      caption="The lit letters fit the next steps"
      on.pick={current.spell(value)}
    />
    <Book current={current} how_many={how_many}/>
  </aside>
}

// Typing spells from anywhere on the page. It moves the focus to the routine, so that Space and
// Enter go on to work there, and don't press whichever button was used last.
pub fn press_key(current: attempt, event: KeyEvent) {
  if Letter.parse(event.key) is some(letter) {
    current.spell(letter)
  } else if event.key == "Backspace" {
    current.take_back()
  } else {
    return
  }

  event.prevent_default()
  keyboard.focus_target()
}
