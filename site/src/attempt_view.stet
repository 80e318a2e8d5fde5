// The parts of a panel in which a board is played.
import icons { Icon }

import ./attempt { attempt }
import ./book_view { Book }
import ./chart_view { Chart }
import ./gaps_view { Gaps }
import ./keyboard
import ./morse { Letter }
import ./wording

// The steps, and the status line. That has `verdict`, unless the latest move needs explaining.
pub view Floor(attempt: attempt, verdict: Str, on.enter) {
  <div class="floor">
    <button class="dance ruby" aria-label="Watch Ruby dance" on.click={attempt.dance_lead()}>
      <Icon name={icons.play}/>"Ruby"
    </button>
    <div class="track">
      <Gaps key={attempt.word.text()} attempt={attempt} on.enter={on.enter()}/>
    </div>
    <button class="dance player" aria-label="Dance your breaks" on.click={attempt.dance_own()}>
      <Icon name={icons.play}/>"You"
    </button>
  </div>
  <p class="verdict" class.is-answer={attempt.is_answer} role="status">
    {status_line(attempt, verdict)}
  </p>
}

fn status_line(attempt: attempt, verdict: Str) -> Text {
  if attempt.misfit is some(letter) { return wording.misfit_line(letter) }
  if attempt.taken_back is some(letter) { return wording.taken_back_line(letter) }
  if attempt.is_answer or attempt.is_over_the_limit { return verdict }
  if attempt.hint is some(hint) { return wording.hint_line(hint) }
  verdict
}

// The children are the buttons that go onward.
pub view Controls(attempt: attempt, has_hint: Bool, children: view(), on.hint) {
  <div class="controls">
    <button disabled={not has_hint} on.click={on.hint()}>
      <Icon name={icons.lightbulb}/>"Hint"
    </button>
    <button disabled={not attempt.board.can_take_back()} on.click={attempt.take_back()}>
      <Icon name={icons.delete}/>"Take back"
    </button>
    <button disabled={attempt.board.is_blank()} on.click={attempt.clear()}>
      <Icon name={icons.eraser}/>"Clear"
    </button>
    <div class="onward">children()</div>
  </div>
}

// `how_many` says how many words an answer has.
pub view Aids(attempt: attempt, how_many: Str) {
  <aside class="aids panel">
    <Chart
      usable={Letter.all.filter(letter => attempt.board.fits_letter(letter))}
      caption="The lit letters fit the next steps"
      on.pick={attempt.spell(value)}
    />
    <Book attempt={attempt} how_many={how_many}/>
  </aside>
}

// Typing spells from anywhere on the page. It moves the focus to the routine, so that Space and
// Enter go on to work there, and don't press whichever button was used last.
pub fn press_key(attempt: attempt, event: KeyEvent) {
  if Letter.parse(event.key) is some(letter) {
    attempt.spell(letter)
  } else if event.key == "Backspace" {
    attempt.take_back()
  } else {
    return
  }

  event.prevent_default()
  keyboard.focus_target()
}
