// The routine that's being played, with a button in each gap between its steps.
import widgets/list_keys

import ./attempt { attempt }
import ./keyboard
import ./rhythm_view { Rhythm }
import ./wording

// A break that's being dragged has come from one gap, and is now at another.
data Drag { pointer: Int, from: Int, at: Int }

pub view Gaps(attempt: attempt, on.enter) {
  var drag: Drag? = none
  var was_dragged = false

  // Tab stops at just this gap, and the arrow keys reach the rest.
  var tab_stop: Size = 0

  fn grab(gap: Int, event: PointerEvent) {
    if @drag is not none or event.button != 0 { return }
    @was_dragged = false

    // A finger's drag ends in no mouseup, so the page wouldn't take it for a click.
    keyboard.focus_target_in_place()
    if attempt.board.pauses[gap] != :no_break {
      @drag = Drag { pointer: event.id, from: gap, at: gap }
    }
  }

  // The gaps are all one width, and the pointer is measured from the one that it pressed.
  fn pull(event: PointerEvent) {
    held = @drag else return
    offset = (event.x / event.width).floor().to_int() else return
    if event.id != held.pointer or held.from + offset == held.at { return }
    @was_dragged = true
    @drag = Drag { ..held, at: attempt.slide(held.at, held.from + offset) }
  }

  fn put_back() {
    if @drag is some(held) { _ = attempt.slide(held.at, held.from) }
    @drag = none
  }

  // A drag ends in a click, which mustn't change the gap that it began in. A key's click has no
  // count.
  fn click(gap: Int, event: PointerEvent) {
    if not @was_dragged or event.click_count == 0 { attempt.cycle(gap) }
  }

  fn move_among_gaps(event: KeyEvent) {
    if keyboard.is_shortcut(event) { return }
    move = list_keys.move_for(event.key, :row) else return
    next = list_keys.item_after(move, @tab_stop, attempt.board.gap_count(), :stop, _ => true)
    Window.focus("gap-{next else @tab_stop}")
    event.prevent_default()
  }

  <Rhythm
    ruby={attempt.lead_reading}
    player={attempt.reading}
    id={keyboard.target_id}
    aria-label="The routine"
    tabindex="-1"
    on.keydown={
      keyboard.press_on_steps(event, () => attempt.end_word(), () => on.enter())
      move_among_gaps(event)
    }
  >
    for gap in 0..attempt.board.gap_count() {
      pause = attempt.board.pauses[gap]
      <button
        id="gap-{gap}"
        class="gap plain"
        class.hinted={attempt.hint?.gap == gap}
        data-pause={pause.name}
        style.grid-column-start={2 * gap + 2}
        aria-label="After step {gap + 1}: {wording.pause_name(pause)}"
        tabindex={if gap == @tab_stop { 0 } else { -1 }}
        on.focus={@tab_stop = gap}
        on.click={click(gap, event)}
        on.pointerdown={grab(gap, event)}
        on.pointermove={pull(event)}
        on.pointerup={@drag = none}
        on.pointercancel={put_back()}
      ></button>
    }
  </Rhythm>
}
