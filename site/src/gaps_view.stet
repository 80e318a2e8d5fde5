// The routine that's being played, with a button in each gap between its steps.
import ./game
import ./morse { Pause }
import ./rhythm_view { Rhythm }
import ./wording

pub view Gaps() {
  <Rhythm
    lead={game.lead_reading}
    partner={game.reading}
    id="rhythm"
    aria-label="The routine"
    tabindex="-1"
    on.keydown={if event.target_is_self { press_key(event) }}
  >
    for gap in 0..game.board.gap_count() { <Gap gap={gap} pause={game.board.pauses[gap]}/> }
  </Rhythm>
}

fn press_key(event: KeyEvent) {
  match event.key {
    " " => game.end_word()
    "Enter" => if not event.repeat { game.go_on() }
    else => return
  }

  event.prevent_default()
}

view Gap(gap: Int, pause: Pause) {
  <button
    class="gap plain"
    class.hinted={game.hint?.gap == gap}
    data-pause={pause.name}
    style.grid-column-start={2 * gap + 2}
    aria-label="After step {gap + 1}: {wording.pause_name(pause)}"
    on.click={game.cycle(gap)}
  ></button>
}
