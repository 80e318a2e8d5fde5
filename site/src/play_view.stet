// The panel in which the player answers a routine.
import icons { Icon }

import ./game
import ./playbill
import ./rhythm_view { Rhythm }
import ./wording

pub view Play() {
  <section class="play panel" aria-label="Your answer">
    <Heading/>
    <div class="floor"><Rhythm/></div>
    <p class="verdict" class.is-answer={game.is_answer} role="status">
      {wording.verdict_line(game.verdict)}
    </p>
    <Controls/>
  </section>
}

view Heading() {
  <hgroup>
    if game.number is some(number) {
      <p class="eyebrow">
        "{number.act.label} · No. {number.position()} of {playbill.numbers.size}"
      </p>
      <h2>"{number.clue} " <span class="lengths">"({number.lengths()})"</span></h2>
    }
  </hgroup>
}

view Controls() {
  <div class="controls">
    <button disabled={game.board.is_blank()} on.click={game.take_back()}>
      <Icon name={icons.delete}/>"Take back"
    </button>
    <button disabled={game.board.is_blank()} on.click={game.clear()}>
      <Icon name={icons.eraser}/>"Clear"
    </button>
    <button class="primary" disabled={not game.is_answer} on.click={game.start_next()}>
      "Next routine"<Icon name={icons.arrow_right}/>
    </button>
  </div>
}
