// The routine's steps in a row, with Ruby's letters above them and the player's below.
//
// Each step is two columns of a grid, so that a gap's button can reach from the middle of one step
// to the middle of the next.
import ./game
import ./morse { Pause }
import ./reading { Reading }
import ./show
import ./wording

pub view Rhythm() {
  live steps = game.word.steps
  live is_performing = show.is_performing(:lead) or show.is_performing(:partner)

  <div
    id="rhythm"
    class="rhythm"
    tabindex="-1"
    on.keydown={if event.target_is_self { press_key(event) }}
    role="group"
    aria-label="The routine"
    style.--steps={@steps.size}
  >
    <Letters reading={game.lead_reading} class="lead"/>
    for at, step in @steps key at {
      <span
        class="step"
        class.landing={@is_performing and at == show.landed - 1}
        style.grid-column-start={2 * at + 1}
        role="img"
        aria-label={step.name}
      >
        <i class="{step.name}"></i>
      </span>
      if at < game.board.gap_count() { <Gap gap={at} pause={game.board.pauses[at]}/> }
    }
    <Letters reading={game.reading} class="partner"/>
  </div>
}

fn press_key(event: KeyEvent) {
  match event.key {
    " " => game.end_word()
    "Enter" => if not event.repeat { game.go_on() }
    else => return
  }

  event.prevent_default()
}

view Letters(reading: Reading, ...div) {
  <div ...>
    for group in reading.groups() {
      <span
        class="letter"
        class.unreadable={group.letter() is none}
        class.ends-word={group.ends_word and group.end() < reading.steps.size}
        style.grid-column="{2 * group.start + 1} / {2 * group.end() + 1}"
      >
        {group.text()}
      </span>
    }
  </div>
}

view Gap(gap: Int, pause: Pause) {
  <button
    class="gap plain"
    class.hinted={game.hint?.gap == gap}
    data-pause={pause.name}
    style.grid-column-start={2 * gap + 2}
    aria-label="After step {gap + 1}: {wording.pause_name(pause)}"
    on.click={game.cycle(gap)}
  ></button>
}
