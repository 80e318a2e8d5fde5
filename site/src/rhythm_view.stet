// A routine's steps in a row, with Ruby's letters above them and the player's below.
import ./reading { Reading }
import ./show

// Each step is two columns of a grid, so that a child can reach from the middle of one step to the
// middle of the next.
pub view Rhythm(ruby: Reading?, player: Reading?, children: view(), ...div) {
  live steps = ruby?.steps else player?.steps else []
  live is_performing = show.playing is some(score) and score.kind != :aside

  <div ... class="rhythm" role="group" style.--steps={max(@steps.size, 1)}>
    if ruby is some(reading) { <Letters reading={reading} class="ruby"/> }
    for at, step in @steps key at {
      <span
        class="step"
        class.landing={@is_performing and at == show.landed - 1}
        style.grid-column-start={2 * at + 1}
        role="img"
        aria-label={step.name}
      >
        <i class="{step.name}"></i>
      </span>
    }
    children()
    if player is some(reading) { <Letters reading={reading} class="player"/> }
  </div>
}

view Letters(reading: Reading, ...div) {
  <div ...>
    for group in reading.groups() {
      <span
        class="letter"
        class.unreadable={group.letter() is none}
        class.ends-word={group.ends_word and group.end() < reading.steps.size}
        style.grid-column="{2 * group.start + 1} / {2 * group.end() + 1}"
      >
        {group.text()}
      </span>
    }
  </div>
}
