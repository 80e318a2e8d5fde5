// The panel in which the player taps out a word for Ruby to dance.
import ./draft { max_letters }
import ./game
import ./rehearsal
import ./tapping_view { Alphabet, Pads, TakeBack }
import ./wording

pub view Rehearsal() {
  <section class="rehearsal panel" aria-label="Your own word">
    <hgroup>
      <p class="eyebrow">"Your own word"</p>
      <h2>"Teach Ruby a word of up to {max_letters} letters. Try your name."</h2>
    </hgroup>
    <Pads tapping={rehearsal.tapping} on.enter={rehearsal.set_routine()}/>
    <p class="verdict" role="status">{status_line()}</p>
    <div class="controls">
      <TakeBack tapping={rehearsal.tapping}/>
      <div class="onward">
        <button on.click={game.resume()}>"Back to the show"</button>
        <button
          class="primary"
          disabled={rehearsal.proposal is none}
          on.click={rehearsal.set_routine()}
        >
          "Set the routine"
        </button>
      </div>
    </div>
  </section>
  <Alphabet tapping={rehearsal.tapping}/>
}

fn status_line() -> Text {
  word =
    rehearsal.tapping.word else return "Tap toes and heels, and end each letter before the next."
  routine =
    rehearsal.proposal else return "{word.text()} has no other reading, so Ruby won’t dance it."
  line = "{word.text()} has {routine.answers.size.with_noun("other reading", "other readings")}."
  allowed = routine.answers_within(game.limit).size
  if allowed == routine.answers.size { return line }
  "{line} “{wording.limit_label}” allows {if allowed == 0 { "none" } else { "{allowed}" }}."
}
