// The first screen, which shows how the game works, and the last, which counts the stars.
import icons { Icon }

import ./dance_off
import ./game
import ./links
import ./playbill
import ./reading { Reading }
import ./rehearsal
import ./rhythm_view { Rhythm }
import ./score { Score }
import ./show
import ./star_view { StarMark }

const example_lead = Reading.of_text("TAP")
const example_answer = Reading.of_text("KEG")

pub view Lobby() {
  <section class="lobby panel">
    <div class="pitch">
      <h2>"Move the pauses, and the same steps spell something else."</h2>
      <ol>
        <li>
          <b class="ruby">"Ruby"</b>
          " dances a word in Morse code: a toe click for a dot, and a heel splash for a dash."
        </li>
        <li>
          <b class="player">"You"</b>
          " keep every step, and put in new breaks to make another word, "
          if game.limit == :two_words { "or two." } else { "or up to three." }
        </li>
        <li>"Both readings go up in lights, and you dance them together."</li>
      </ol>
      if links.has_link() and links.linked_word() != game.word {
        <p class="refusal" role="alert">
          "The word in this link can’t be set as a routine, so here’s tonight’s show."
        </p>
      }
      <div class="controls">
        <button class="primary" on.click={game.resume()}>
          <Icon name={icons.play}/>{invitation()}
        </button>
        <button on.click={rehearsal.begin()}>"Tap out your own word"</button>
        <button on.click={dance_off.resume()}><Icon name={icons.trophy}/>"Dance-off"</button>
      </div>
    </div>
    <figure>
      <Rhythm ruby={example_lead} player={example_answer} aria-label="An example"></Rhythm>
      <button on.click={show.perform(Score.duet(example_lead, example_answer))}>
        <Icon name={icons.sparkles}/>"Watch TAP become KEG"
      </button>
    </figure>
    <p class="keys wide-only">
      "Drag a break to move it. With a keyboard, type letters to spell them. "
      <kbd>"Space"</kbd>
      " ends a word, "
      <kbd>"Backspace"</kbd>
      " takes back the last letter, space or break, and "
      <kbd>"Enter"</kbd>
      " puts an answer in lights."
    </p>
  </section>
}

fn invitation() -> Text {
  if links.linked_word() == game.word { return "Answer {game.word.text()}" }
  if game.credits.is_empty() and game.attempt.board.is_blank() {
    "Start the show"
  } else {
    "On with the show"
  }
}

pub view CurtainCall() {
  live gold = game.credits.count(:gold)
  live is_complete = @gold == playbill.numbers.size

  <section class="curtain-call panel">
    <p class="eyebrow">"Curtain call"</p>
    <h2>
      if @is_complete {
        "A standing ovation! Every clue is answered."
      } else {
        "That’s the last number. Take a bow!"
      }
    </h2>
    <div class="stars">
      for number in playbill.numbers { <StarMark star={game.credits.star(number)}/> }
    </div>
    <p class="takings">
      "{@gold} gold and {game.credits.count(:silver)} silver, from {playbill.numbers.size} routines"
    </p>
    <div class="controls">
      <button class="primary" on.click={game.start_number(game.credits.next_number())}>
        if @is_complete { "From the top" } else { "Go back for gold" }
      </button>
      <button on.click={rehearsal.begin()}>"Tap out your own word"</button>
      <button on.click={dance_off.resume()}><Icon name={icons.trophy}/>"Dance-off"</button>
    </div>
  </section>
}
