// The panel in which the player answers a routine.
import icons { Icon }

import ./attempt_view { Aids, Controls, Floor }
import ./game
import ./keyboard
import ./links
import ./playbill
import ./star_view { StarMark }
import ./wording

pub view Play() {
  <section class="play panel" aria-label="Your answer">
    <header><Heading/><Found/></header>
    <Floor attempt={game.attempt} verdict={verdict_line()} on.enter={game.go_on()}/>
    <Controls attempt={game.attempt} has_hint={game.has_hint} on.hint={game.take_hint()}>
      <Onward/>
    </Controls>
  </section>
  <Aids attempt={game.attempt} how_many={wording.how_many_words(game.limit)}/>
}

fn verdict_line() -> Text {
  if game.answer_count == 0 { return wording.no_short_answer_line(game.word) }
  wording.verdict_line(game.attempt.verdict, game.clued, limit: game.limit)
}

view Heading() {
  <hgroup>
    if game.number is some(number) {
      <p class="eyebrow">
        "{number.act.label} · No. {number.position()} of {playbill.numbers.size}"
      </p>
      <h2>"{number.clue} " <span class="lengths">"({number.lengths()})"</span></h2>
    } else {
      <p class="eyebrow">"Your own word"</p>
      <h2>
        "What else is hiding in {game.word.text()}? "
        <button class="small" on.click={links.copy_link()}>
          <Icon name={icons.link}/>"Copy link"
        </button>
      </h2>
    }
  </hgroup>
}

view Found() {
  <div class="found">
    <p class="eyebrow">
      if game.number is some(number) { <StarMark star={game.credits.star(number)}/> }
      "Found {game.found.size} of {game.answer_count.with_commas()}"
    </p>
    <LimitSwitch/>
    <ul aria-label="Answers found">
      for answer in game.found.reversed() { <li>{answer}</li> }
    </ul>
  </div>
}

// A label gives its switch the focus after the page has followed the click, so that's done again
// here. It waits for the change, which is lost if the focus moves during the click.
view LimitSwitch() {
  var was_clicked = false

  <label>
    <input
      type="checkbox"
      role="switch"
      checked={game.limit == :two_words}
      on.click={@was_clicked = event.click_count > 0}
      on.change={
        game.limit_to_two_words(checked)
        if @was_clicked { keyboard.focus_target_in_place() }
      }
    />
    {wording.limit_label}
  </label>
}

view Onward() {
  if game.attempt.is_in_lights {
    <button on.click={game.put_in_lights()}><Icon name={icons.repeat}/>"Encore"</button>
  }

  // The second half of a double click would skip the duet that the first half began.
  <button
    class="primary"
    disabled={not game.attempt.is_answer}
    on.click={if event.click_count < 2 { game.go_on() }}
  >
    if game.attempt.is_in_lights {
      "Next routine"<Icon name={icons.arrow_right}/>
    } else {
      <Icon name={icons.sparkles}/>"Put it in lights"
    }
  </button>
}
