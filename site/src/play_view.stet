// The panel in which the player answers a routine.
import icons { Icon }

import ./book_view { Book }
import ./chart_view { Chart }
import ./game
import ./gaps_view { Gaps }
import ./links
import ./morse { Letter }
import ./playbill
import ./star_view { StarMark }
import ./wording

pub view Play() {
  <section class="play panel" aria-label="Your answer">
    <header><Heading/><Found/></header>
    <div class="floor">
      <button class="dance lead" aria-label="Watch Ruby dance" on.click={game.dance_lead()}>
        <Icon name={icons.play}/>"Ruby"
      </button>
      <div class="track"><Gaps key={game.word.text()}/></div>
      <button class="dance partner" aria-label="Dance your breaks" on.click={game.dance_own()}>
        <Icon name={icons.play}/>"You"
      </button>
    </div>
    <p class="verdict" class.is-answer={game.is_answer} role="status">{status_line()}</p>
    <Controls/>
  </section>
  <aside class="aids panel">
    <Chart
      usable={Letter.all.filter(letter => game.board.fits_letter(letter))}
      caption="The lit letters fit the next steps"
      on.pick={game.spell(value)}
    />
    <Book/>
  </aside>
}

// Typing spells from anywhere on the page. It moves the focus to the routine, so that Space and
// Enter go on to work there, and don't press whichever button was used last.
pub fn press_key(event: KeyEvent) {
  if Letter.parse(event.key) is some(letter) {
    game.spell(letter)
  } else if event.key == "Backspace" {
    game.take_back()
  } else {
    return
  }

  event.prevent_default()
  Window.focus("rhythm")
}

view Heading() {
  <hgroup>
    if game.number is some(number) {
      <p class="eyebrow">
        "{number.act.label} · No. {number.position()} of {playbill.numbers.size}"
      </p>
      <h2>"{number.clue} " <span class="lengths">"({number.lengths()})"</span></h2>
    } else {
      <p class="eyebrow">"Your own word"</p>
      <h2>
        "What else is hiding in {game.word.text()}? "
        <button class="small" on.click={links.copy_link()}>
          <Icon name={icons.link}/>"Copy link"
        </button>
      </h2>
    }
  </hgroup>
}

view Found() {
  live total = game.board.routine.answers.size

  <div class="found">
    <p class="eyebrow">
      if game.number is some(number) { <StarMark star={game.credits.star(number)}/> }
      "Found {game.found.size} of {@total.with_commas()}"
    </p>
    <ul aria-label="Answers found">
      for answer in game.found.reversed() { <li>{answer}</li> }
    </ul>
  </div>
}

fn status_line() -> Text {
  if game.misfit is some(letter) { return wording.misfit_line(letter) }
  if game.taken_back is some(letter) { return wording.taken_back_line(letter) }
  if game.hint is some(hint) and not game.is_answer { return wording.hint_line(hint) }
  wording.verdict_line(game.verdict, game.clued)
}

view Controls() {
  <div class="controls">
    <button disabled={not game.has_hint} on.click={game.take_hint()}>
      <Icon name={icons.lightbulb}/>"Hint"
    </button>
    <button disabled={not game.board.can_take_back()} on.click={game.take_back()}>
      <Icon name={icons.delete}/>"Take back"
    </button>
    <button disabled={game.board.is_blank()} on.click={game.clear()}>
      <Icon name={icons.eraser}/>"Clear"
    </button>
    <div class="onward">
      if game.is_in_lights {
        <button on.click={game.put_in_lights()}><Icon name={icons.repeat}/>"Encore"</button>
      }
      // The second half of a double click would skip the duet that the first half began.
      <button
        class="primary"
        disabled={not game.is_answer}
        on.click={if event.click_count < 2 { game.go_on() }}
      >
        if game.is_in_lights {
          "Next routine"<Icon name={icons.arrow_right}/>
        } else {
          <Icon name={icons.sparkles}/>"Put it in lights"
        }
      </button>
    </div>
  </div>
}
