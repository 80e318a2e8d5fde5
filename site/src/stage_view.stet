// The stage is a stack of drawings, so that what moves doesn't repaint what stands still.
import ./attempt { attempt }
import ./contest { Outcome }
import ./dance_off
import ./dancers_view { Dancers }
import ./game { Screen }
import ./marquee_view { Glow, Marquee, Sign }
import ./morse
import ./rehearsal
import ./score { Dancer }
import ./show
import ./street_view { Street }

pub view Stage() {
  <div
    class="stage"
    role="img"
    aria-label="Two tap dancers on a wet sidewalk, under a theater marquee"
  >
    <Layer><Street/></Layer>
    <Layer>
      <Marquee
        top={signs_for(:ruby)}
        bottom={signs_for(:player)}
        is_celebrating={is_celebrating()}
      />
    </Layer>
    <div class="rain far"></div>
    <Layer><Dancers/></Layer>
    <div class="rain near"></div>
  </div>
}

// The drawing is far wider than any window, so the stage's height sets its scale.
view Layer(children: view()) {
  <svg viewBox="-1600 0 3200 520" preserveAspectRatio="xMidYMid slice">children()</svg>
}

// While a dancer performs, each of their letters lights up as its last step lands.
fn signs_for(dancer: Dancer) -> List<Sign> {
  reading = show.performed_by(dancer) else return signs_at_rest(game.screen, dancer)
  var so_far = List<Sign>()
  for group in reading.groups() {
    space = if group.ends_word and group.end() < reading.steps.size { " " } else { "" }
    so_far.append(
      signs(group.text() + space, if group.end() <= show.landed { :lit } else { :dark })
    )
  }

  so_far
}

table signs_at_rest(screen: Screen, dancer: Dancer) -> List<Sign> {
  :lobby        | :ruby   => signs("SAME STEPS", :lit)
  :lobby        | :player => signs("DIFFERENT WORD", :lit)
  :routine      | :ruby   => signs(game.word.text(), :lit)
  :routine      | :player => attempt_signs(game.attempt)
  :rehearsal    | :ruby   => signs(morse.spell(rehearsal.tapping.draft.letters), :lit)
  :rehearsal    | :player => []
  :dance_off    | _       => dance_off_signs(dancer)
  :curtain_call | :ruby   => signs("THANK YOU", :lit)
  :curtain_call | :player => signs("GOOD NIGHT", :lit)
}

fn dance_off_signs(dancer: Dancer) -> List<Sign> {
  match (dance_off.stage, dancer) {
    (:leading, :ruby) => signs("YOUR LEAD", :lit)
    (:leading, :player) => signs(morse.spell(dance_off.lead.draft.letters), :dim)
    (:answering, :ruby) => signs(dance_off.answer.word.text(), :lit)
    (:answering, :player) => attempt_signs(dance_off.answer)
    (:settled, _) => settled_signs(dancer)
    (:finished, _) => signs(finish_words(dance_off.outcome else return [], dancer), :lit)
  }
}

table finish_words(outcome: Outcome, dancer: Dancer) -> Str {
  :win  | :ruby   => "BRAVO"
  :win  | :player => "YOU WIN"
  :loss | :ruby   => "RUBY WINS"
  :loss | :player => "GOOD SHOW"
  :tie  | :ruby   => "IT IS"
  :tie  | :player => "A TIE"
}

fn settled_signs(dancer: Dancer) -> List<Sign> {
  pair = dance_off.latest else return []
  if dancer == :player { return signs(pair.players_word().text(), :lit) }

  // While the player dances a lead alone, Ruby has yet to answer it.
  if show.performed_by(:player) is none { signs(pair.rubys_word().text(), :lit) } else { [] }
}

fn attempt_signs(attempt: attempt) -> List<Sign> {
  if attempt.board.is_blank() and not attempt.is_answer { return [] }
  signs(attempt.reading.text(), if attempt.is_in_lights { :lit } else { :dim })
}

fn signs(text: Str, glow: Glow) -> List<Sign> {
  text.bytes.map(byte => Sign { char: Char(byte), glow })
}

fn is_celebrating() -> Bool {
  show.playing?.kind == :duet
    or game.screen == :curtain_call
    or (game.screen == :routine and game.attempt.is_in_lights)
    or (game.screen == :dance_off and dance_off.stage is :settled | :finished)
}
