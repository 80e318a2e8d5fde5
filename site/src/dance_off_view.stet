// The panels in which a dance-off is played.
import icons { Icon }

import ./attempt_view { Aids, Controls, Floor }
import ./contest { Outcome, Pair }
import ./dance_off
import ./keyboard
import ./rhythm_view { Rhythm }
import ./scorecard_view { Rules, Scorecard, Standing }
import ./tapping_view { Alphabet, Pads, TakeBack }
import ./trading
import ./wording

pub view DanceOff() {
  match dance_off.stage {
    :leading => <Leading/>
    :answering => <Answering/>
    :settled => if dance_off.latest is some(pair) { <Settled pair={pair}/> }
    :finished => if dance_off.outcome is some(outcome) { <Finish outcome={outcome}/> }
  }
  <Scorecard/>
  <Rules/>
}

pub fn press_key(event: KeyEvent) {
  match dance_off.stage {
    :leading => tapping_view.press_key(dance_off.lead, event)
    :answering => attempt_view.press_key(dance_off.answer, event)
    :settled | :finished => {}
  }
}

view Round(heading: Str, children: view()) {
  <section class="round panel" aria-label="Dance-off">
    if dance_off.was_dropped {
      <p class="dropped" role="alert">
        "Your saved dance-off broke the rules, so it was dropped. Here’s a new one."
      </p>
    }
    <header>
      <Standing/>
      <h2>{heading}</h2>
    </header>
    children()
  </section>
}

view Leading() {
  <Round heading={wording.lead_heading(dance_off.latest?.answer, dance_off.needed_letter)}>
    <Pads tapping={dance_off.lead} on.enter={dance_off.play_lead()}/>
    <p class="verdict" class.is-answer={dance_off.can_lead} role="status">
      {wording.lead_line(dance_off.lead.word, dance_off.refusal)}
    </p>
    <div class="controls">
      <button disabled={dance_off.can_lead} on.click={dance_off.suggest()}>
        <Icon name={icons.lightbulb}/>"Suggest"
      </button>
      <TakeBack tapping={dance_off.lead}/>
      <div class="onward">
        <button class="primary" disabled={not dance_off.can_lead} on.click={dance_off.play_lead()}>
          <Icon name={icons.footprints}/>"Play my lead"
        </button>
      </div>
    </div>
  </Round>
  <Alphabet tapping={dance_off.lead}/>
}

view Answering() {
  <Round heading="Ruby leads {dance_off.answer.word.text()}. Answer with one word.">
    <Floor
      attempt={dance_off.answer}
      verdict={wording.reply_line(
        dance_off.answer.verdict,
        dance_off.answer.reading.text(),
        dance_off.contest.played,
      )}
      on.enter={dance_off.put_in_lights()}
    />
    <Controls
      attempt={dance_off.answer}
      has_hint={not dance_off.answer.is_answer}
      on.hint={dance_off.take_hint()}
    >
      <button
        class="primary"
        disabled={not dance_off.answer.is_answer}
        on.click={dance_off.put_in_lights()}
      >
        <Icon name={icons.sparkles}/>"Put it in lights"
      </button>
    </Controls>
  </Round>
  <Aids attempt={dance_off.answer} how_many="just one"/>
}

view Settled(pair: Pair) {
  live moved = trading.moved_gaps(pair.lead, pair.answer)

  <Round heading={wording.settled_heading(pair)}>
    if dance_off.readings() is some((ruby, player)) {
      <div class="track">
        <Rhythm
          ruby={copy ruby}
          player={copy player}
          id={keyboard.target_id}
          aria-label="Both words"
          tabindex="-1"
          on.keydown={keyboard.press_on_steps(event, () => {}, () => dance_off.go_on())}
        >
          for gap in @moved {
            <span
              class="moved"
              class.ruby={ruby.pauses[gap] != :no_break}
              class.player={player.pauses[gap] != :no_break}
              style.grid-column-start={2 * gap + 2}
              role="img"
              aria-label={wording.moved_label(gap, ruby.pauses[gap] != :no_break)}
            >
              "+1"
            </span>
          }
        </Rhythm>
      </div>
    }
    <p class="verdict" role="status">{wording.settled_line(pair, @moved)}</p>
    if dance_off.outcome is some(outcome) { <Result outcome={outcome}/> }
    <div class="controls">
      <div class="onward">
        <button on.click={dance_off.dance_duet()}><Icon name={icons.repeat}/>"Encore"</button>
        <button class="primary" on.click={dance_off.go_on()}>
          if dance_off.outcome is none { "Next round" } else { "Take a bow" }
          <Icon name={icons.arrow_right}/>
        </button>
      </div>
    </div>
  </Round>
}

view Result(outcome: Outcome) {
  <p class="result {outcome.name}" role="status">
    {wording.result_line(outcome, dance_off.contest.player_total(), dance_off.contest.ruby_total())}
  </p>
}

// The result is the key target, so that a spare Enter can't start over, and Space doesn't scroll.
view Finish(outcome: Outcome) {
  <Round heading="That’s the dance-off.">
    <div
      class="finish {outcome.name}"
      id={keyboard.target_id}
      tabindex="-1"
      on.keydown.space.prevent={}
    >
      <Icon name={if outcome == :tie { icons.handshake } else { icons.trophy }}/>
      <Result outcome={outcome}/>
      <p>{wording.record_line(dance_off.record)}</p>
    </div>
    <div class="controls">
      <div class="onward">
        <button on.click={dance_off.dance_finish()}><Icon name={icons.repeat}/>"Encore"</button>
        <button class="primary" on.click={dance_off.start_over()}>"Dance again"</button>
      </div>
    </div>
  </Round>
}
