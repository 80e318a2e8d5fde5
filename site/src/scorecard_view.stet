// A dance-off's scorecard, and its rules.
import fields
import icons { Icon }
import extra/data_table

import ./contest { Pair, round_count }
import ./dance_off
import ./game
import ./wording

data Row { round: Int, lead: Text, answer: Text, points: Int, is_led_by_player: Bool }
Row is fields.Fields

fn row_for(pair: Pair) -> Row {
  Row {
    round: pair.round,
    lead: pair.lead.text(),
    answer: pair.answer.text(),
    points: pair.points,
    is_led_by_player: pair.is_led_by_player(),
  }
}

pub view Standing() {
  <p class="eyebrow">"Round {dance_off.contest.round()} of {round_count}"</p>
  <p class="totals">
    <b class="player">"You {dance_off.contest.player_total()}"</b>
    " · "
    <b class="ruby">"Ruby {dance_off.contest.ruby_total()}"</b>
  </p>
}

pub view Scorecard() {
  live columns = [
    data_table.column("round", "No.", sortable: false),
    data_table.column("lead", "Lead", sortable: false),
    data_table.column("answer", "Answer", sortable: false),
    data_table.column("points", "Points", sortable: false, numeric: true),
  ]

  live table =
    data_table.table(dance_off.contest.pairs().map(row_for), row => "{row.round}", @columns)

  <section class="scorecard panel" aria-label="Scorecard">
    <header><h2 class="eyebrow">"Scorecard"</h2><Standing/></header>
    if dance_off.latest is none {
      <p class="no-pairs">"No words yet."</p>
    } else {
      <data_table.Table table={@table} label="Pairs played" cards={false}>
        view cell(row, field) {
          is_players = row.is_led_by_player == (field == "lead")
          match field {
            "round" => "{row.round}"
            "points" => <span class.player={is_players} class.ruby={not is_players}>
              "{if is_players { "You" } else { "Ruby" }} {row.points}"
            </span>
            else => <b class.player={is_players} class.ruby={not is_players}>
              {@table.cell_text(row, field)}
            </b>
          }
        }
      </data_table.Table>
    }
    <p class="help">
      <span>
        "Your help: {dance_off.contest.hints.with_noun("hint", "hints")}, "
        {dance_off.contest.suggestions.with_noun("suggestion", "suggestions")}
      </span>
      <span class="ruby">"Ruby {dance_off.contest.help()}"</span>
    </p>
    <p class="record">{wording.record_line(dance_off.record)}</p>
    <div class="controls">
      <button on.click={dance_off.start_over()}><Icon name={icons.rotate_ccw}/>"Start over"</button>
      <button on.click={game.resume()}>"Back to the show"</button>
    </div>
  </section>
}

pub view Rules() {
  <section class="rules panel" aria-labelledby="dance-off-rules">
    <h2 id="dance-off-rules" class="eyebrow">"How a dance-off works"</h2>
    <ul>
      <li>
        <b>"Take turns. "</b>
        "There are six rounds. You lead the odd ones, and Ruby the even. The other dancer answers "
        "with exactly the same steps. The higher total wins."
      </li>
      <li>
        <b>"One word, once. "</b>
        "Every lead and answer is one word from the word book that hasn’t been played. A lead must "
        "have an answer."
      </li>
      <li>
        <b>"Follow on. "</b>
        "A lead begins with the latest answer’s last letter. If no such lead is left, any letter "
        "will do."
      </li>
      <li>
        <b>"Move more, score more. "</b>
        "An answer scores one for each gap where just one of the two words has a break. Each Hint "
        "or Suggest gives Ruby one."
      </li>
    </ul>
  </section>
}
