// The stage is a stack of drawings, so that what moves doesn't repaint what stands still.
import ./dancers_view { Dancers }
import ./game
import ./marquee_view { Glow, Marquee, Sign }
import ./reading { Reading }
import ./score { Dancer }
import ./show
import ./street_view { Street }

pub view Stage() {
  <div
    class="stage"
    role="img"
    aria-label="Two tap dancers on a wet sidewalk, under a theater marquee"
  >
    <Layer><Street/></Layer>
    <Layer>
      <Marquee top={lead_line()} bottom={partner_line()} is_celebrating={game.is_in_lights}/>
    </Layer>
    <div class="rain far"></div>
    <Layer><Dancers/></Layer>
    <div class="rain near"></div>
  </div>
}

// The drawing is far wider than any window, so the stage's height sets its scale.
view Layer(children: view()) {
  <svg viewBox="-1600 0 3200 520" preserveAspectRatio="xMidYMid slice">children()</svg>
}

fn lead_line() -> List<Sign> { line(:lead, game.lead_reading, :lit) }

fn partner_line() -> List<Sign> {
  if game.board.is_blank() and not game.is_answer { return [] }
  line(:partner, game.reading, if game.is_in_lights { :lit } else { :dim })
}

// While its dancer performs, each letter lights up as its last step lands.
fn line(dancer: Dancer, reading: Reading, at_rest: Glow) -> List<Sign> {
  var signs = List<Sign>()
  for group in reading.groups() {
    glow: Glow = if not show.is_performing(dancer) {
      at_rest
    } else if group.end() <= show.landed {
      :lit
    } else {
      :dark
    }

    for char in group.text().chars { signs.push(Sign { char, glow }) }
    if group.ends_word and group.end() < reading.steps.size { signs.push(Sign { char: ' ', glow }) }
  }

  signs
}
