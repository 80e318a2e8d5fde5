// The stage is a stack of drawings, so that what moves doesn't repaint what stands still.
import ./game
import ./marquee_view { Glow, Marquee, Sign }
import ./street_view { Street }

pub view Stage() {
  live top = game.word.text()
  live bottom = if game.board.is_blank() { "" } else { game.reading.text() }

  <div class="stage" role="img" aria-label="A theater marquee over a wet sidewalk">
    <Layer><Street/></Layer>
    <Layer>
      <Marquee
        top={signs(@top, :lit)}
        bottom={signs(@bottom, if game.is_answer { :lit } else { :dim })}
        is_celebrating={game.is_answer}
      />
    </Layer>
    <div class="rain far"></div>
    <div class="rain near"></div>
  </div>
}

fn signs(text: Str, glow: Glow) -> List<Sign> {
  text.bytes.map(byte => Sign { char: Char(byte), glow })
}

// The drawing is far wider than any window, so the stage's height sets its scale.
view Layer(children: view()) {
  <svg viewBox="-1600 0 3200 520" preserveAspectRatio="xMidYMid slice">children()</svg>
}
