// The dance that's under way, if there is one.
import storage

import ./reading { Reading }
import ./score { Dancer, Score, seconds_per_beat }
import ./soundtrack
import ./speakers { Speakers }

live muting = storage.slot("muted", false)
pub live is_muted = @muting.value

pub var playing: Score? = none
pub var beat = 0.0

// Most of the page follows whole steps, and needn't be drawn again on every frame.
pub live landed = @playing?.landed(@beat) else 0

// The reading that this dancer is going through, if it's a whole routine.
pub fn performed_by(dancer: Dancer) -> Reading? {
  score = try @playing
  if score.kind == :aside { none } else { score.reading_of(dancer) }
}

pub fn perform(score: Score) { perform_in_turn([score]) }

pub action perform_in_turn(scores: List<Score>) {
  restart if running

  for score in scores {
    @playing = score
    @beat = 0.0
    if not @is_muted { Speakers.play(soundtrack.cues(score)) }

    // Going by the clock, and not by counting frames, keeps a slow screen in time with the sound.
    start = await Window.next_frame()
    while @beat < F64(score.length()) {
      now = await Window.next_frame()
      @beat = (now - start) / 1000.0 / seconds_per_beat
    }
  }

  @playing = none
}

pub fn stop() {
  perform_in_turn.stop()
  @playing = none
  Speakers.hush()
}

pub fn toggle_sound() {
  @muting.set(not @is_muted)
  Speakers.hush()
}
