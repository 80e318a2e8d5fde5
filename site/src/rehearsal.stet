// The player's own word, before it's set as a routine. Ruby dances each step as it's given.
import ./draft { Draft }
import ./game
import ./morse { Letter, Step }
import ./routine { Routine }
import ./score { Score }
import ./show

pub var draft = Draft()

// This is none unless the word has another reading.
pub live proposal = routine_for(@draft)

fn routine_for(tapped: Draft) -> Routine? { Routine.set(try tapped.word(), game.known_words) }

pub fn begin() {
  game.visit(:rehearsal)
  Window.focus("rhythm")
}

pub fn tap(step: Step) {
  if @draft.tap(step) { show.perform(Score.aside(:lead, [step])) }
}

pub fn add(letter: Letter) {
  if @draft.add(letter) { show.perform(Score.aside(:lead, letter.steps)) }
}

pub fn pause() { @draft.pause() }

pub fn erase() { @draft.erase() }

pub fn set_routine() {
  game.start(@proposal else return)
  @draft = Draft()
}
