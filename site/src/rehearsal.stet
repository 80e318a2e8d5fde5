// The player's own word, before it's set as a routine. Ruby dances each step as it's given.
import ./game
import ./keyboard
import ./morse { Word }
import ./routine { Routine }
import ./tapping

pub live tapping = tapping.tapping(:ruby)

// This is none unless the word has another reading.
pub live proposal = routine_for(@tapping.word)

fn routine_for(tapped: Word?) -> Routine? { Routine.set(try tapped, game.book) }

pub fn begin() {
  game.visit(:rehearsal)
  keyboard.focus_target()
}

pub fn set_routine() {
  game.start(@proposal else return)
  @tapping.clear()
}
