// A word that's being tapped out. Its dancer dances each step as it's given.
import ./draft { Draft }
import ./morse { Letter, Step, Word }
import ./reading { Reading }
import ./score { Dancer, Score }
import ./show

pub helper tapping(whose: Dancer) {
  pub var draft = Draft()

  pub live dancer = whose
  pub live word = @draft.word()
  pub live reading = Reading.of(if @word is some(word) { [word] } else { [] })

  pub fn tap(step: Step) {
    if @draft.tap(step) { show.perform(Score.aside(whose, [step])) }
  }

  pub fn add(letter: Letter) {
    if @draft.add(letter) { show.perform(Score.aside(whose, letter.steps)) }
  }

  pub fn pause() { @draft.pause() }

  pub fn erase() { @draft.erase() }

  pub fn clear() { @draft = Draft() }

  pub fn fill(whole: Word) {
    clear()
    for letter in whole.letters {
      if not @draft.add(letter) { panic("no word in the book is too long to tap out") }
    }
  }
}
