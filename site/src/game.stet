// The routine that's being played, and the player's moves in it.
import storage

import ./board { Board }
import ./hints { Hint }
import ./links
import ./morse { Letter, Word }
import ./playbill { Number }
import ./progress { Credits, Progress }
import ./reading { Reading }
import ./routine { Routine }
import ./score { Score }
import ./show
import ./vocabulary

pub type Screen = lobby | routine | rehearsal | curtain_call

pub var screen = Screen.lobby

pub var known_words = vocabulary.load()

live saved = storage.slot("progress", Progress {})
pub live credits = @saved.value.credits(@known_words)

pub var board = Board(first_routine(@credits, @known_words))

// The boards that the player has walked away from, each under its routine's word.
var set_aside = Map<Text, Board>()

// Whether the answer on the board has been danced as a duet.
pub var is_in_lights = false

// The hint that made the latest move, if one did.
pub var hint: Hint? = none

// A letter that was typed, and that the next steps don't spell.
pub var misfit: Letter? = none

// The routine's last letter, if it has just been taken back. No break shows that it has gone.
pub var taken_back: Letter? = none

pub live word = @board.routine.word
pub live number = playbill.find(@word.text())
pub live clued = @number?.answer
pub live lead_reading = Reading.of([@word])
pub live reading = @board.reading()
pub live verdict = @board.judge(@known_words)
pub live is_answer = @verdict is :answer(_)
pub live found = @credits.answers_to(@word.text())
pub live has_hint = hints.has_hint(@board, @clued else "", @found)

// Only an answer is ever in lights.
tested claim if @is_in_lights { @is_answer }

fn first_routine(so_far: Credits, known_words: [Word]) -> Routine {
  if links.linked_word() is some(linked) and Routine.set(linked, known_words) is some(routine) {
    return routine
  }

  routine_for(so_far.next_number(), known_words)
}

fn routine_for(number: Number, known_words: [Word]) -> Routine {
  lead = Word.parse(number.word) else panic("a number's word has only letters")
  Routine.set(lead, known_words) else panic("every number has an answer")
}

// A routine is taken up where it was left, unless its answer was in lights, and so is saved.
pub fn start(routine: Routine) {
  if not @is_in_lights { @set_aside[@word.text()] = @board }
  @board = @set_aside.swap_remove(routine.word.text()) else Board(routine)
  after_move()
  if @number is none { links.link_to(@word) } else { links.unlink() }
  resume()
}

pub fn start_number(number: Number) { start(routine_for(number, @known_words)) }

// Goes back to the board as it was left.
pub fn resume() {
  @screen = :routine
  dance_lead()
  Window.focus("rhythm")
}

pub fn visit(place: Screen) {
  @screen = place
  show.stop()
}

fn start_next() {
  position = @number?.position() else return start_number(@credits.next_number())
  if playbill.numbers.get(position) is some(next) {
    start_number(next)
  } else {
    visit(:curtain_call)
  }
}

pub fn cycle(gap: Int) {
  @board.cycle(gap)
  after_move()
  if @board.pauses[gap] == :letter_break { dance_letter_ending(gap + 1) }
}

// Returns the gap in which the break ends up.
pub fn slide(from: Int, to: Int) -> Int {
  reached = @board.slide(from, to)
  if reached != from { after_move() }
  reached
}

pub fn spell(letter: Letter) {
  if not @board.spell(letter) {
    @misfit = letter
    return
  }

  after_move()
  show.perform(Score.aside(:partner, letter.steps))
}

pub fn place_word(placed: Word) {
  @board.place_word(placed)
  after_move()
}

pub fn end_word() {
  if @board.end_word() { after_move() } else { @misfit = none }
}

pub fn take_back() {
  letter = @board.take_back()
  after_move()
  @taken_back = letter
}

pub fn clear() {
  @board.clear()
  after_move()
}

pub fn take_hint() {
  taken = hints.take_hint(edit @board, @clued else "", @found) else return
  after_move()
  @hint = taken
  if taken.now != :no_break { dance_letter_ending(taken.gap + 1) }
}

// Whatever was being danced or shown was for the breaks as they were.
fn after_move() {
  @is_in_lights = false
  @hint = none
  @misfit = none
  @taken_back = none
  show.stop()
}

fn dance_letter_ending(end: Int) {
  group = @reading.groups().first_where(group => group.end() == end) else return
  if group.letter() is not none { show.perform(Score.aside(:partner, group.steps)) }
}

// The player has gone on from any letter that didn't fit or was taken back, so the verdict is shown
// again.
fn dance(score: Score) {
  @misfit = none
  @taken_back = none
  show.perform(score)
}

pub fn dance_lead() { dance(Score.alone(:solo, :lead, @lead_reading)) }

pub fn dance_own() {
  dance(Score.alone(if @is_answer { :solo } else { :flop }, :partner, @reading))
}

pub fn put_in_lights() {
  if not @is_answer { return }
  (lead, answer) = (@word.text(), @reading.text())
  @saved.change(it => it.record(lead, answer))
  @is_in_lights = true
  dance(Score.duet(@lead_reading, @reading))
}

pub fn go_on() {
  if @is_in_lights { start_next() } else { put_in_lights() }
}
