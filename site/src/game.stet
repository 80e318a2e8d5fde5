// The screen that's showing, and the show's routine that's being played.
import storage

import ./attempt
import ./board { Board }
import ./book { load_book }
import ./hints
import ./keyboard
import ./links
import ./morse { Word }
import ./playbill { Number }
import ./progress { Credits, Progress }
import ./routine { Limit, Routine }
import ./show

pub type Screen = lobby | routine | rehearsal | dance_off | curtain_call

pub var screen = Screen.lobby

pub var book = Frozen.of(load_book())

live saved = storage.slot("progress", Progress {})
pub live credits = @saved.value.credits(@book)

live limiting = storage.slot("two-words-at-most", false, on.outside_change: follow_limit())
pub live limit: Limit = if @limiting.value { :two_words } else { :three_words }

var opening = first_routine(@credits, @book)
pub live attempt = attempt.attempt(@opening, @book, limit: @limit)

// The boards that the player has walked away from, each under its routine's word.
var set_aside = Map<Text, Board>()

pub live word = @attempt.word
pub live number = playbill.find(@word.text())
pub live clued = @number?.answer
pub live found = @credits.answers_within(@word.text(), @limit)
pub live answer_count = @attempt.board.routine.answers_within(@limit).size
pub live has_hint = hints.has_hint(@attempt.board, @clued else "", @found, limit: @limit)

// Only an answer is ever in lights.
tested claim if @attempt.is_in_lights { @attempt.is_answer }

// While the switch is on, the marquee never has three words in lights.
tested claim if @limiting.value and @attempt.is_in_lights {
  @attempt.reading.text().words().list().size <= 2
}

fn first_routine(so_far: Credits, book: [Word]) -> Routine {
  if links.linked_word() is some(linked) and Routine.set(linked, book) is some(routine) {
    return routine
  }

  routine_for(so_far.next_number(), book)
}

fn routine_for(number: Number, book: [Word]) -> Routine {
  lead = Word.parse(number.word) else panic("a number's word has only letters")
  Routine.set(lead, book) else panic("every number has an answer")
}

// A routine is taken up where it was left, unless its answer was in lights, and so is saved.
pub fn start(routine: Routine) {
  if not @attempt.is_in_lights { @set_aside[@word.text()] = @attempt.board }
  @attempt.take_up(@set_aside.swap_remove(routine.word.text()) else Board(routine))
  if @number is none { links.link_to(@word) } else { links.unlink() }
  resume()
}

pub fn start_number(number: Number) { start(routine_for(number, @book)) }

// Goes back to the board as it was left.
pub fn resume() {
  @screen = :routine
  @attempt.dance_lead()
  keyboard.focus_target()
}

pub fn visit(place: Screen) {
  @screen = place
  show.stop()
}

fn start_next() {
  position = @number?.position() else return start_number(@credits.next_number())
  if playbill.numbers.get(position) is some(next) {
    start_number(next)
  } else {
    visit(:curtain_call)
  }
}

pub fn limit_to_two_words(is_on: Bool) {
  @limiting.set(is_on)
  follow_limit()
}

// Another tab may turn the switch while this one is dancing something else, which goes on.
fn follow_limit() {
  @attempt.follow_limit()
  is_dancing_board = @screen == :routine and show.performed_by(:player) is not none
  if is_dancing_board and @attempt.is_over_the_limit { show.stop() }
}

pub fn take_hint() {
  var hinted = copy @attempt.board
  taken = hints.take_hint(edit hinted, @clued else "", @found, limit: @limit) else return
  @attempt.follow_hint(hinted, taken)
}

pub fn put_in_lights() {
  if not @attempt.is_answer { return }
  (lead, answer) = (@word.text(), @attempt.reading.text())
  @saved.change(it => it.record(lead, answer))
  @attempt.put_in_lights()
}

pub fn go_on() {
  if @attempt.is_in_lights { start_next() } else { put_in_lights() }
}
