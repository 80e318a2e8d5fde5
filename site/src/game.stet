// The routine that's being played, and the player's moves in it.
import ./board { Board }
import ./morse { Word }
import ./playbill { Number }
import ./routine { Routine }
import ./vocabulary

pub var known_words = vocabulary.load()
pub var board = Board(routine_for(playbill.numbers[0], @known_words))

pub live word = @board.routine.word
pub live number = playbill.find(@word.text())
pub live reading = @board.reading()
pub live verdict = @board.judge(@known_words)
pub live is_answer = @verdict is :answer(_)

fn routine_for(number: Number, known_words: [Word]) -> Routine {
  lead = Word.parse(number.word) else panic("a number's word has only letters")
  Routine.set(lead, known_words) else panic("every number has an answer")
}

pub fn start(routine: Routine) { @board = Board(routine) }

pub fn start_number(number: Number) { start(routine_for(number, @known_words)) }

pub fn start_next() {
  start_number(playbill.numbers[(@number?.position() else 0) % playbill.numbers.size])
}

pub fn cycle(gap: Int) { @board.cycle(gap) }

pub fn take_back() { @board.remove_last_break() }

pub fn clear() { @board.clear() }
