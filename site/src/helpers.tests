import ./board { Board }
import ./morse { Pause, Step, Word }
import ./reading { Reading }
import ./routine { Routine }

pub fn word(text: Str) -> Word { Word.parse(text) else panic("{text} isn't a word") }

pub fn words(text: Str) -> List<Word> { text.words().list().map(part => word(part)) }

pub fn routine_for(text: Str, book: [Word]) -> Routine {
  Routine.set(word(text), book) else panic("{text} has no answer")
}

// STEP is ...-..--. and has five answers in these: EEL ME, I RAN, IRE ME, IRATE and STUN.
pub fn few_words() -> List<Word> { words("a an eel i irate ire me ran step stun tee") }

// Makes a board for STEP from a sketch such as "../-..-|-.", where a bar is a letter break and a
// slash is a word break.
pub fn step_board(sketch: Str) -> Board {
  var board = Board(routine_for("step", few_words()))
  var gap = -1
  for char in sketch.chars {
    match char {
      '|' => board.cycle(gap)
      '/' => for _ in 0..2 { board.cycle(gap) }
      else => gap += 1
    }
  }

  board
}

// Makes the board for STEP whose eight gaps are the digits of `number` in base 3.
pub fn numbered_board(number: Int) -> Board {
  var board = step_board("")
  for gap in 0..board.gap_count() {
    for _ in 0..number / 3.pow(gap) % 3 { board.cycle(gap) }
  }

  board
}

pub const board_count = 6561

pub fn sketch_of(board: Board) -> Text {
  var sketch = ""
  for at, step in board.routine.word.steps {
    sketch.add(step.symbol)
    if at == board.gap_count() { break }
    sketch.add(["", "|", "/"][Int(board.pauses[at])])
  }

  sketch
}

// One step of a duet, and the pause that each dancer makes after it.
pub data DuetStep { step: Step, ruby: Pause, player: Pause }

// Ruby's reading and the player's.
pub fn readings_of_duet(duet: [DuetStep]) -> (Reading, Reading) {
  steps = duet.map(it => it.step)
  (
    Reading { steps, pauses: duet.map(it => it.ruby) },
    Reading { steps, pauses: duet.map(it => it.player) },
  )
}
