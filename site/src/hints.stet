// A hint changes one gap, to bring the board closer to an answer.
import ./board { Board }
import ./morse { Pause }
import ./phrases { Phrase, pauses_of, text_of }

pub data Hint { gap: Int, was: Pause, now: Pause }

// Whether every break is still in its place. A letter break may have grown into a word break, since
// that still ends the letter.
spec fn keeps(later: [Pause], earlier: [Pause]) -> Bool {
  later.size == earlier.size and every gap in 0..earlier.size {
    (if earlier[gap] == :letter_break { later[gap] != :no_break })
      and (if earlier[gap] == :word_break { later[gap] == :word_break })
  }
}

spec fn can_be_finished(board: Board) -> Bool {
  any answer in board.routine.answers { keeps(pauses_of(answer), board.pauses) }
}

// `clued` is the answer that the clue describes, and `found` has those that the player has given.
// They only choose among the answers that suit the player's breaks equally well.
pub fn take_hint(edit board: Board, clued: Str, found: [Text]) -> Hint? {
  // Hints keep the player's breaks whenever a solution can, and never lead to a dead end.
  claim if can_be_finished(old board) {
    keeps(board.pauses, old board.pauses) and can_be_finished(board)
  }

  // There's a hint unless the board is an answer, and it changes just the gap that it names.
  claim result is not none or (old board).answer() is not none
  claim if result is some(hint) {
    hint.was != hint.now
      and (old board).pauses.get(hint.gap) == hint.was
      and board.pauses.get(hint.gap) == hint.now
  }

  claim every gap in 0..board.pauses.size {
    result?.gap == gap or board.pauses[gap] == (old board).pauses[gap]
  }

  claim board.routine == old board.routine

  goal = pauses_of(nearest_answer(board, clued, found))
  if goal == board.pauses { return none }
  gap = gap_to_change(board.pauses, goal)
  hint = Hint { gap, was: board.pauses[gap], now: goal[gap] }
  board.set_pause(gap, hint.now)
  hint
}

// One answer can lie on the way to a better one, as SEW does to SEAT, so hints may go on past it.
pub fn has_hint(board: Board, clued: Str, found: [Text]) -> Bool {
  pauses_of(nearest_answer(board, clued, found)) != board.pauses
}

fn nearest_answer(board: Board, clued: Str, found: [Text]) -> Phrase {
  claim board.routine.answers.has(result)
  claim every answer in board.routine.answers {
    lost_breaks(board.pauses, pauses_of(result)) <= lost_breaks(board.pauses, pauses_of(answer))
  }

  nearest: read Phrase? = board.routine.answers.min_by(answer => {
    (goal, text) = (pauses_of(answer), text_of(answer))
    (
      lost_breaks(board.pauses, goal),
      found.has(text),
      text != clued,
      answer.size,
      goal != board.pauses,
    )
  })

  nearest else panic("a routine has an answer")
}

fn lost_breaks(pauses: [Pause], goal: [Pause]) -> Int {
  require goal.size == pauses.size
  claim result >= 0 and (result == 0) == keeps(goal, pauses)

  var lost = 0
  for gap, pause in pauses {
    if Int(goal[gap]) < Int(pause) { lost += 1 }
  }

  lost
}

// A break that's in the way goes before any is added.
fn gap_to_change(pauses: [Pause], goal: [Pause]) -> Int {
  require goal.size == pauses.size and goal != pauses
  claim 0 <= result < pauses.size and goal[result] != pauses[result]

  for gap, pause in pauses {
    if Int(goal[gap]) < Int(pause) { return gap }
  }

  pauses.common_prefix(goal).size
}
