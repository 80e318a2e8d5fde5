// A hint changes one gap, to bring the board closer to an answer.
import ./board { Board }
import ./morse { Pause }
import ./phrases { Phrase, breaks_of, pauses_of, text_of }
import ./routine { Limit }

part proofs/hints

pub data Hint { gap: Int, was: Pause, now: Pause }

// Whether every break is still in its place. A letter break may have grown into a word break, since
// that still ends the letter.
pub spec fn keeps(later: [Pause], earlier: [Pause]) -> Bool {
  later.size == earlier.size and every gap in 0..earlier.size {
    (if earlier[gap] == :letter_break { later[gap] != :no_break })
      and (if earlier[gap] == :word_break { later[gap] == :word_break })
  }
}

// The answers that hints may head for.
spec fn goals(board: Board, limit: Limit) -> [Phrase] {
  claim if limit == :three_words { result == board.routine.answers }

  board.routine.answers.filter(answer => limit.allows(answer))
}

spec fn can_be_finished(board: Board, limit: Limit) -> Bool {
  any answer in goals(board, limit) { keeps(breaks_of(answer), board.pauses) }
}

// Whether each place that had a break still has one, of either kind.
spec fn keeps_places(later: [Pause], earlier: [Pause]) -> Bool {
  later.size == earlier.size and every gap in 0..earlier.size {
    if earlier[gap] != :no_break { later[gap] != :no_break }
  }
}

spec fn can_keep_places(board: Board, limit: Limit) -> Bool {
  any answer in goals(board, limit) { keeps_places(breaks_of(answer), board.pauses) }
}

spec fn loses(later: Pause, earlier: Pause) -> Bool {
  (earlier == :letter_break and later == :no_break)
    or (earlier == :word_break and later != :word_break)
}

// How many of the earlier breaks are gone, or have shrunk to letter breaks.
spec fn losses(later: [Pause], earlier: [Pause]) -> Int {
  range_list(0, min(later.size, earlier.size)).count(gap => loses(later[gap], earlier[gap]))
}

spec fn removes(later: Pause, earlier: Pause) -> Bool {
  earlier != :no_break and later == :no_break
}

// How many of the earlier breaks are gone altogether.
spec fn removals(later: [Pause], earlier: [Pause]) -> Int {
  range_list(0, min(later.size, earlier.size)).count(gap => removes(later[gap], earlier[gap]))
}

// Removing a break changes the player's letters, and shrinking one only takes out a space. So
// removals are compared first.
spec fn cost(later: [Pause], earlier: [Pause]) -> (Int, Int) {
  (removals(later, earlier), losses(later, earlier))
}

// The least that it costs these breaks to reach any of these answers.
spec fn least_cost(answers: [Phrase], pauses: [Pause]) -> (Int, Int) {
  claim result.0 >= 0 and result.1 >= 0
  claim every answer in answers { result <= cost(breaks_of(answer), pauses) }
  claim answers.is_empty() or any answer in answers { result == cost(breaks_of(answer), pauses) }

  last = answers.last() else return (0, 0)
  own = cost(breaks_of(last), pauses)
  if answers.size == 1 { return own }
  others = least_cost(answers[..answers.size - 1], pauses)
  if own <= others { own } else { others }
}

spec fn breaks_to_remove(board: Board, limit: Limit) -> Int {
  least_cost(goals(board, limit), board.pauses).0
}

// This counts those that only have to shrink too.
spec fn breaks_in_the_way(board: Board, limit: Limit) -> Int {
  least_cost(goals(board, limit), board.pauses).1
}

// `clued` is the answer that the clue describes, and `found` has those that the player has given.
// They only choose among the answers that suit the player's breaks equally well.
pub fn take_hint(
  edit board: Board,
  clued: Str,
  found: [Text],
  limit: Limit = :three_words,
) -> Hint? {
  // If the limit leaves no answer, there's nothing to hint at.
  spec has_goal = not goals(old board, limit).is_empty()
  claim has_goal or (limit == :two_words and result is none)

  // Hints keep the player's breaks whenever a solution can, and never lead to a dead end.
  claim if can_be_finished(old board, limit) {
    keeps(board.pauses, old board.pauses) and can_be_finished(board, limit)
  }

  // Even if a space has to go, no letters are run together while an answer has them apart.
  claim if can_keep_places(old board, limit) {
    keeps_places(board.pauses, old board.pauses) and can_keep_places(board, limit)
  }

  // If no answer has every break as it is, a hint adds nothing. It removes or shrinks one of those
  // that are in the way of the least costly answer.
  claim if has_goal and not can_be_finished(old board, limit) {
    result is some(hint) and loses(hint.now, hint.was)
  }

  claim breaks_in_the_way(board, limit) == max(breaks_in_the_way(old board, limit) - 1, 0)
  claim if result is some(hint) {
    loses(hint.now, hint.was) == (breaks_in_the_way(old board, limit) > 0)
      and breaks_to_remove(board, limit)
        == breaks_to_remove(old board, limit) - Int(removes(hint.now, hint.was))
  }

  // The Hint button is on just when pressing it does something.
  claim (result is not none) == has_hint(old board, clued, found, limit: limit)

  // There's a hint unless the board is an answer, and it changes just the gap that it names.
  claim if has_goal {
    result is not none or (old board).answer(limit: limit) is not none
  }

  claim if has_goal and result is none {
    any answer in goals(board, limit) { board.pauses == breaks_of(answer) }
  }

  claim if result is some(hint) {
    hint.was != hint.now
      and (old board).pauses.get(hint.gap) == hint.was
      and board.pauses.get(hint.gap) == hint.now
  }

  claim every gap in 0..board.pauses.size {
    result?.gap == gap or board.pauses[gap] == (old board).pauses[gap]
  }

  claim board.routine == old board.routine
  claim never panics

  nearest = try nearest_answer(board, clued, found, limit)
  goal = pauses_of(nearest)
  proof no_losses(goal, board.pauses)
  prove cost(goal, board.pauses) == least_cost(goals(board, limit), board.pauses)
  if goal == board.pauses { return none }
  gap = gap_to_change(board.pauses, goal)
  proof one_step_nearer(goals(board, limit), nearest, board.pauses, gap)
  hint = Hint { gap, was: board.pauses[gap], now: goal[gap] }
  board.set_pause(gap, hint.now)
  hint
}

// What comes of pressing Hint until it's off. The page never calls this, but it says what a whole
// run of hints does, where the claims above are about one.
pub fn after_every_hint(
  start: Board,
  clued: Str,
  found: [Text],
  limit: Limit = :three_words,
) -> Board {
  claim terminates
  claim never panics
  claim result.routine == start.routine
  spec has_goal = not goals(start, limit).is_empty()
  claim has_goal or (limit == :two_words and result.pauses == start.pauses)
  claim if has_goal { result.answer(limit: limit) is not none }
  claim if has_goal {
    any answer in goals(start, limit) { result.pauses == breaks_of(answer) }
  }

  claim if can_be_finished(start, limit) { keeps(result.pauses, start.pauses) }
  claim if can_keep_places(start, limit) { keeps_places(result.pauses, start.pauses) }
  claim every answer in goals(start, limit) {
    cost(result.pauses, start.pauses) <= cost(breaks_of(answer), start.pauses)
  }

  var board = copy start
  loop {
    // A break is lost only as one goes from those that were in the way.
    invariant losses(board.pauses, start.pauses) + breaks_in_the_way(board, limit)
      <= breaks_in_the_way(start, limit)
    invariant removals(board.pauses, start.pauses) + breaks_to_remove(board, limit)
      <= breaks_to_remove(start, limit)
    decreases (breaks_in_the_way(board, limit), room_to_grow(board.pauses))

    spec before = board.pauses
    hint = take_hint(edit board, clued, found, limit: limit) else break
    proof change_later(before, start.pauses, hint.gap, hint.now)
  }

  board
}

// One answer can lie on the way to a better one, as SEW does to SEAT, so hints may go on past it.
pub fn has_hint(board: Board, clued: Str, found: [Text], limit: Limit = :three_words) -> Bool {
  claim result or board.answer(limit: limit) is not none or goals(board, limit).is_empty()

  nearest = nearest_answer(board, clued, found, limit) else return false
  pauses_of(nearest) != board.pauses
}

fn nearest_answer(board: Board, clued: Str, found: [Text], limit: Limit) -> Phrase? {
  claim (result is none) == goals(board, limit).is_empty()
  claim if result is some(nearest) {
    goals(board, limit).has(nearest)
      and cost(breaks_of(nearest), board.pauses) == least_cost(goals(board, limit), board.pauses)
      and every answer in goals(board, limit) {
        lost_breaks(board.pauses, pauses_of(nearest))
          <= lost_breaks(board.pauses, pauses_of(answer))
      }
  }

  board.routine.answers_within(limit).min_by(answer => {
    (goal, text) = (pauses_of(answer), text_of(answer))
    (
      lost_breaks(board.pauses, goal),
      found.has(text),
      text != clued,
      answer.size,
      goal != board.pauses,
    )
  })
}

// How many breaks have to be removed, and how many have to be either removed or shrunk.
fn lost_breaks(pauses: [Pause], goal: [Pause]) -> (Int, Int) {
  require goal.size == pauses.size
  claim (result.1 == 0) == keeps(goal, pauses)
  claim result == cost(goal, pauses)

  var removed = 0, lost = 0
  for gap, pause in pauses {
    if Int(goal[gap]) >= Int(pause) { continue }
    lost += 1
    if goal[gap] == :no_break { removed += 1 }
  }

  (removed, lost)
}

// A break that's in the way goes before any is added.
fn gap_to_change(pauses: [Pause], goal: [Pause]) -> Int {
  require goal.size == pauses.size and goal != pauses
  claim 0 <= result < pauses.size and goal[result] != pauses[result]
  claim loses(goal[result], pauses[result]) == not keeps(goal, pauses)

  for gap, pause in pauses {
    if Int(goal[gap]) < Int(pause) { return gap }
  }

  pauses.common_prefix(goal).size
}
