// What must hold of every dance-off, and the lemmas behind it.
part of contest

// Whether each of these words could open a dance-off, and no two have the same steps.
spec fn are_spares(spares: [Word], book: [Word]) -> Bool {
  (every spare in spares { trading.is_fresh(spare, [], book) }) and every later in 0..spares.size {
    every earlier in 0..later { spares[earlier].steps != spares[later].steps }
  }
}

// Whoever's turn it is has an allowed move, if the book has a pair of words for each of six runs of
// steps. After a settled round, that's whoever leads next.
pub proof fn there_is_always_a_move(contest: Contest, spares: [Word]) {
  require spares.size == 6 and are_spares(spares, contest.book)
  claim if contest.stage() == :answering {
    any word in contest.book { contest.allows_answer(word) }
  } else {
    contest.played.size == 12
      or any word in contest.book { may_lead(word, contest.played, contest.book) }
  }

  played = contest.played
  if played.size % 2 == 0 and played.size < 12 {
    a_round_spends_one(spares, played, contest.book)

    // Fewer than six rounds have been played, so some spare's words are all still there.
    prove any spare in spares { trading.is_fresh(spare, played, contest.book) }
  }
}

spec fn is_unspent(spare: Word, played: [Word]) -> Bool {
  every word in played { word.steps != spare.steps }
}

// A round's two words have the same steps, so it uses up at most one of the spares.
proof fn a_round_spends_one(spares: [Word], played: [Word], book: [Word]) {
  require are_spares(spares, book) and played.size % 2 == 0
  require every at in 0..played.size {
    if at % 2 == 1 { played[at].steps == played[at - 1].steps }
  }

  claim spares.count(spare => is_unspent(spare, played)) >= spares.size - played.size / 2
  decreases played.size

  if played.size > 0 {
    before = played[..played.size - 2]
    steps = played[played.size - 1].steps
    a_round_spends_one(spares, before, book)
    prove every spare in spares {
      is_unspent(spare, played) == (is_unspent(spare, before) and spare.steps != steps)
    }

    if spares.find_where(spare => spare.steps == steps) is some(at) {
      count_differs_at(
        spares,
        at,
        spare => is_unspent(spare, played),
        spare => is_unspent(spare, before),
      )
    } else {
      count_same(spares, spare => is_unspent(spare, played), spare => is_unspent(spare, before))
    }
  }
}

// On a dance-off's board, `hints.after_every_hint` ends at a word that can be played, and keeps the
// breaks whenever such a word has them. The page never calls that. A hint that the player pays for
// comes from `Contest.take_hint`, and that those reach an answer is only tested, in referee.tests.
pub proof fn hints_lead_to_an_allowed_word(contest: Contest, board: Board) {
  require contest.routine() == some(board.routine)
  claim if hints.after_every_hint(board, "", []) returns end {
    (any word in contest.book {
      contest.allows_answer(word) and end.pauses == word_pauses(word)
    }) and if contest.can_finish(board.pauses) { hints.keeps(end.pauses, board.pauses) }
  }

  answers_are_allowed_words(contest, board.routine)
}

proof fn answers_are_allowed_words(contest: Contest, routine: Routine) {
  require contest.routine() == some(routine)
  claim every phrase in routine.answers {
    phrase.size == 1
      and contest.allows_answer(phrase[0])
      and breaks_of(phrase) == word_pauses(phrase[0])
  }

  claim every word in contest.book {
    if contest.allows_answer(word) {
      routine.answers.has([word]) and breaks_of([word]) == word_pauses(word)
    }
  }
}

// A word that has all of the steps leaves none for a second.
proof fn is_one_word(phrase: [Word], lead: Word) {
  require steps_of(phrase) == lead.steps and every word in phrase { word.steps == lead.steps }
  claim phrase.size == 1
}
