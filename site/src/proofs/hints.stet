// How a change to one gap changes the counts of lost and removed breaks.
part of hints

proof fn no_losses(later: [Pause], earlier: [Pause]) {
  require later.size == earlier.size
  claim (losses(later, earlier) == 0) == keeps(later, earlier)
  claim (removals(later, earlier) == 0) == keeps_places(later, earlier)
}

proof fn change_earlier(later: [Pause], earlier: [Pause], gap: Int, now: Pause) {
  require later.size == earlier.size and 0 <= gap < earlier.size
  claim losses(later, earlier.with_item_at(gap, now))
    == losses(later, earlier) - Int(loses(later[gap], earlier[gap])) + Int(loses(later[gap], now))
  claim removals(later, earlier.with_item_at(gap, now))
    == removals(later, earlier)
      - Int(removes(later[gap], earlier[gap]))
      + Int(removes(later[gap], now))

  changed = earlier.with_item_at(gap, now)
  count_differs_at(
    range_list(0, earlier.size),
    gap,
    at => removes(later[at], earlier[at]),
    at => removes(later[at], changed[at]),
  )
}

// Copying a gap from the nearest answer saves it as much as it can save any other answer, so it's
// still the nearest.
proof fn one_step_nearer(answers: [Phrase], nearest: Phrase, pauses: [Pause], gap: Int) {
  require every answer in answers { breaks_of(answer).size == pauses.size }
  require answers.has(nearest) and 0 <= gap < pauses.size
  require cost(breaks_of(nearest), pauses) == least_cost(answers, pauses)
  claim least_cost(answers, pauses.with_item_at(gap, breaks_of(nearest)[gap]))
    == (
      least_cost(answers, pauses).0 - Int(removes(breaks_of(nearest)[gap], pauses[gap])),
      least_cost(answers, pauses).1 - Int(loses(breaks_of(nearest)[gap], pauses[gap])),
    )

  now = breaks_of(nearest)[gap]
  change_earlier(breaks_of(nearest), pauses, gap, now)
  prove every answer in answers {
    removals(breaks_of(answer), pauses.with_item_at(gap, now))
        >= removals(breaks_of(answer), pauses) - Int(removes(now, pauses[gap]))
      and losses(breaks_of(answer), pauses.with_item_at(gap, now))
        >= losses(breaks_of(answer), pauses) - Int(loses(now, pauses[gap]))
  } by {
    change_earlier(breaks_of(answer), pauses, gap, now)
  }
}

proof fn change_later(later: [Pause], earlier: [Pause], gap: Int, now: Pause) {
  require later.size == earlier.size and 0 <= gap < later.size
  claim losses(later.with_item_at(gap, now), earlier)
    <= losses(later, earlier) + Int(loses(now, later[gap]))
  claim removals(later.with_item_at(gap, now), earlier)
    <= removals(later, earlier) + Int(removes(now, later[gap]))

  changed = later.with_item_at(gap, now)
  count_differs_at(
    range_list(0, earlier.size),
    gap,
    at => removes(later[at], earlier[at]),
    at => removes(changed[at], earlier[at]),
  )
}

// Once no break is in the way, each hint uses up some of this.
spec fn room_to_grow(pauses: [Pause]) -> Int {
  claim result >= 0

  pauses.sum(pause => Int(Pause.word_break) - Int(pause))
}
