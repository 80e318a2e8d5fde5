// A phrase's own breaks spell it, and no other breaks do.
part of reading

proof fn letter_reads_back(letter: Letter, ending: Pause, steps: [Step], pauses: [Pause]) {
  require ending != :no_break and pauses.size == steps.size
  claim decoded(letter.steps + steps, letter_pauses(letter, ending) + pauses)
    == [capital(letter)]
      + spacing(ending == :word_break and steps.size > 0)
      + decoded(steps, pauses)

  prove symbol(letter.steps) == capital(letter)
}

proof fn letters_read_back(letters: [Letter], steps: [Step], pauses: [Pause]) {
  require pauses.size == steps.size
  claim letters.flat_map(letter => letter_pauses(letter, :letter_break)).size
    == letters.flat_map(letter => letter.steps.list()).size
  claim decoded(
    letters.flat_map(letter => letter.steps.list()) + steps,
    letters.flat_map(letter => letter_pauses(letter, :letter_break)) + pauses,
  ) == letters.map(capital) + decoded(steps, pauses)

  if letters.last() is some(last) {
    letter_reads_back(last, :letter_break, steps, pauses)
    letters_read_back(
      letters[..letters.size - 1],
      last.steps + steps,
      letter_pauses(last, :letter_break) + pauses,
    )
  }
}

proof fn word_reads_back(word: Word, steps: [Step], pauses: [Pause]) {
  require pauses.size == steps.size
  claim word_pauses(word).size == word.steps.size
  claim decoded(word.steps + steps, word_pauses(word) + pauses)
    == word.letters.map(capital) + spacing(steps.size > 0) + decoded(steps, pauses)

  last = word.letters[word.letters.size - 1]
  letter_reads_back(last, :word_break, steps, pauses)
  letters_read_back(
    word.letters[..word.letters.size - 1],
    last.steps + steps,
    letter_pauses(last, :word_break) + pauses,
  )
}

pub proof fn phrase_reads_back(phrase: [Word]) {
  claim breaks_of(phrase).size == steps_of(phrase).size
  claim decoded(steps_of(phrase), breaks_of(phrase)) == written(phrase)

  if phrase.size > 0 {
    rest = phrase[1..]
    phrase_reads_back(rest)
    phrases.written_from_the_front(phrase)
    prove steps_of(phrase) == phrase[0].steps + steps_of(rest)
    prove breaks_of(phrase) == word_pauses(phrase[0]) + breaks_of(rest)
    prove (steps_of(rest).size > 0) == (rest.size > 0)
    word_reads_back(phrase[0], steps_of(rest), breaks_of(rest))
  }
}

// Text with no question mark settles every step and every break.
proof fn text_settles_breaks(steps: [Step], one: [Pause], other_steps: [Step], other: [Pause]) {
  require is_closed(one) and one.size == steps.size
  require is_closed(other) and other.size == other_steps.size
  require decoded(steps, one) == decoded(other_steps, other) and not decoded(steps, one).has('?')
  claim steps == other_steps and one == other
  decreases steps.size

  if steps.size > 0 and other_steps.size > 0 {
    (end, other_end) = (first_group_size(one), first_group_size(other))

    // The texts begin with the same letter, and no two letters have the same steps.
    prove steps[..end] == other_steps[..other_end]
    (rest, other_rest) =
      (decoded(steps[end..], one[end..]), decoded(other_steps[end..], other[end..]))
    prove if end < steps.size { rest.size > 0 and rest[0] != ' ' } else { rest.size == 0 }
    prove if end < other_steps.size {
      other_rest.size > 0 and other_rest[0] != ' '
    } else {
      other_rest.size == 0
    }

    // What follows can't begin with a space, so a space here shows a word break.
    prove one[..end] == other[..end]
    text_settles_breaks(steps[end..], one[end..], other_steps[end..], other[end..])
  }
}

proof fn phrase_is_legible(phrase: [Word]) {
  claim is_closed(breaks_of(phrase)) and not written(phrase).has('?')

  if phrase.size > 0 { phrase_is_legible(phrase[1..]) }
}

pub proof fn only_its_own_breaks_spell(phrase: [Word], steps: [Step], pauses: [Pause]) {
  require is_closed(pauses) and pauses.size == steps.size
  claim (decoded(steps, pauses) == written(phrase))
    == (steps == steps_of(phrase) and pauses == breaks_of(phrase))

  phrase_reads_back(phrase)
  phrase_is_legible(phrase)
  if decoded(steps, pauses) == written(phrase) {
    text_settles_breaks(steps, pauses, steps_of(phrase), breaks_of(phrase))
  }
}
