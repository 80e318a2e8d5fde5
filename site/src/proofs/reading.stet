// A phrase's own breaks spell it, and no other breaks do.
part of reading

proof fn letter_reads_back(letter: Letter, ending: Pause, steps: [Step], pauses: [Pause]) {
  require ending != :no_break and pauses.size == steps.size
  claim decoded(letter.steps + steps, letter_pauses(letter, ending) + pauses)
    == [capital(letter)]
      + spacing(ending == :word_break and steps.size > 0)
      + decoded(steps, pauses)

  prove (letter_pauses(letter, ending) + pauses)[letter.steps.size - 1] == ending
  prove first_group_size(letter_pauses(letter, ending) + pauses) == letter.steps.size
  prove symbol(letter.steps) == capital(letter)
}

proof fn letters_read_back(letters: [Letter], steps: [Step], pauses: [Pause]) {
  require pauses.size == steps.size
  claim letters.flat_map(letter => letter_pauses(letter, :letter_break)).size
    == letters.flat_map(letter => letter.steps.list()).size
  claim decoded(
    letters.flat_map(letter => letter.steps.list()) + steps,
    letters.flat_map(letter => letter_pauses(letter, :letter_break)) + pauses,
  ) == letters.map(capital) + decoded(steps, pauses)

  if letters.last() is some(last) {
    letter_reads_back(last, :letter_break, steps, pauses)
    letters_read_back(
      letters[..letters.size - 1],
      last.steps + steps,
      letter_pauses(last, :letter_break) + pauses,
    )
  }
}

proof fn word_reads_back(word: Word, steps: [Step], pauses: [Pause]) {
  require pauses.size == steps.size
  claim word_pauses(word).size == word.steps.size
  claim decoded(word.steps + steps, word_pauses(word) + pauses)
    == word.letters.map(capital) + spacing(steps.size > 0) + decoded(steps, pauses)

  last = word.letters[word.letters.size - 1]
  letter_reads_back(last, :word_break, steps, pauses)
  letters_read_back(
    word.letters[..word.letters.size - 1],
    last.steps + steps,
    letter_pauses(last, :word_break) + pauses,
  )
}

pub proof fn phrase_reads_back(phrase: [Word]) {
  claim phrase.flat_map(word_pauses).size == steps_of(phrase).size
  claim decoded(steps_of(phrase), phrase.flat_map(word_pauses)) == written(phrase)

  if phrase.size > 0 {
    rest = phrase[1..]
    phrase_reads_back(rest)
    phrases.written_from_the_front(phrase)
    prove steps_of(phrase) == phrase[0].steps + steps_of(rest)
    prove phrase.flat_map(word_pauses) == word_pauses(phrase[0]) + rest.flat_map(word_pauses)
    prove (steps_of(rest).size > 0) == (rest.size > 0)
    word_reads_back(phrase[0], steps_of(rest), rest.flat_map(word_pauses))
  }
}
