// A routine is a word that Ruby dances, together with every answer to it.
import ./morse { Word }
import ./phrases { Phrase, is_reading, letters_of, steps_of }

pub const max_words = 3

// The most words that the player wants in an answer. A routine keeps all of its answers whatever
// the limit is, so the limit can change while it's being played.
pub table Limit | words: Int {
  three_words   | max_words
  two_words     | 2
}

pub fn Limit.allows(self, phrase: [Word]) -> Bool {
  claim result == (phrase.size <= if self == :two_words { 2 } else { 3 })

  phrase.size <= @words
}

pub type Routine { pub readonly word: Word, pub readonly answers: List<Phrase> }
  // A routine is set only if it has another reading.
  claim @answers.size > 0
  // An answer has the same dots and dashes in the same order, and spells other letters with them.
  claim every answer in @answers { steps_of(answer) == @word.steps }
  claim every answer in @answers { letters_of(answer) != @word.letters }
  claim every answer in @answers { answer.size <= 3 }

// Spaces alone don't make an answer, so AT ONE isn't one for ATONE.
pub spec fn is_answer(phrase: [Word], word: Word, book: [Word]) -> Bool {
  is_reading(phrase, word.steps, book, 3) and letters_of(phrase) != word.letters
}

pub fn Routine.set(word: Word, book: [Word]) -> Routine? {
  claim if result is some(routine) {
    routine.word == word and every answer in routine.answers { is_answer(answer, word, book) }
  }

  // No answer is left out, and no word is refused if it has one.
  claim every phrase: Phrase {
    if is_answer(phrase, word, book) { result is some(routine) and routine.answers.has(phrase) }
  }

  answers = phrases.readings(word.steps, book, max_words)
    .filter(phrase => letters_of(phrase) != word.letters)
  if answers.is_empty() { return none }
  Routine { word, answers }
}

// There may be none, if they all have three words.
pub fn Routine.answers_within(self, limit: Limit) -> List<Phrase> {
  claim every phrase: Phrase {
    result.has(phrase) == (@answers.has(phrase) and limit.allows(phrase))
  }

  claim if limit == :three_words { result == @answers }

  @answers.filter(answer => limit.allows(answer))
}

// Judges a single phrase, which is far quicker than searching for them all.
pub fn accepts(phrase: [Word], word: Word, book: [Word]) -> Bool {
  claim result == is_answer(phrase, word, book)

  phrase.size <= max_words
    and phrase.flat_map(part => part.steps) == word.steps
    and letters_of(phrase) != word.letters
    and phrase.all(part => book.has(part))
}
