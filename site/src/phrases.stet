// Finds every way to read a run of steps as words.
import ./morse { Letter, Pause, Step, Word, capital, word_pauses }

pub type Phrase = List<Word>

pub spec fn steps_of(phrase: [Word]) -> [Step] { phrase.flat_map(word => word.steps) }

// Whether the phrase is short enough, uses only these words, and is danced with exactly these
// steps.
pub spec fn is_reading(phrase: [Word], steps: [Step], book: [Word], max_words: Int) -> Bool {
  phrase.size <= max_words
    and (every word in phrase { book.has(word) })
    and steps_of(phrase) == steps
}

pub fn readings(steps: [Step], book: [Word], max_words: Size) -> List<Phrase> {
  claim every phrase in result { is_reading(phrase, steps, book, max_words) }
  claim every phrase: Phrase {
    if is_reading(phrase, steps, book, max_words) { result.has(phrase) }
  }

  if steps.is_empty() { return [[]] }
  if max_words == 0 { return [] }

  var found = List<Phrase>()
  for at, first in book {
    // Every reading that begins with an earlier word has been found.
    invariant every phrase: Phrase {
      if is_reading(phrase, steps, book, max_words) and book[..at].has(phrase[0]) {
        found.has(phrase)
      }
    }

    prove every phrase: Phrase {
      if phrase.size > 0 { steps_of(phrase) == phrase[0].steps + steps_of(phrase[1..]) }
    }

    if not steps.starts_with(first.steps) { continue }
    endings = readings(steps[first.steps.size..], book, max_words - 1)

    // A reading that begins with this word goes on with one of these endings.
    prove every phrase: Phrase {
      if is_reading(phrase, steps, book, max_words) and phrase[0] == first {
        is_reading(phrase[1..], steps[first.steps.size..], book, max_words - 1)
          and endings.has(phrase[1..])
          and phrase == [first] + phrase[1..]
      }
    }

    found.append(endings.map(ending => [first] + ending))
  }

  found
}

pub fn letters_of(phrase: [Word]) -> List<Letter> {
  // Claims use this to say "other letters", so it's tied to the letters that are shown.
  claim result.map(capital) == written(phrase).filter(byte => byte != ' ')

  proof written_without_spaces(phrase)
  phrase.flat_map(word => word.letters)
}

// This is pauses_of for claims, which can't suppose that code has room for its lists.
pub spec fn breaks_of(phrase: [Word]) -> [Pause] { phrase.flat_map(word_pauses) }

// The pause after each of the phrase's steps.
pub fn pauses_of(phrase: [Word]) -> List<Pause> {
  claim result.size == steps_of(phrase).size
  claim result == breaks_of(phrase)
  claim result.size == 0 or result[result.size - 1] == :word_break

  phrase.flat_map(word => word.pauses())
}

// The phrase in capitals, with a space between its words.
pub spec fn written(phrase: [Word]) -> [u8] {
  phrase.map(word => word.letters.map(capital)).join(" ")
}

pub proof fn written_from_the_front(phrase: [Word]) {
  require phrase.size > 0
  claim written(phrase)
    == phrase[0].letters.map(capital)
      + if phrase.size > 1 { [' '] + written(phrase[1..]) } else { [] }

  if phrase.size > 1 { written_from_the_front(phrase[..phrase.size - 1]) }
}

proof fn written_without_spaces(phrase: [Word]) {
  claim written(phrase).filter(byte => byte != ' ')
    == phrase.flat_map(word => word.letters).map(capital)

  if phrase.size > 0 {
    rest = phrase[1..]
    written_from_the_front(phrase)
    written_without_spaces(rest)
    filter_all(phrase[0].letters.map(capital), byte => byte != ' ')
    prove phrase.flat_map(word => word.letters)
      == phrase[0].letters + rest.flat_map(word => word.letters)
  }
}

pub fn text_of(phrase: [Word]) -> Text {
  claim result.bytes == written(phrase)

  phrase.map(word => word.text()).join(" ")
}

// Reads a phrase back only if it's written just as `text_of` writes it.
pub fn parse(text: Str) -> Phrase? {
  claim if result is some(parsed) { written(parsed) == text.bytes }
  claim every wanted: Phrase {
    if wanted.size > 0 and written(wanted) == text.bytes { result == wanted }
  }

  // No word has a space in it, so the spaces split a phrase into its words.
  prove every wanted: Phrase {
    if wanted.size > 0 {
      written(wanted).parts(' ') == wanted.map(word => word.letters.map(capital))
    }
  }

  parts = text.split(' ').list()
  var phrase = List<Word>()
  for at, part in parts {
    invariant every wanted: Phrase {
      if wanted.size > 0 and written(wanted) == text.bytes {
        wanted.size == parts.size and phrase == wanted[..at]
      }
    }

    phrase.push(try Word.parse(part))
  }

  if text_of(phrase) == text { phrase } else { none }
}
