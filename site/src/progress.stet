// The answers that the player has put in lights.
import json { Json }

import ./morse { Word, capital }
import ./phrases { Phrase, written }
import ./playbill { Number }
import ./routine { Limit, is_answer }

// Each routine's word leads to its answers, in the order in which they were found. This is what's
// saved, so it may have been written by hand, or with another word book.
pub data Progress { found: Map<Text, List<Text>> = Map() }
Progress is Json

// The saved answers that really are answers. Only these are shown, or earn stars.
pub type Credits { found: Map<Text, List<Text>> }
  claim every _, answers in @found { answers.size > 0 and has_no_repeats(answers) }

pub type Star = unearned | silver | gold

spec fn is_listed(found: Map<Text, List<Text>>, word: Str, answer: Str) -> Bool {
  found.get(word) is some(answers) and answers.has(answer)
}

// Whether these are the texts of a word, and of an answer to it.
spec fn is_genuine(word: Str, answer: Str, book: [Word]) -> Bool {
  any lead: Word {
    lead.letters.map(capital) == word.bytes and any phrase: Phrase {
      written(phrase) == answer.bytes and is_answer(phrase, lead, book)
    }
  }
}

spec fn has_no_repeats(texts: [Text]) -> Bool {
  every later in 0..texts.size {
    every earlier in 0..later { texts[earlier] != texts[later] }
  }
}

pub fn Progress.record(edit self, word: Str, answer: Str) {
  claim every lead: Text {
    every text: Text {
      is_listed(@found, lead, text)
        == (is_listed(old @found, lead, text) or (lead == word and text == answer))
    }
  }

  edit answers = @found.get_or_insert(word, [])
  if not answers.has(answer) { answers.push(answer) }
}

// What's left out stays saved, in case a later word book has its words.
pub fn Progress.credits(self, book: [Word]) -> Credits {
  claim every word: Text {
    every answer: Text {
      is_listed(result.found, word, answer)
        == (is_listed(@found, word, answer) and is_genuine(word, answer, book))
    }
  }

  var found = Map<Text, List<Text>>()
  for word, saved in @found {
    answers = real_answers(word, saved, book)
    if not answers.is_empty() { found[word] = answers }
  }

  Credits { found }
}

fn real_answers(word: Str, saved: [Text], book: [Word]) -> List<Text> {
  claim has_no_repeats(result)
  claim every text: Text {
    result.has(text) == (saved.has(text) and is_genuine(word, text, book))
  }

  var answers = List<Text>()
  for text in saved {
    if not answers.has(text) and is_real(word, text, book) { answers.push(text) }
  }

  answers
}

fn is_real(word: Str, answer: Str, book: [Word]) -> Bool {
  claim result == is_genuine(word, answer, book)

  lead = Word.parse(word) else return false
  phrase = phrases.parse(answer) else return false
  lead.text() == word and routine.accepts(phrase, lead, book)
}

pub fn Credits.is_empty(self) -> Bool { @found.is_empty() }

pub fn Credits.answers_to(self, word: Str) -> List<Text> { @found.get(word) else [] }

// The answers to show. Stars go by all of them.
pub fn Credits.answers_within(self, word: Str, limit: Limit) -> List<Text> {
  claim every text in result { is_listed(@found, word, text) }
  claim every text in @answers_to(word) {
    every phrase: Phrase {
      if phrase.size > 0 and written(phrase) == text.bytes {
        result.has(text) == limit.allows(phrase)
      }
    }
  }

  @answers_to(word).filter(text => phrases.parse(text) is some(phrase) and limit.allows(phrase))
}

// The clued answer earns gold, and any other earns silver.
pub fn Credits.star(self, number: Number) -> Star {
  claim (result == :gold) == is_listed(@found, number.word, number.answer)
  claim (result == :unearned) == not any answer: Text { is_listed(@found, number.word, answer) }

  answers = @answers_to(number.word)
  if answers.has(number.answer) { :gold } else if answers.is_empty() { :unearned } else { :silver }
}

pub fn Credits.count(self, star: Star) -> Int {
  playbill.numbers.count(number => @star(number) == star)
}

// Where to take up the show: the first number with no star, or else the first without gold.
pub fn Credits.next_number(self) -> Number {
  playbill.numbers.min_by(number => Int(@star(number))) else panic("the bill isn't empty")
}
