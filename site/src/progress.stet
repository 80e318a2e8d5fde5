// The answers that the player has put in lights.
import json { Json }

import ./morse { Word }
import ./phrases
import ./playbill { Number }
import ./routine

// Each routine's word leads to its answers, in the order in which they were found. This is what's
// saved, so it may have been written by hand, or with another vocabulary.
pub data Progress { found: Map<Text, List<Text>> = Map() }
Progress is Json

// The saved answers that really are answers. Only these are shown, or earn stars.
pub type Credits { found: Map<Text, List<Text>> }

pub type Star = unearned | silver | gold

pub fn Progress.record(edit self, word: Str, answer: Str) {
  edit answers = @found.get_or_insert(word, [])
  if not answers.has(answer) { answers.push(answer) }
}

// What's left out stays saved, in case a later vocabulary has its words.
pub fn Progress.credits(self, vocabulary: [Word]) -> Credits {
  var found = Map<Text, List<Text>>()
  for word, saved in @found {
    answers = real_answers(word, saved, vocabulary)
    if not answers.is_empty() { found[word] = answers }
  }

  Credits { found }
}

fn real_answers(word: Str, saved: [Text], vocabulary: [Word]) -> List<Text> {
  var answers = List<Text>()
  for text in saved {
    if not answers.has(text) and is_real(word, text, vocabulary) { answers.push(text) }
  }

  answers
}

fn is_real(word: Str, answer: Str, vocabulary: [Word]) -> Bool {
  lead = Word.parse(word) else return false
  phrase = phrases.parse(answer) else return false
  lead.text() == word and routine.accepts(phrase, lead, vocabulary)
}

pub fn Credits.is_empty(self) -> Bool { @found.is_empty() }

pub fn Credits.answers_to(self, word: Str) -> List<Text> { @found.get(word) else [] }

// The clued answer earns gold, and any other earns silver.
pub fn Credits.star(self, number: Number) -> Star {
  answers = @answers_to(number.word)
  if answers.has(number.answer) { :gold } else if answers.is_empty() { :unearned } else { :silver }
}

pub fn Credits.count(self, star: Star) -> Int {
  playbill.numbers.count(number => @star(number) == star)
}

// Where to take up the show: the first number with no star, or else the first without gold.
pub fn Credits.next_number(self) -> Number {
  playbill.numbers.min_by(number => Int(@star(number))) else panic("the bill isn't empty")
}
