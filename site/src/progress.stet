// The answers that the player has put in lights.
import json { Json }

import ./playbill { Number }

// Each routine's word leads to its answers, in the order in which they were found.
pub data Progress { found: Map<Text, List<Text>> = Map() }
Progress is Json

pub type Star = unearned | silver | gold

pub fn Progress.record(edit self, word: Str, answer: Str) {
  edit answers = @found.get_or_insert(word, [])
  if not answers.has(answer) { answers.push(answer) }
}

pub fn Progress.answers_to(self, word: Str) -> List<Text> { @found.get(word) else [] }

// The clued answer earns gold, and any other earns silver.
pub fn Progress.star(self, number: Number) -> Star {
  answers = @answers_to(number.word)
  if answers.has(number.answer) { :gold } else if answers.is_empty() { :unearned } else { :silver }
}

pub fn Progress.count(self, star: Star) -> Int {
  playbill.numbers.count(number => @star(number) == star)
}

// Where to take up the show: the first number with no star, or else the first without gold.
pub fn Progress.next_number(self) -> Number {
  playbill.numbers.min_by(number => Int(@star(number))) else panic("the bill isn't empty")
}

test "the clued answer earns gold in either order, and nothing is recorded twice" {
  var progress = Progress {}
  hat = playbill.numbers[1]
  expect progress.star(hat) == :unearned
  progress.record("HAT", "HEM")
  expect progress.star(hat) == :silver
  for answer in ["SEAT", "HEM", "SEW"] { progress.record("HAT", answer) }
  expect progress.star(hat) == :gold and progress.answers_to("HAT") == ["HEM", "SEAT", "SEW"]
}

test "the show is taken up at an unanswered number before a silver one" {
  var progress = Progress {}
  for number in playbill.numbers {
    expect progress.next_number() == number
    progress.record(number.word, if number.word == "HAT" { "HEM" } else { number.answer })
  }

  expect progress.next_number().word == "HAT"
  expect (progress.count(:gold), progress.count(:silver)) == (17, 1)
}
