import ./helpers { word }
import ./phrases
import ./routine { Routine }
import ./vocabulary

test "every number can be set, and its clue is to one of its answers" {
  known = vocabulary.load()
  for number in numbers {
    routine = Routine.set(word(number.word), known) else panic("{number.word} has no answer")
    expect routine.answers.any(answer => phrases.text_of(answer) == number.answer)
    expect find(number.word) == number
  }
}

test "every clue is to one or two words, so gold can be earned under either limit" {
  for number in numbers { expect number.answer.words().list().size <= 2 }
}

test "a clue gives the length of each word" {
  expect find("CAKE")?.lengths() == "6"
  expect find("SING")?.lengths() == "3, 2"
}
