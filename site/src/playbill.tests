import ./book { load_book }
import ./helpers { word }
import ./phrases
import ./routine { Routine }

test "every number can be set, and its clue is to one of its answers" {
  book = load_book()
  for number in numbers {
    routine = Routine.set(word(number.word), book) else panic("{number.word} has no answer")
    expect routine.answers.any(answer => phrases.text_of(answer) == number.answer)
    expect find(number.word) == number
  }
}

test "every clue is to one or two words, so gold can be earned under either limit" {
  for number in numbers { expect number.answer.words().list().size <= 2 }
}

test "a clue gives the length of each word" {
  expect find("CAKE")?.lengths() == "6"
  expect find("SING")?.lengths() == "3, 2"
}
