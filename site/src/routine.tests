import ./helpers { word, words }
import ./vocabulary

fn answers_to(text: Str, known: [Word]) -> List<Text>? {
  (try Routine.set(word(text), known)).answers.map(answer => phrases.text_of(answer))
}

test "a word with no other reading isn't set" {
  expect answers_to("tea", words("tea")) is none
  expect answers_to("tea", []) is none
  expect answers_to("zero", vocabulary.load()) is none
}

test "a routine needn't be in the vocabulary itself" {
  expect answers_to("tea", words("net")) == ["NET"]
}

test "the same letters with a space between them aren't an answer" {
  expect answers_to("atone", words("at atone one")) is none
}

test "an answer has at most three words" {
  expect answers_to("rk", words("a")) == ["A A A"]
  expect answers_to("rka", words("a")) is none
}

test "a misspelling isn't an answer" {
  answers = answers_to("weird", vocabulary.load()) else panic("WEIRD has answers")
  expect answers.has("PIECE") and not answers.has("ABETED")
}

test "CAKE has these answers in the real vocabulary" {
  expect answers_to("cake", vocabulary.load())
    == ["KIT TEN", "KITTEN", "TEN A TEN", "TEN ANTE", "TENET TEN"]
}
