import ./book { load_book }
import ./helpers { routine_for, word, words }

fn answers_to(text: Str, book: [Word]) -> List<Text>? {
  (try Routine.set(word(text), book)).answers.map(answer => phrases.text_of(answer))
}

test "a word with no other reading isn't set" {
  expect answers_to("tea", words("tea")) is none
  expect answers_to("tea", []) is none
  expect answers_to("zero", load_book()) is none
}

test "a routine needn't be in the word book itself" {
  expect answers_to("tea", words("net")) == ["NET"]
}

test "the same letters with a space between them aren't an answer" {
  expect answers_to("atone", words("at atone one")) is none
}

test "an answer has at most three words" {
  expect answers_to("rk", words("a")) == ["A A A"]
  expect answers_to("rka", words("a")) is none
}

test "a misspelling isn't an answer" {
  answers = answers_to("weird", load_book()) else panic("WEIRD has answers")
  expect answers.has("PIECE") and not answers.has("ABETED")
}

test "CAKE has these answers in the real word book" {
  expect answers_to("cake", load_book())
    == ["KIT TEN", "KITTEN", "TEN A TEN", "TEN ANTE", "TENET TEN"]
}

test "a limit of two words leaves out the answers that have three, which may be all of them" {
  cake = routine_for("cake", load_book())
  expect cake.answers_within(:two_words).map(answer => phrases.text_of(answer))
    == ["KIT TEN", "KITTEN", "TEN ANTE", "TENET TEN"]
  expect cake.answers_within(:three_words) == cake.answers
  expect routine_for("rk", words("a")).answers_within(:two_words).is_empty()
}
