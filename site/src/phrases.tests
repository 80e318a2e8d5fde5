import ./helpers { word, words }

fn readings_of(text: Str, max_words: Size) -> List<Text> {
  book = words("a at i ire me net ran stay stem step stun tea")
  readings(word(text).steps, book, max_words).map(phrase => text_of(phrase))
}

test "a rhythm is read as single words, and then as phrases" {
  expect readings_of("step", 1) == ["STEP", "STUN"]
  expect readings_of("step", 2) == ["I RAN", "IRE ME", "STEP", "STUN"]
}

test "a word may be used twice, but only as many words as are allowed" {
  expect readings_of("aaa", 2).is_empty()
  expect readings_of("aaa", 3) == ["A A A"]
}

test "a phrase has a word break after each word" {
  expect pauses_of(words("a me")) == [:no_break, :word_break, :no_break, :letter_break, :word_break]
}
