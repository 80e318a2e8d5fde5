import ./helpers { word, words }

test "a phrase reads back as itself" {
  expect Reading.of(words("dear feet")).text() == "DEAR FEET"
  expect Reading.of([]).text() == ""
}

test "any letters read back as themselves" (first: List<Letter>, second: List<Letter>) {
  phrase = [Word.of(first), Word.of(second)].filter_map(word => word)
  expect Reading.of(phrase).text() == phrases.text_of(phrase)
}

test "a group that isn't a letter reads as a question mark" {
  reading = Reading {
    steps: word("toe").steps,
    pauses: [:no_break, :no_break, :no_break, :letter_break, :no_break],
  }

  expect reading.text() == "?E"
  expect reading.groups().map(group => (group.start, group.end())) == [(0, 4), (4, 5)]
}
