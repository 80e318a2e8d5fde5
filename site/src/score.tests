import ./helpers { words }

fn reading(text: Str) -> Reading { Reading.of(words(text)) }

test "a heel takes twice as long as a toe, and a word's rest twice as long as a letter's" {
  tea = Score.alone(:solo, :ruby, reading("tea"))
  expect tea.beats == [3, 7, 10, 11] and tea.end == 13
  expect Score.alone(:solo, :player, reading("n a")).beats == [3, 5, 10, 11]
  expect tea.reading_of(:ruby) == reading("tea") and tea.reading_of(:player) is none
}

test "a duet rests wherever either dancer does" {
  duet = Score.duet(reading("tea"), reading("net"))
  expect duet.beats == [4, 8, 11, 14] and duet.end == 16
  expect duet.reading_of(:player) == reading("net")
}

test "a step has landed from its own beat on" {
  tea = Score.alone(:solo, :ruby, reading("tea"))
  expect [2.9, 3.0, 9.9, 10.0, 99.0].map(beat => tea.landed(beat)) == [0, 1, 2, 3, 4]
}
