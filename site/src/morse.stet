// International Morse code, as a dancer sees it: steps, and the pauses that group them.

// A dot is danced as a toe click, and a dash as a heel splash.
pub table Step | symbol: Str {
  dot          | "."
  dash         | "-"
}

// What follows a step. A word break also ends a letter, so each case includes the one before it.
pub type Pause = no_break | letter_break | word_break

pub table Letter | steps: [Step] {
  a              | [:dot, :dash]
  b              | [:dash, :dot, :dot, :dot]
  c              | [:dash, :dot, :dash, :dot]
  d              | [:dash, :dot, :dot]
  e              | [:dot]
  f              | [:dot, :dot, :dash, :dot]
  g              | [:dash, :dash, :dot]
  h              | [:dot, :dot, :dot, :dot]
  i              | [:dot, :dot]
  j              | [:dot, :dash, :dash, :dash]
  k              | [:dash, :dot, :dash]
  l              | [:dot, :dash, :dot, :dot]
  m              | [:dash, :dash]
  n              | [:dash, :dot]
  o              | [:dash, :dash, :dash]
  p              | [:dot, :dash, :dash, :dot]
  q              | [:dash, :dash, :dot, :dash]
  r              | [:dot, :dash, :dot]
  s              | [:dot, :dot, :dot]
  t              | [:dash]
  u              | [:dot, :dot, :dash]
  v              | [:dot, :dot, :dot, :dash]
  w              | [:dot, :dash, :dash]
  x              | [:dash, :dot, :dot, :dash]
  y              | [:dash, :dot, :dash, :dash]
  z              | [:dash, :dash, :dot, :dot]
}

// Every letter can be danced, and no two are danced alike.
claim every letter: Letter { 1 <= letter.steps.size <= 4 }

claim every one: Letter {
  every other: Letter { one == other or one.steps != other.steps }
}

// The letter's byte in a text.
pub spec fn capital(letter: Letter) -> u8 { u8(Int('A') + Int(letter)) }

pub fn Letter.text(self) -> Text {
  claim result.bytes == [capital(self)]

  @name.upper_ascii()
}

// Takes a single letter from A to Z, in either case.
pub fn Letter.parse(text: Str) -> Letter? {
  claim every letter: Letter {
    if text.bytes == [capital(letter)] { result == letter }
  }

  Letter.from_name(text.lower_ascii())
}

pub fn Letter.danced_as(steps: [Step]) -> Letter? {
  claim every letter: Letter { (result == letter) == (letter.steps == steps) }

  for letter in Letter.all {
    if letter.steps == steps { return letter }
  }

  none
}

// Returns none if the text has anything but the letters from A to Z.
pub fn parse_letters(text: Str) -> List<Letter>? {
  claim every spelled: List<Letter> {
    if text.bytes == spelled.map(capital) { result == spelled }
  }

  var letters = List<Letter>()
  for char in text.chars {
    invariant every spelled: List<Letter> {
      if text.bytes == spelled.map(capital) {
        letters.size <= spelled.size
          and letters == spelled[..letters.size]
          and _rest.bytes == text.bytes[letters.size..]
      }
    }

    letters.push(try Letter.parse("{char}"))
  }

  letters
}

pub fn spell(letters: [Letter]) -> Text {
  claim result.bytes == letters.map(capital)

  letters.map(letter => letter.text()).join("")
}

// Writes steps in dots and dashes, as in "-.-".
pub fn notate(steps: [Step]) -> Text { steps.map(step => "{step.symbol}").join("") }

// A word keeps its steps beside its letters, because the search compares them again and again.
pub type Word { pub readonly letters: List<Letter>, pub readonly steps: List<Step> }
  claim @steps == @letters.flat_map(letter => letter.steps.list())
  claim @steps.size > 0

pub fn Word.of(letters: [Letter]) -> Word? {
  steps = letters.flat_map(letter => letter.steps.list())
  if steps.is_empty() { return none }
  Word { letters: letters.list(), steps }
}

pub fn Word.parse(text: Str) -> Word? {
  claim every word: Word {
    if text.bytes == word.letters.map(capital) { result == word }
  }

  Word.of(try parse_letters(text))
}

pub fn Word.text(self) -> Text { spell(@letters) }

// The pauses after a letter's steps: none until its last step, and then `ending`.
pub spec fn letter_pauses(letter: Letter, ending: Pause) -> [Pause] {
  range_list(0, letter.steps.size - 1).map(_ => Pause.no_break) + [ending]
}

pub spec fn word_pauses(word: Word) -> [Pause] {
  last = word.letters.last() else return []
  word.letters[..word.letters.size - 1].flat_map(letter => letter_pauses(letter, :letter_break))
    + letter_pauses(last, :word_break)
}

// The pause after each of the word's steps.
pub fn Word.pauses(self) -> List<Pause> {
  claim result.size == @steps.size
  claim result == word_pauses(self)

  var pauses = List<Pause>()
  for at, letter in @letters {
    invariant pauses.size == @letters[..at].flat_map(done => done.steps.list()).size
    invariant pauses == @letters[..at].flat_map(done => letter_pauses(done, :letter_break))

    pauses.grow_by(letter.steps.size - 1, :no_break)
    pauses.push(:letter_break)
  }

  pauses[pauses.size - 1] = :word_break
  pauses
}
