// A word that the player is tapping out, one step at a time.
import ./morse { Letter, Step, Word }

// A longer word would have too many steps to fit on the page.
pub const max_letters = 8

// While the last letter is open, the next step is added to it.
pub type Draft { pub readonly letters: List<Letter> = [], pub readonly is_open: Bool = false }
  claim @letters.size <= max_letters
  claim if @is_open { @letters.size > 0 }

pub fn Draft.new() -> Draft { Draft {} }

pub fn Draft.word(self) -> Word? { Word.of(@letters) }

pub fn Draft.is_full(self) -> Bool { @letters.size == max_letters }

// The letter that this step would leave open, if it can be taken.
pub fn Draft.letter_after(self, step: Step) -> Letter? {
  if @is_open {
    return Letter.danced_as(@letters[@letters.size - 1].steps.list() + [step])
  }

  if @is_full() { none } else { Letter.danced_as([step]) }
}

pub fn Draft.tap(edit self, step: Step) -> Bool {
  letter = @letter_after(step) else return false
  if @is_open { @letters[@letters.size - 1] = letter } else { @letters.push(letter) }
  @is_open = true
  true
}

pub fn Draft.pause(edit self) { @is_open = false }

pub fn Draft.add(edit self, letter: Letter) -> Bool {
  if @is_full() { return false }
  @letters.push(letter)
  @is_open = false
  true
}

pub fn Draft.erase(edit self) {
  _ = @letters.pop()
  @is_open = false
}

test "any word can be tapped out, as far as its eighth letter" (letters: List<Letter>) {
  var draft = Draft()
  for at, letter in letters {
    for step in letter.steps { expect draft.tap(step) == (at < 8) }
    draft.pause()
  }

  expect draft.letters == letters.first_items(8)
}

test "a step that would make no letter is refused" {
  var draft = Draft()
  for _ in 0..3 { expect draft.tap(:dash) }
  expect not draft.tap(each(:dot, :dash)) and draft.letters == [:o]
}
