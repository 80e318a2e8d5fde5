// A reading is a run of steps with pauses in it. It may spell words, or nonsense.
import ./morse { Letter, Pause, Step, Word }
import ./phrases

// The pause at each position follows the step at that position.
pub data Reading { steps: List<Step>, pauses: List<Pause> } where pauses.size == steps.size

// The steps from one break to the next. `start` is the position of the first of them.
pub data Group { key start: Int, steps: List<Step>, ends_word: Bool }

pub fn Reading.of(phrase: [Word]) -> Reading {
  Reading { steps: phrase.flat_map(word => word.steps), pauses: phrases.pauses_of(phrase) }
}

pub fn Reading.groups(self) -> List<Group> {
  // No step is lost, added or moved.
  claim result.flat_map(group => group.steps) == @steps

  var groups = List<Group>(), start = 0
  for at, pause in @pauses {
    invariant groups.flat_map(group => group.steps) == @steps[..start]

    is_last = at == @steps.size - 1
    if pause == :no_break and not is_last { continue }
    steps = @steps[start..at + 1].list()
    groups.push(Group { start, steps, ends_word: is_last or pause == :word_break })
    start = at + 1
  }

  groups
}

// The words that it spells, with a question mark for any group that isn't a letter.
pub fn Reading.text(self) -> Text {
  var text = ""
  for group in @groups() {
    text.add(group.text())
    if group.ends_word and group.end() < @steps.size { text.add(" ") }
  }

  text
}

// The position just after its last step.
pub fn Group.end(self) -> Int { @start + @steps.size }

pub fn Group.letter(self) -> Letter? { Letter.danced_as(@steps) }

pub fn Group.text(self) -> Text { @letter()?.text() else "?" }
