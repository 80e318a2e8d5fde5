// A reading is a run of steps with pauses in it. It may spell words, or nonsense.
import ./morse { Letter, Pause, Step, Word, capital, letter_pauses, word_pauses }
import ./phrases { breaks_of, steps_of, written }

part proofs/reading

// The pause at each position follows the step at that position.
pub data Reading { steps: List<Step>, pauses: List<Pause> } where pauses.size == steps.size

// The steps from one break to the next. `start` is the position of the first of them.
pub data Group { key start: Int, steps: List<Step>, ends_word: Bool }

pub fn Reading.of(phrase: [Word]) -> Reading {
  claim result.steps == steps_of(phrase) and result.pauses == phrases.pauses_of(phrase)
  claim result.text() == phrases.text_of(phrase)

  proof phrase_reads_back(phrase)
  Reading { steps: phrase.flat_map(word => word.steps), pauses: phrases.pauses_of(phrase) }
}

// For a word that's written out in the program.
pub fn Reading.of_text(text: Str) -> Reading {
  Reading.of([Word.parse(text) else panic("it has only letters")])
}

// The last step ends a word.
pub spec fn is_closed(pauses: [Pause]) -> Bool {
  pauses.size == 0 or pauses[pauses.size - 1] == :word_break
}

// The letter that has these steps, or a question mark.
pub spec fn symbol(steps: [Step]) -> u8 {
  letter = Letter.all.first_where(letter => letter.steps == steps) else return '?'
  capital(letter)
}

spec fn spacing(has_space: Bool) -> [u8] {
  if has_space { [' '] } else { [] }
}

// How many steps come before the first break, or the end.
spec fn first_group_size(pauses: [Pause]) -> Int {
  (pauses.find_where(pause => pause != :no_break) else pauses.size - 1) + 1
}

// What someone with a Morse chart would write down: a symbol for the steps up to each break, and a
// space for each word break but the last.
pub spec fn decoded(steps: [Step], pauses: [Pause]) -> [u8] {
  decreases steps.size

  if steps.is_empty() or pauses.size != steps.size { return [] }
  end = first_group_size(pauses)
  space = spacing(end < steps.size and pauses[end - 1] == :word_break)
  [symbol(steps[..end])] + space + decoded(steps[end..], pauses[end..])
}

// What a group adds to the text.
spec fn label(group: Group, step_count: Int) -> [u8] {
  has_space = group.ends_word and group.start + group.steps.size < step_count
  [symbol(group.steps)] + spacing(has_space)
}

pub fn Reading.groups(self) -> List<Group> {
  // No step is lost, added or moved.
  claim result.flat_map(group => group.steps) == @steps
  claim result.flat_map(group => label(group, @steps.size)) == decoded(@steps, @pauses)

  var groups = List<Group>(), start = 0
  for at, pause in @pauses {
    invariant groups.flat_map(group => group.steps) == @steps[..start]
    invariant 0 <= start <= at and every gap in start..at { @pauses[gap] == :no_break }
    invariant groups.flat_map(group => label(group, @steps.size))
        + decoded(@steps[start..], @pauses[start..])
      == decoded(@steps, @pauses)

    is_last = at == @steps.size - 1
    if pause == :no_break and not is_last { continue }
    steps = @steps[start..at + 1].list()
    groups.push(Group { start, steps, ends_word: is_last or pause == :word_break })
    start = at + 1
  }

  groups
}

// The words that it spells, with a question mark for any group that isn't a letter.
pub fn Reading.text(self) -> Text {
  claim result.bytes == decoded(@steps, @pauses)

  var text = ""
  groups = @groups()
  for at, group in groups {
    invariant text.bytes == groups[..at].flat_map(done => label(done, @steps.size))

    text.add(group.text())
    if group.ends_word and group.end() < @steps.size { text.add(" ") }
  }

  text
}

// The position just after its last step.
pub fn Group.end(self) -> Int { @start + @steps.size }

pub fn Group.letter(self) -> Letter? { Letter.danced_as(@steps) }

pub fn Group.text(self) -> Text {
  claim result.bytes == [symbol(@steps)]

  @letter()?.text() else "?"
}
